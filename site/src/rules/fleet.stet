// The fleets that share the quota. They're all invented.

pub table Fleet | title: Str             | habit: Str {
  skerry        | "Skerry inshore boats" | "Phone in from the quay"
  norvik        | "Norvik seiners"       | "Send a logbook after each trip"
  calder        | "Calder trawlers"      | "Post their returns on Mondays"
  tessaly       | "Tessaly longliners"   | "File once a month"
  meridian      | "Meridian freezers"    | "Report when the ship gets home"
}
