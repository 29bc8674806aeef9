// The fleets that share the quota. They're all invented.

pub table Fleet | short: Str | title: Str             | habit: Str {
  skerry        | "Skerry"   | "Skerry inshore boats" | "Phone in from the quay"
  norvik        | "Norvik"   | "Norvik seiners"       | "Send a logbook after each trip"
  calder        | "Calder"   | "Calder trawlers"      | "Post their returns on Mondays"
  tessaly       | "Tessaly"  | "Tessaly longliners"   | "File once a month"
  meridian      | "Meridian" | "Meridian freezers"    | "Report when the ship gets home"
}
