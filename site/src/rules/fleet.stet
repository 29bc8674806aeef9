// The fleets that share the quota. They're all invented, and go from the quickest to report to the
// slowest. The season's chart stacks them in that order, from the bottom up.

pub table Fleet | short: Str | title: Str             | habit: Str {
  skerry        | "Skerry"   | "Skerry inshore boats" | "Phone in from the quay"
  norvik        | "Norvik"   | "Norvik seiners"       | "Send a logbook after each trip"
  calder        | "Calder"   | "Calder trawlers"      | "Post their returns on Mondays"
  tessaly       | "Tessaly"  | "Tessaly longliners"   | "File once a month"
  meridian      | "Meridian" | "Meridian freezers"    | "Report when the ship gets home"
}

// Every list on the page has them in this order, so that it reads like the chart's layers.
pub const fleets_top_down: List<Fleet> = Fleet.all.reversed()
