// Who hides the catch, and who would pay for the draft.
import fields
import extra/data_table
import ../desk
import ../rules/fleet { Fleet, fleets_top_down }
import ../rules/stakes { Stake, Stakes, costs_of_exempting }
import ./draft_words { FinePrint }
import ./words { percent, signed_tonnes, tonnes }

// The total's line has no fleet. Nor has it a cost if exempt, since those don't add up.
data Line { fleet: Fleet?, unseen: Int, hurried: Int, reports: Int, gives_up: Int, if_exempt: Int? }
Line is fields.Fields

fn line_for(fleet: Fleet?, stake: Stake, if_exempt: Int?) -> Line {
  Stake { unseen, hurried, reports, gives_up } = stake
  Line { fleet, unseen, hurried, reports, gives_up, if_exempt }
}

fn lines(stakes: Stakes, costs: [Int]) -> List<Line> {
  var found = List<Line>()
  for fleet in fleets_top_down {
    found.push(line_for(fleet, stakes.fleets[Int(fleet)], costs[Int(fleet)]))
  }

  found + [line_for(none, stakes.overall, none)]
}

pub view StakesTable(stakes: Stakes) {
  live costs = costs_of_exempting(desk.archive, desk.draft)
  live columns = [
    data_table.column("fleet", "Fleet", sortable: false),
    data_table.column("unseen", "Unseen at closure", sortable: false),
    data_table.column("hurried", "Reports hurried", sortable: false),
    data_table.column("gives_up", "Gives up", sortable: false),
    data_table.column("if_exempt", "If exempt", sortable: false),
  ]
  live table =
    data_table.table(lines(stakes, @costs), line => line.fleet?.name else "all", @columns)

  <FinePrint/>
  <data_table.Table table={@table} label="Who hides it, and who pays" class="by-fleet">
    view cell(line, field) {
      match field {
        "fleet" => if line.fleet is some(fleet) {
          <span class="name fleet-{fleet.name}"><i class="swatch fleet"></i>{fleet.short}</span>
        } else {
          <span class="total">"All fleets"</span>
        }
        "unseen" => "{tonnes(line.unseen)}"
        "hurried" => "{line.hurried.with_commas()} ({percent(line.hurried, line.reports)}%)"
        "gives_up" => "{tonnes(line.gives_up)}"
        else => "{line.if_exempt.map(it => signed_tonnes(it)) else "–"}"
      }
    }
  </data_table.Table>
  <ul class="meanings">
    <li>
      <b>"Unseen at closure"</b>
      " is its catch, less what the officials' tally held for it on the real closing day, or on "
      "31 December if there was none. Corrections can make it negative."
    </li>
    <li>
      <b>"Reports hurried"</b>
      " is how many of its first reports missed its deadline, and their share of all its reports."
    </li>
    <li><b>"Gives up"</b> " is what it caught after the draft would have closed the fishery."</li>
    <li>
      <b>"If exempt"</b>
      " is how much more overshoot would remain if it were exempt, with the rest of the draft "
      "unchanged. These don't add up, so they have no total."
    </li>
  </ul>
}
