// Each fleet's part of the catch, in the order that the chart stacks them, and then their total.
import fields
import extra/data_table
import ../desk
import ../rules/calendar { full_date, short_date }
import ../rules/curves { Curve, Curves }
import ../rules/delays { learn }
import ../rules/fleet { Fleet, fleets_top_down }
import ../rules/season { Terms }
import ./words { days, tonnes }

// The total's line has no fleet, and a fleet that hasn't been heard from has no delay.
data Line { fleet: Fleet?, delay: Int?, reported: Int, unreported: Int, together: Int }
Line is fields.Fields

fn line_for(fleet: Fleet?, delay: Int?, curve: Curve, day: Int) -> Line {
  (reported, unreported) = (curve.reported[day], curve.unreported[day])
  Line { fleet, delay, reported, unreported, together: curve.likely(day) }
}

fn lines(terms: Terms, curves: Curves) -> List<Line> {
  day = desk.through - terms.opens
  var found = List<Line>()
  for fleet in fleets_top_down {
    delay = learn(desk.archive, fleet, terms.year)?.median()
    found.push(line_for(fleet, delay, curves.fleets[Int(fleet)], day))
  }

  found + [line_for(none, none, curves.overall, day)]
}

pub view FleetTable(terms: Terms, curves: Curves) {
  live columns = [
    data_table.column("fleet", "Fleet", sortable: false),
    data_table.column("delay", "Usual delay", sortable: false),
    data_table.column("reported", "Reported", sortable: false),
    data_table.column("unreported", "Unreported, est.", sortable: false),
    data_table.column("together", "Together", sortable: false),
  ]
  live table = data_table.table(lines(terms, curves), line => line.fleet?.name else "all", @columns)

  <section class="panel fleets">
    <hgroup>
      <h2>"The fleets"</h2>
      <p>
        "Fished by {short_date(desk.through)} {terms.year}, as known on {full_date(desk.known)}"
      </p>
    </hgroup>
    <data_table.Table table={@table} label="The fleets">
      view cell(line, field) {
        match field {
          "fleet" => <Name fleet={line.fleet}/>
          "delay" => <span class="delay">{delay_text(line)}</span>
          "reported" => <span class="reported">{tonnes(line.reported)}</span>
          "unreported" => <span class="unreported">{estimate_text(line, line.unreported)}</span>
          else => <span class="together">{estimate_text(line, line.together)}</span>
        }
      }
    </data_table.Table>
  </section>
}

fn delay_text(line: Line) -> Text {
  if line.fleet is none { "–" } else { line.delay.map(it => days(it)) else "Not heard from" }
}

// A fleet that hasn't been heard from isn't guessed at, and "0 t" would look like knowledge.
fn estimate_text(line: Line, amount: Int) -> Text {
  if line.fleet is not none and line.delay is none { "Unknown" } else { tonnes(amount) }
}

view Name(fleet: Fleet?) {
  if fleet is some(it) {
    <span class="name fleet-{it.name}">
      <i class="swatch fleet"></i>
      {it.title}
      <small>{it.habit}</small>
    </span>
  } else {
    <span class="total">"All fleets"</span>
  }
}
