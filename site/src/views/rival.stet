// The rival draft: keeping one, and comparing it with the draft.
import fields
import extra/data_table
import ../desk
import ../rules/draft { Draft }
import ../rules/fleet { fleets_top_down }
import ../rules/stakes { Stakes, stakes }
import ../rules/treaty { Bargain, bargain }
import ./draft_words { clause_text, covers_corrections_label, covers_text }
import ./words { days, percent, signed_tonnes, tonnes }

pub view RivalButtons() {
  // The button that was pressed is about to go, and would take the keyboard's focus with it.
  fn drop() {
    desk.drop_rival()
    Window.focus("keep-rival")
  }

  <div class="row">
    <button id="keep-rival" on.click={desk.keep_as_rival()}>"Keep the draft as the rival"</button>
    if desk.rival is not none {
      <button on.click={desk.swap_drafts()}>"Swap the two"</button>
      <button on.click={drop()}>"Drop the rival"</button>
    }
  </div>
}

// Only weights have a difference.
data Line { name: Text, draft: Text, rival: Text, difference: Text = "" }
Line is fields.Fields

// The general deadlines, each fleet that either draft makes an exception of, and then corrections,
// if either covers them.
fn wordings(draft: Draft, rival: Draft) -> List<Line> {
  var lines = [
    Line { name: "General deadline", draft: days(draft.general), rival: days(rival.general) },
  ].list()
  for fleet in fleets_top_down {
    if draft.clause(fleet) == :general and rival.clause(fleet) == :general { continue }
    lines.push(Line {
      name: "{fleet.short}'s terms",
      draft: clause_text(draft, fleet),
      rival: clause_text(rival, fleet),
    })
  }

  if draft.covers_corrections or rival.covers_corrections {
    lines.push(Line {
      name: covers_corrections_label,
      draft: covers_text(draft),
      rival: covers_text(rival),
    })
  }

  lines
}

fn weights(name: Str, draft: Int, rival: Int) -> Line {
  Line {
    name,
    draft: tonnes(draft),
    rival: tonnes(rival),
    difference: signed_tonnes(draft - rival),
  }
}

fn totals(draft: Bargain, rival: Bargain) -> List<Line> {
  [
    weights("Overshoot that remains", draft.overshoot, rival.overshoot),
    Line {
      name: "Reports hurried",
      draft: "{percent(draft.hurried, draft.reports)}%",
      rival: "{percent(rival.hurried, rival.reports)}%",
    },
  ]
}

fn given_up(draft: Stakes, rival: Stakes) -> List<Line> {
  var lines = List<Line>()
  for fleet in fleets_top_down {
    (under_draft, under_rival) = (draft.fleets[Int(fleet)], rival.fleets[Int(fleet)])
    lines.push(weights("{fleet.short} gives up", under_draft.gives_up, under_rival.gives_up))
  }

  lines + [weights("All fleets give up", draft.overall.gives_up, rival.overall.gives_up)]
}

// `replayed` and `by_fleet` are the draft's figures. Until a season has ended there are none, and
// only what the two drafts say is compared.
pub view Comparison(rival: Draft, replayed: Bargain, by_fleet: Stakes) {
  live rival_bargain = bargain(desk.archive, rival)
  live rival_stakes = stakes(desk.archive, rival)
  live figures: List<Line> = if replayed.seasons == 0 {
    []
  } else {
    totals(replayed, @rival_bargain) + given_up(by_fleet, @rival_stakes)
  }

  live columns = [
    data_table.column("name", "Compared", sortable: false),
    data_table.column("draft", "Draft", sortable: false, numeric: true),
    data_table.column("rival", "Rival", sortable: false, numeric: true),
    data_table.column("difference", "Draft less rival", sortable: false, numeric: true),
  ]
  live table = data_table.table(wordings(desk.draft, rival) + @figures, line => line.name, @columns)

  <data_table.Table
    table={@table}
    label="The draft and its rival"
    class="comparison"
    cards={false}
  />
}
