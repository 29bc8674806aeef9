// Every season that has ended, as it turned out and as it would have under the draft.
import fields
import extra/data_table
import ../desk
import ../rules/calendar { Day, short_date, time_of_year }
import ../rules/draft { Draft }
import ../rules/outcome { outcome }
import ../rules/outlook { Verdict, verdict }
import ../rules/season { Season }
import ../rules/treaty { counted_seasons }
import ./words { tonnes }

// A closure is a time of year, so that seasons sort by how early they closed. "Would close" is
// sorted by `would_close`, and shows the `verdict`.
data Line {
  year: Int,
  quota: Int,
  closed: Day?,
  overshoot: Int,
  would_close: Day?,
  would_overshoot: Int,
  verdict: Verdict,
}

Line is fields.Fields

fn line_for(season: Season, draft: Draft) -> Line {
  (actual, replay) = (outcome(season, none), outcome(season, draft))
  Line {
    year: season.terms.year,
    quota: season.terms.quota,
    closed: actual.closed.map(day => time_of_year(day)),
    overshoot: actual.overshoot,
    would_close: replay.closed.map(day => time_of_year(day)),
    would_overshoot: replay.overshoot,
    verdict: verdict(desk.archive, season, replay.closed),
  }
}

fn closure_text(closed: Day?) -> Text { closed.map(day => short_date(day)) else "Never" }

fn verdict_text(found: Verdict) -> Text {
  match found {
    :closes(day) => short_date(day)
    :too_soon => "Too soon"
    :no_closure => "Never"
  }
}

fn show_season(year: Int) {
  desk.zoom_into(year)
  Window.focus("season-{year}")
}

pub view SeasonTable() {
  live lines = counted_seasons(desk.archive).map(it => line_for(it, desk.draft))
  live columns = [
    data_table.column("year", "Season"),
    data_table.column("quota", "Quota"),
    data_table.column("closed", "Closed"),
    data_table.column("overshoot", "Overshoot"),
    data_table.column("would_close", "Would close"),
    data_table.column("would_overshoot", "Would overshoot"),
  ]
  live table = data_table.table(@lines, line => "{line.year}", @columns, default_sort: "-year")

  <data_table.Table table={@table} label="Seasons" class="season-table" cards={false}>
    view cell(line, field) {
      match field {
        "year" => <button
          class="link"
          aria-label="Show {line.year}"
          on.click={show_season(line.year)}
        >
          "{line.year}"
        </button>
        "quota" => "{tonnes(line.quota)}"
        "closed" => "{closure_text(line.closed)}"
        "overshoot" => <span class="actual">{tonnes(line.overshoot)}</span>
        "would_close" => <span class="replayed">{verdict_text(line.verdict)}</span>
        else => <span class="replayed">{tonnes(line.would_overshoot)}</span>
      }
    }
  </data_table.Table>
}
