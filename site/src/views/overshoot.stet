// Measures a season's overshoot, as far as it's known.
import ../desk
import ../rules/calendar { short_date }
import ../rules/closure { has_stopped, last_fished }
import ../rules/outcome { breakdown, outcome }
import ../rules/outlook { final_day }
import ../rules/season { Season }
import ./words { percent, signed_tonnes, tonnes }

// `unreported` is the estimate for the whole season.
pub view Overshoot(season: Season, unreported: Int) {
  live actual = outcome(season, none)
  live quota = season.terms.quota
  live is_open = not has_stopped(season)

  <section class="overshoot">
    <h3>"The overshoot"</h3>
    <p class="headline" class.over={@actual.overshoot > 0}>
      if @actual.overshoot > 0 {
        <b>{tonnes(@actual.overshoot)}</b> " {percent(@actual.overshoot, @quota)}% over the quota"
      } else if @is_open {
        <b>"Still open"</b> " {tonnes(@quota - @actual.tonnes)} to go"
      } else {
        <b>"None"</b> " {tonnes(@quota - @actual.tonnes)} under the quota"
      }
    </p>
    <Account season={season}/>
    <p class="remark">{remark(@actual.tonnes, unreported, @quota, @is_open)}</p>
    <div class="row">
      <button
        class="small"
        disabled={@actual.closed is none}
        on.click={desk.set_known(last_fished(season))}
      >
        "Go to closing day"
      </button>
      <button class="small" on.click={desk.set_known(final_day(season.terms))}>
        "Go to end of {season.terms.year + 1}"
      </button>
    </div>
  </section>
}

view Account(season: Season) {
  live fished_until = last_fished(season)
  live parts = breakdown(season, @fished_until)

  <dl class="account">
    <div><dt>"Counted by {short_date(@fished_until)}"</dt><dd>{tonnes(@parts.on_the_day)}</dd></div>
    <div><dt>"Late reports since"</dt><dd>{signed_tonnes(@parts.late_reports)}</dd></div>
    <div><dt>"Corrections since"</dt><dd>{signed_tonnes(@parts.corrections)}</dd></div>
    <div><dt>"Less the quota"</dt><dd>{signed_tonnes(-season.terms.quota)}</dd></div>
  </dl>
}

fn remark(reported: Int, unreported: Int, quota: Int, is_open: Bool) -> Text {
  excess = reported + unreported - quota
  if unreported == 0 {
    if is_open {
      "Nothing is thought to be unreported yet."
    } else {
      "No more late reports are expected."
    }
  } else if excess <= 0 {
    "Even with {tonnes(unreported)} thought to be unreported, it's within the quota."
  } else {
    "With {tonnes(unreported)} thought to be unreported, it's nearer {percent(excess, quota)}% over."
  }
}

expect remark(90, 10, 100, true).starts_with("Even with 10 t")
expect remark(90, 25, 100, true) == "With 25 t thought to be unreported, it's nearer 15% over."
