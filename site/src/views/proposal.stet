// The general deadline, and what the draft and any rival would have done to a season.
import ../desk
import ../rules/calendar { short_date }
import ../rules/closure { has_stopped }
import ../rules/draft { Draft, are_corrections_covered, longest_deadline }
import ../rules/finality { is_provisional }
import ../rules/outcome { Outcome, outcome }
import ../rules/season { Season }
import ./exceptions { ExceptionsNote, other_terms }
import ./words { days, percent, tonnes }

pub view DeadlineSlider(label: Str, words: Str = "Report within") {
  <label class="deadline-slider">
    <span>"{words} " <b>{days(desk.draft.general)}</b></span>
    <input
      type="range"
      aria-label={label}
      aria-valuetext={days(desk.draft.general)}
      min={0}
      max={longest_deadline}
      value={desk.draft.general}
      on.input={desk.set_deadline(value)}
    />
  </label>
}

pub view Proposal(season: Season, has_reports_out: Bool) {
  live actual = outcome(season, none)
  live replay = outcome(season, desk.draft)
  live rival_closed = if desk.rival is some(rival) { outcome(season, rival).closed } else { none }
  live may_yet_close = has_reports_out or not has_stopped(season)

  live may_be_corrected = (desk.draft.covers_corrections or are_corrections_covered(desk.rival))
    and is_provisional(season)

  // Reports that come after the season's end can still take it over the quota, but can't close it.
  live judged = min(season.known_on, season.terms.ends)

  <section class="proposal">
    <h3>"With a deadline"</h3>
    <DeadlineSlider label="Reporting deadline"/>
    <ExceptionsNote/>
    if @replay.closed is some(closed) {
      <p class="headline">
        <b>"Closes {short_date(closed)}"</b>
        " {how_much_sooner(closed, @actual)}"
      </p>
      <p class="effect">{effect(@actual, @replay, season.terms.quota)}</p>
    } else if @may_yet_close {
      <p class="headline"><b>"Too soon to say"</b></p>
      <p class="effect">
        "The reports received so far don't reach the quota by {short_date(@judged)}, even if "
        "they're moved up to the deadline."
      </p>
    } else {
      <p class="headline"><b>"No closure"</b></p>
      <p class="effect">
        "The tally wouldn't have reached the quota by {short_date(@judged)}, so the catch would be "
        "the same."
      </p>
    }
    if desk.rival is some(rival) {
      <RivalClosure rival={rival} closed={@rival_closed} may_yet_close={@may_yet_close}/>
    }
    if has_reports_out and (@replay.closed else @rival_closed) is not none {
      which = if @replay.closed is none or @rival_closed is none { "that" } else { "either" }
      <p class="remark">"Reports are still out, and they may bring {which} closure forward."</p>
    }
    if @may_be_corrected {
      <p class="remark">"Corrections still to come may move the closure."</p>
    }
  </section>
}

view RivalClosure(rival: Draft, closed: Int?, may_yet_close: Bool) {
  <p class="under-rival">
    "Under the rival: "
    <b>
      if closed is some(day) {
        "closes {short_date(day)}"
      } else if may_yet_close {
        "too soon to say"
      } else {
        "no closure"
      }
    </b>
    <small>
      "Report within {days(rival.general)}"
      if other_terms(rival) is some(named) { ". {named}" }
    </small>
  </p>
}

fn how_much_sooner(closed: Int, actual: Outcome) -> Text {
  really = actual.closed else return "instead of staying open"
  if really == closed { "the same day" } else { "{days(really - closed)} sooner" }
}

fn effect(actual: Outcome, replay: Outcome, quota: Int) -> Text {
  spared = actual.tonnes - replay.tonnes
  if spared == 0 { return "The reported catch would be the same." }
  left = if replay.overshoot == 0 {
    "no overshoot"
  } else {
    "an overshoot of {tonnes(replay.overshoot)} ({percent(replay.overshoot, quota)}%)"
  }

  "{tonnes(spared)} stays in the sea, leaving {left}."
}

expect how_much_sooner(5, Outcome { closed: none, tonnes: 0, overshoot: 0 })
  == "instead of staying open"

expect how_much_sooner(5, Outcome { closed: 6, tonnes: 0, overshoot: 0 }) == "1 day sooner"

expect effect(
  Outcome { closed: 9, tonnes: 120, overshoot: 20 },
  Outcome { closed: 5, tonnes: 98, overshoot: 0 },
  100,
) == "22 t stays in the sea, leaving no overshoot."
