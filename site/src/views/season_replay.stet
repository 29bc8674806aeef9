// What the draft and any rival would have done to a season.
import ../desk
import ../rules/calendar { short_date }
import ../rules/closure { closing_day }
import ../rules/draft { Draft, are_corrections_covered }
import ../rules/outcome { Outcome, outcome }
import ../rules/outlook { Verdict, has_reports_out, is_provisional, verdict }
import ../rules/season { Season }
import ./draft_editor { DeadlineSlider }
import ./draft_words { FinePrint, WholeDraft }
import ./words { days, percent, tonnes }

pub view SeasonReplay(season: Season) {
  live actual = outcome(season, none)
  live replay = outcome(season, desk.draft)
  live rival_verdict =
    desk.rival.map(rival => verdict(desk.archive, season, closing_day(season, rival)))
  live draft_verdict = verdict(desk.archive, season, @replay.closed)
  live closures = [some(@draft_verdict), @rival_verdict].count(it => it is some(:closes(_)))
  live may_come_forward = @closures > 0 and has_reports_out(desk.archive, season)
  live may_be_corrected = (desk.draft.covers_corrections or are_corrections_covered(desk.rival))
    and is_provisional(season)

  // Reports that come after the season's end can still take it over the quota, but can't close it.
  live judged = min(season.known_on, season.terms.ends)

  <section class="season-replay">
    <h3>"With a deadline"</h3>
    <DeadlineSlider label="Reporting deadline"/>
    <FinePrint/>
    match @draft_verdict {
      :closes(closed) => {
        <p class="headline">
          <b>"Closes {short_date(closed)}"</b>
          " {how_much_sooner(closed, @actual)}"
        </p>
        <p class="effect">{effect(@actual, @replay, season.terms.quota)}</p>
      }
      :too_soon => {
        <p class="headline"><b>"Too soon to say"</b></p>
        <p class="effect">
          "The reports received so far don't reach the quota by {short_date(@judged)}, even if "
          "they're moved up to the deadline."
        </p>
      }
      :no_closure => {
        <p class="headline"><b>"No closure"</b></p>
        <p class="effect">
          "The tally wouldn't have reached the quota by {short_date(@judged)}, so the catch would "
          "be the same."
        </p>
      }
    }
    if desk.rival is some(rival) and @rival_verdict is some(found) {
      <RivalClosure rival={rival} found={found}/>
    }
    if @may_come_forward {
      which = if @closures == 1 { "that" } else { "either" }
      <p class="remark">"Reports are still out, and they may bring {which} closure forward."</p>
    }
    if @may_be_corrected {
      <p class="remark">"Corrections still to come may move the closure."</p>
    }
  </section>
}

view RivalClosure(rival: Draft, found: Verdict) {
  <p class="under-rival">
    "Under the rival: "
    <b>
      match found {
        :closes(day) => "closes {short_date(day)}"
        :too_soon => "too soon to say"
        :no_closure => "no closure"
      }
    </b>
    <small><WholeDraft draft={rival}/></small>
  </p>
}

fn how_much_sooner(closed: Int, actual: Outcome) -> Text {
  really = actual.closed else return "instead of staying open"
  if really == closed { "the same day" } else { "{days(really - closed)} sooner" }
}

fn effect(actual: Outcome, replay: Outcome, quota: Int) -> Text {
  spared = actual.tonnes - replay.tonnes
  if spared == 0 { return "The reported catch would be the same." }
  left = if replay.overshoot == 0 {
    "no overshoot"
  } else {
    "an overshoot of {tonnes(replay.overshoot)} ({percent(replay.overshoot, quota)}%)"
  }

  "{tonnes(spared)} stays in the sea, leaving {left}."
}

expect how_much_sooner(5, Outcome { closed: none, tonnes: 0, overshoot: 0 })
  == "instead of staying open"

expect how_much_sooner(5, Outcome { closed: 6, tonnes: 0, overshoot: 0 }) == "1 day sooner"

expect effect(
  Outcome { closed: 9, tonnes: 120, overshoot: 20 },
  Outcome { closed: 5, tonnes: 98, overshoot: 0 },
  100,
) == "22 t stays in the sea, leaving no overshoot."
