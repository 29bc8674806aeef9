// The delegates' question: what each deadline saves, and what it asks of the fleets.
import ../desk
import ../rules/calendar { full_date }
import ../rules/outlook { unsettled_years }
import ../rules/stakes { stakes }
import ../rules/treaty { Bargain, bargain }
import ./draft_editor { DraftEditor }
import ./draft_words { FinePrint }
import ./provisional { ProvisionalSeasons }
import ./rival { Comparison, RivalButtons }
import ./season_table { SeasonTable }
import ./stakes_table { StakesTable }
import ./words { days, percent, tonnes }

const usual_deadlines: List<Int> = [0, 3, 7, 14, 21, 30, 45, 60, 90]

pub view TreatyPanel() {
  live actual = bargain(desk.archive, none)
  live unsettled = unsettled_years(desk.archive).map(year => "{year}")
  live replayed = bargain(desk.archive, desk.draft)
  live by_fleet = stakes(desk.archive, desk.draft)

  <section class="panel treaty">
    <hgroup>
      <h2>"Which deadline should the treaty set?"</h2>
      <p>
        "{@actual.seasons.with_noun("season", "seasons")} had ended by {full_date(desk.known)}. "
        "Each is replayed from the reports received by then."
      </p>
      <ProvisionalSeasons/>
      <Unsettled years={@unsettled} effect="add to the overshoot, and to what a deadline saves"/>
    </hgroup>
    <div class="sides">
      <div>
        <h3>"The draft"</h3>
        <DraftEditor/>
        if @actual.seasons > 0 {
          <Summary actual={@actual} replayed={@replayed}/>
          <Bars actual={@actual}/>
        }
      </div>
      <div>
        <section class="rival">
          <h3>"A rival"</h3>
          <RivalButtons/>
          if desk.rival is some(rival) {
            <Unsettled years={@unsettled} effect="change how the two compare"/>
            <Comparison rival={rival} replayed={@replayed} by_fleet={@by_fleet}/>
          } else {
            <p class="remark">"Keep this draft, then write another to see the two side by side."</p>
          }
        </section>
        if @actual.seasons == 0 {
          <p class="remark">"Move the date known past the first closure to compare deadlines."</p>
        } else {
          <section class="stakes">
            <h3>"Who hides it, and who pays"</h3>
            <Unsettled years={@unsettled} effect="change any of these figures"/>
            <StakesTable stakes={@by_fleet}/>
          </section>
        }
      </div>
    </div>
    if @actual.seasons > 0 {
      <section class="by-season">
        <h3>"Season by season"</h3>
        <ProvisionalSeasons/>
        <FinePrint/>
        <SeasonTable/>
      </section>
    }
  </section>
}

// The panel is several screens long on a phone, so each part of it has the warning.
view Unsettled(years: List<Text>, effect: Str) {
  if not years.is_empty() {
    <p class="unsettled">"Reports are still out for {years.join(" and ")}. They may {effect}."</p>
  }
}

view Summary(actual: Bargain, replayed: Bargain) {
  live spared = actual.overshoot - replayed.overshoot

  <div class="summary">
    <p class="headline">
      <b>"{tonnes(@spared)} less"</b>
      " overshoot, or {percent(@spared, actual.overshoot)}% of it"
    </p>
    <FinePrint/>
  </div>
}

view Bars(actual: Bargain) {
  <div class="bars">
    <div class="bar heads" aria-hidden="true">
      <span>"General deadline"</span>
      <span>"Overshoot that remains"</span>
      <span>"Reports hurried"</span>
    </div>
    for deadline in usual_deadlines {
      found = bargain(desk.archive, desk.draft.with_general(deadline))
      <button
        class="bar plain"
        aria-pressed={deadline == desk.draft.general}
        on.click={desk.set_deadline(deadline)}
      >
        <Bar name={days(deadline)} found={found} most={actual.overshoot}/>
      </button>
    }
    <div class="bar"><Bar name="None" found={actual} most={actual.overshoot}/></div>
  </div>
  <p class="remark">
    if desk.draft.covers_corrections {
      "Each bar keeps the draft's exceptions and covers corrections, while None is what really "
      "happened. Even same-day reports can leave some overshoot, since a deadline does nothing "
      "about the last day's fishing or about an exempt fleet."
    } else {
      "Each bar keeps the draft's exceptions, while None is what really happened. "
      "Even same-day reports can leave some overshoot, since these deadlines do nothing about the "
      "last day's fishing or about figures that are corrected upward later."
    }
  </p>
}

// The longest bar takes this much of its track, which leaves room for the figure after it.
const longest_bar_share = 0.7

view Bar(name: Str, found: Bargain, most: Int) {
  <span class="name">{name}</span>
  <span class="track">
    <i style.width="{longest_bar_share * F64(percent(found.overshoot, most))}%"></i>
    <span class="remaining">{tonnes(found.overshoot)}</span>
  </span>
  <span class="hurried">"{percent(found.hurried, found.reports)}%"</span>
}
