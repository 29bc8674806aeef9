// Every first report received so far, by when it was fished and how long it took. The date known
// is a diagonal here, which shows why recent weeks seem to have no slow reports.
import ../desk
import ../rules/draft { Draft }
import ../rules/fleet { Fleet, fleets_top_down }
import ../rules/season { Season }
import ../rules/treaty { is_late }
import ./axes { Gridlines, Months }
import ./draft_words { deadline_text }
import ./drag { DragArea }
import ./plot { Layer, percent_along }
import ./words { days }

// This is longer than any invented delay.
const top = 120

// A fleet's own deadline is a dashed line, measured in pixels.
const dash = 12
const gap = 5

pub view DelayChart(season: Season) {
  live terms = season.terms
  live right = @terms.days() - 1
  live today = season.known_on - @terms.opens
  live slow = season.landings.count(landing => is_late(landing, desk.draft))
  live limit = if desk.draft.has_exceptions() {
    "their own fleet's deadline"
  } else {
    days(desk.draft.general)
  }

  live summary = "{@slow} of the {season.landings.size} received so far took more than {@limit}."

  <section class="panel delays">
    <hgroup>
      <h2>"How many days each report took"</h2>
      <p>"Each dot is a landing of {@terms.year}, on the date that it was fished. {@summary}"</p>
    </hgroup>
    <div class="chart">
      <DragArea
        class="plot"
        role="img"
        aria-label={@summary}
        first={@terms.opens}
        last={@terms.ends}
        day={desk.fished}
        on.move={desk.set_fished(value)}
      >
        <Gridlines top={top} step={30}/>
        <Layer right={@right} top={top}>
          <path class="unseen" d="M{@today},0 l{-top},{top} H{max(@today, @right)} V0 Z"/>
          <path class="horizon" d="M{@today},0 l{-top},{top}"/>
        </Layer>
        <Layer class="spills" right={@right} top={top}>
          for fleet in Fleet.all {
            <path class="dots fleet-{fleet.name}" d={dots(season, fleet)}/>
          }
        </Layer>
        <Deadlines draft={desk.draft} right={@right}/>
        <div
          class="cursor fished"
          style.left="{percent_along(desk.fished, @terms.opens, @terms.ends)}%"
        ></div>
      </DragArea>
      <Months terms={@terms}/>
    </div>
    <Legend draft={desk.draft}/>
  </section>
}

view Deadlines(draft: Draft, right: Int) {
  if draft.clauses.has(:general) {
    <div class="deadline" style.bottom="{percent_along(draft.general, 0, top)}%"></div>
  }
  <Layer class="spills" right={right} top={top}>
    for fleet in Fleet.all {
      :own(limit) = draft.clause(fleet) else continue

      // Fleets with the same deadline take turns along its line, so that none hides another.
      sharing = Fleet.all.filter(other => draft.clause(other) == :own(limit))
      turn = sharing.count(other => Int(other) < Int(fleet))
      <path
        class="own fleet-{fleet.name}"
        d="M0,{limit} H{right}"
        stroke-dasharray="{dash} {(dash + gap) * sharing.size - dash}"
        stroke-dashoffset={-(dash + gap) * turn}
      />
    }
  </Layer>
}

view Legend(draft: Draft) {
  <ul class="legend deadlines">
    for fleet in fleets_top_down {
      <li class="fleet-{fleet.name}"><i class="swatch fleet"></i>{deadline_text(draft, fleet)}</li>
    }
  </ul>
  <ul class="legend">
    <li><i class="swatch unseen"></i>"Can't have arrived by the date known"</li>
    if draft.clauses.has(:general) {
      <li><i class="swatch stroke due"></i>"The general deadline"</li>
    }
    if draft.clauses.any(clause => clause is :own(_)) {
      <li><i class="swatch stroke dashed"></i>"A fleet's own, in its color"</li>
    }
  </ul>
}

// A line of no length is drawn as a dot, and stays round however the chart is stretched.
fn dots(season: Season, fleet: Fleet) -> Text {
  season.landings
    .filter(landing => landing.fleet == fleet)
    .map(landing => "M{landing.fished - season.terms.opens},{landing.delay()}h0")
    .join(" ")
}
