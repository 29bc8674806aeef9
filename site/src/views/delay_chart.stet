// Every first report received so far, by when it was fished and how long it took. The date known
// is a diagonal here, which shows why recent weeks seem to have no slow reports.
import ../desk
import ../rules/fleet { Fleet }
import ../rules/season { Season }
import ./axes { Gridlines, Months }
import ./drag { DragArea }
import ./plot { Layer, percent_along }
import ./words { days }

// This is longer than any invented delay.
const top = 120

pub view DelayChart(season: Season) {
  live terms = season.terms
  live right = @terms.days() - 1
  live today = season.known_on - @terms.opens
  live slow = season.landings.count(landing => landing.delay() > desk.draft.general)
  live summary = "{@slow} of the {season.landings.size} received so far took more than {days(desk.draft.general)}."

  <section class="panel delays">
    <hgroup>
      <h2>"How many days each report took"</h2>
      <p>"Each dot is a landing of {@terms.year}, on the date that it was fished. {@summary}"</p>
    </hgroup>
    <div class="chart">
      <DragArea
        class="plot"
        role="img"
        aria-label={@summary}
        first={@terms.opens}
        last={@terms.ends}
        day={desk.fished}
        on.move={desk.set_fished(value)}
      >
        <Gridlines top={top} step={30}/>
        <Layer right={@right} top={top}>
          <path class="unseen" d="M{@today},0 l{-top},{top} H{max(@today, @right)} V0 Z"/>
          <path class="horizon" d="M{@today},0 l{-top},{top}"/>
        </Layer>
        <Layer class="spills" right={@right} top={top}>
          for fleet in Fleet.all {
            <path class="dots fleet-{fleet.name}" d={dots(season, fleet)}/>
          }
        </Layer>
        <div class="deadline" style.bottom="{percent_along(desk.draft.general, 0, top)}%"></div>
        <div
          class="cursor fished"
          style.left="{percent_along(desk.fished, @terms.opens, @terms.ends)}%"
        ></div>
      </DragArea>
      <Months terms={@terms}/>
    </div>
    <ul class="legend">
      <li><i class="swatch unseen"></i>"Can't have arrived by the date known"</li>
      <li><i class="swatch stroke due"></i>"The deadline"</li>
    </ul>
  </section>
}

// A line of no length is drawn as a dot, and stays round however the chart is stretched.
fn dots(season: Season, fleet: Fleet) -> Text {
  season.landings
    .filter(landing => landing.fleet == fleet)
    .map(landing => "M{landing.fished - season.terms.opens},{landing.delay()}h0")
    .join(" ")
}
