// A season's running catch as it was known, with a handle for each cursor.
import ../desk
import ../rules/calendar { Day, full_date, short_date }
import ../rules/closure { closing_day }
import ../rules/curves { Curves }
import ../rules/fleet { fleets_top_down }
import ../rules/outcome { outcome }
import ../rules/running { add_up }
import ../rules/season { Season, Terms }
import ../rules/tally { tally }
import ./axes { Gridlines, Months, Pin }
import ./drag { DragArea }
import ./plot { Layer, area, band, line, percent_along }
import ./words { tonnes }

// The chart reaches this percentage of the quota, which holds most overshoots, so that the scale
// seldom moves with the cursors.
const least_top_percent = 140

// If the catch and its estimate need more, it reaches this percentage of them, to leave a margin.
const headroom_percent = 104

pub view CatchChart(season: Season, curves: Curves) {
  live terms = season.terms
  live right = @terms.days() - 1

  // The scale comes from what's known too, or it would give away how the season ends.
  live top =
    max(@terms.quota * least_top_percent, curves.overall.likely(@right) * headroom_percent) / 100

  <div class="chart">
    <Handle
      class="known"
      name="Known"
      terms={@terms}
      day={desk.known}
      on.move={desk.set_known(value)}
    />
    <DragArea
      class="plot"
      id="catch-plot"
      role="img"
      aria-label="The running catch of {@terms.year}, as known on {full_date(desk.known)}"
      first={@terms.opens}
      last={@terms.ends}
      day={desk.known}
      on.move={desk.set_known(value)}
    >
      <Gridlines top={@top} step={5000} labeled={@terms.quota}/>
      <Catch season={season} curves={curves} top={@top}/>
      <Replay season={season} top={@top}/>
      <Closure season={season} top={@top}/>
      <div class="unknown" style.left="{across(@terms, desk.known)}%"></div>
      <div class="cursor fished" style.left="{across(@terms, desk.fished)}%"></div>
      if desk.known <= @terms.ends {
        <div class="cursor known" style.left="{across(@terms, desk.known)}%"></div>
      }
    </DragArea>
    <Months terms={@terms}/>
    <Handle
      class="fished"
      name="Fished"
      terms={@terms}
      day={desk.fished}
      on.move={desk.set_fished(value)}
    />
  </div>
  <Legend/>
}

fn across(terms: Terms, day: Day) -> F64 { percent_along(day, terms.opens, terms.ends) }

view Catch(season: Season, curves: Curves, top: Int) {
  live right = season.terms.days() - 1
  live shown = season.days_so_far()
  live by_fleet = curves.fleets.map(it => it.reported)
  live reported = curves.overall.reported[..@shown].list()

  <Layer class="hatched" right={@right} top={top}>
    <path class="estimate" d={area(List.filled_by(@shown, day => curves.overall.likely(day)))}/>
  </Layer>
  <Layer right={@right} top={top}>
    // Each fleet's area reaches down to the axis, and is then covered by those below it.
    for fleet in fleets_top_down {
      <path class="fleet fleet-{fleet.name}" d={area(add_up(@by_fleet[..Int(fleet) + 1], @shown))}/>
    }
    <path class="excess" d={band(@reported, season.terms.quota)}/>
  </Layer>
}

view Closure(season: Season, top: Int) {
  live terms = season.terms
  live height = percent_along(@terms.quota, 0, top)
  live books = tally(season, none)[..season.days_so_far()].list()

  <div class="quota" style.bottom="{@height}%">
    <span>"Quota " <b>{tonnes(@terms.quota)}</b></span>
  </div>
  <Layer class="edged" right={@terms.days() - 1} top={top}>
    <path class="tally" d={line(@books)}/>
  </Layer>
  if closing_day(season, none) is some(closed) {
    day = closed - @terms.opens
    <Pin class="closure" x={across(@terms, closed)} y={@height}/>
    <div
      class="closed"
      style.--along="{across(@terms, closed)}%"
      style.--level="{@height}%"
      style.--clear-wide="{percent_along(lowest_from(@books, min(day, last_start_wide)), 0, top)}%"
      style.--clear-narrow="{percent_along(lowest_from(@books, min(day, last_start_narrow)), 0, top)}%"
    >
      <span>"Closed {short_date(closed)}"</span>
    </div>
  }
}

// The "Closed" label lies to the right of its pin, and below all of the tally that passes over it.
// After a late closure there's no room, so it slides left, as far as these days of the season on
// the smallest wide chart and the smallest narrow one.
const last_start_wide = 295
const last_start_narrow = 190

// It looks back a few days more, since a batch of reports can take the tally up the label's edge.
fn lowest_from(books: [Int], day: Int) -> Int {
  books[max(day - 4, 0)..].min() else panic("that day is still to come")
}

// The tally under the draft, up to the closure that it would have brought, and then the level at
// which the catch would have stopped.
view Replay(season: Season, top: Int) {
  live terms = season.terms
  live replay = outcome(season, desk.draft)
  live last = min(@replay.closed else @terms.ends, season.known_on) - @terms.opens

  <Layer class="edged" right={@terms.days() - 1} top={top}>
    <path class="tally replay" d={line(tally(season, desk.draft)[..@last + 1])}/>
    if @replay.closed is not none {
      <path class="level" d="M{@last},{@replay.tonnes} H{season.days_so_far() - 1}"/>
    }
  </Layer>
  if @replay.closed is some(closed) {
    <Pin
      class="replay would-close"
      x={across(@terms, closed)}
      y={percent_along(@terms.quota, 0, top)}
      label="Would close {short_date(closed)}"
    />
  }
}

view Handle(name: Str, terms: Terms, day: Day, on.move: Day, ...div) {
  live x = across(terms, day)

  <div ...>
    <DragArea
      class="lane"
      aria-hidden="true"
      first={terms.opens}
      last={terms.ends}
      day={day}
      on.move={on.move(value)}
    >
      <span class="handle" style.left="{@x}%" style.translate="{-@x}%">
        "{name} "
        <b>
          if day > terms.ends { "{full_date(day)} →" } else { {short_date(day)} }
        </b>
      </span>
    </DragArea>
  </div>
}

view Legend() {
  <ul class="legend">
    <li><i class="swatch fleets"></i>"Reported, by date fished"</li>
    <li><i class="swatch hatched estimate"></i>"Estimated unreported"</li>
    <li><i class="swatch excess"></i>"Over quota"</li>
    <li><i class="swatch stroke tally"></i>"Officials' daily tally"</li>
    <li><i class="swatch stroke replay"></i>"Tally with deadline"</li>
    <li><i class="swatch level"></i>"Catch with deadline"</li>
  </ul>
}
