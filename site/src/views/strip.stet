// All twenty seasons side by side, each as a small chart of its running catch against its quota.
import ../desk
import ../rules/calendar { day_of }
import ../rules/curves { curves }
import ../rules/fleet { Fleet }
import ../rules/invent { first_year, last_year, record_ends, record_opens }
import ../rules/outcome { outcome }
import ../rules/outlook { may_be_incomplete }
import ../rules/running { add_up }
import ../rules/season { Season }
import ./plot { Layer, area, percent_along }
import ./words { percent }

// Every season is drawn up to this percentage of its own quota.
const top_percent = 150

pub view Strip() {
  <section class="strip rail" aria-label="Twenty seasons">
    <hgroup>
      <h2>"Twenty seasons"</h2>
      <p>"Each one's catch, and how far it went over the quota. Pick one to zoom in."</p>
    </hgroup>
    <div class="seasons">
      for year in first_year..=last_year { <Tile year={year}/> }
      <div class="tile after" style.flex-grow={365}></div>
      <div
        class="unknown"
        style.left="{percent_along(desk.known, record_opens, record_ends)}%"
      ></div>
      <div
        class="cursor fished"
        style.left="{percent_along(desk.fished, record_opens, record_ends)}%"
      ></div>
      <div
        class="cursor known"
        style.left="{percent_along(desk.known, record_opens, record_ends)}%"
      ></div>
    </div>
  </section>
}

view Tile(year: Int) {
  <button
    class="tile plain"
    id="season-{year}"
    style.flex-grow={day_of(year + 1, 1, 1) - day_of(year, 1, 1)}
    aria-label="Zoom into {year}"
    aria-pressed={year == desk.year}
    on.click={desk.zoom_into(year)}
  >
    <span class="year">"{year}"</span>
    if desk.archive.season(year) is some(season) { <Thumbnail season={season}/> }
  </button>
}

view Thumbnail(season: Season) {
  live quota = season.terms.quota
  live right = season.terms.days() - 1
  live top = @quota * top_percent / 100
  live shown = season.days_so_far()
  live reported = add_up(Fleet.all.map(fleet => season.running_catch(fleet)), @shown)
  live overshoot = outcome(season, none).overshoot

  <span class="thumbnail">
    if may_be_incomplete(season) {
      overall = curves(desk.archive, season).overall
      <Layer class="hatched" right={@right} top={@top}>
        <path class="estimate" d={area(List.filled_by(@shown, day => overall.likely(day)))}/>
      </Layer>
    }
    <Layer right={@right} top={@top}>
      <path class="over" d={area(@reported)}/>
      <path class="within" d={area(@reported.map(it => min(it, @quota)))}/>
    </Layer>
  </span>
  if @overshoot > 0 {
    <span class="excess">"+{percent(@overshoot, @quota)}%"</span>
  }
}
