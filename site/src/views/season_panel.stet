// The season that the date fished is in.
import ../desk
import ../rules/calendar { full_date, short_date }
import ../rules/curves { Curve, curves }
import ../rules/season { Season }
import ./catch_chart { CatchChart }
import ./delay_chart { DelayChart }
import ./fleet_table { FleetTable }
import ./mail_list { MailList }
import ./overshoot { Overshoot }
import ./provisional { ProvisionalUntil }
import ./season_replay { SeasonReplay }
import ./words { percent, tonnes }

pub view SeasonPanel() {
  if desk.archive.season(desk.year) is some(season) {
    <OpenSeason season={season}/>
  } else {
    <section class="panel unopened">
      <h2>"The {desk.year} season hasn't opened"</h2>
      <p>"It's only {full_date(desk.known)}, so nothing is known about it yet."</p>
      <button class="primary" on.click={desk.zoom_into(desk.year)}>
        "Skip to the end of {desk.year}"
      </button>
    </section>
  }
}

view OpenSeason(season: Season) {
  live found = curves(desk.archive, season)
  live unreported = @found.overall.unreported[season.terms.days() - 1]

  <section class="panel season">
    <div class="season-main">
      <header>
        <hgroup>
          <h2>"The {season.terms.year} season"</h2>
          <p>"Fished by {short_date(desk.through)}, as known on {full_date(desk.known)}"</p>
          <ProvisionalUntil season={season}/>
        </hgroup>
        <Figures
          curve={@found.overall}
          day={desk.through - season.terms.opens}
          quota={season.terms.quota}
        />
      </header>
      <CatchChart season={season} curves={@found}/>
    </div>
    <div class="verdicts">
      <Overshoot season={season} unreported={@unreported}/>
      <SeasonReplay season={season}/>
    </div>
  </section>
  <div class="details">
    <FleetTable terms={season.terms} curves={@found}/>
    <DelayChart season={season}/>
    <MailList season={season}/>
  </div>
}

view Figures(curve: Curve, day: Int, quota: Int) {
  <dl class="figures">
    <div><dt>"Reported"</dt><dd>{tonnes(curve.reported[day])}</dd></div>
    <div class="estimated">
      <dt>"Unreported, estimated"</dt><dd>{tonnes(curve.unreported[day])}</dd>
    </div>
    <div>
      <dt>"Together, {percent(curve.likely(day), quota)}% of quota"</dt>
      <dd>{tonnes(curve.likely(day))}</dd>
    </div>
  </dl>
}
