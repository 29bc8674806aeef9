import icons { Icon }
import site
import ./desk
import ./records { NoSubstitute, Records }
import ./views/cursors { Cursors }
import ./views/method { Method }
import ./views/season_panel { SeasonPanel }
import ./views/strip { Strip }
import ./views/treaty_panel { TreatyPanel }

// The site can be served from any folder.
const config = site.Config { base: "./" }

with Records = NoSubstitute {}

view Page() {
  <main>
    <header class="masthead">
      <hgroup>
        <h1>"Catch as It Was Known"</h1>
        <p>
          "Five fleets share one quota, and the fishery closes when the "<em>"reported"</em>
          " catch reaches it. Move the date known to see what the late reports were hiding."
        </p>
      </hgroup>
      <div class="row">
        <small class="muted">"Invented history no. {desk.history_number}"</small>
        <button on.click={desk.invent_another()}>
          <Icon name={icons.dices}/>"Invent another history"
        </button>
      </div>
    </header>
    <Strip/>
    <Cursors/>
    <SeasonPanel/>
    <TreatyPanel/>
    <Method/>
  </main>
}
