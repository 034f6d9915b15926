import icons { Icon }
import site
import ./views/grid { Grid }

const config = site.Config { base: "./" }

view Page() {
  <div class="app">
    <header class="top-bar">
      <h1><Icon name={icons.plane_takeoff}/>"Rolling Crew Hours"</h1>
    </header>
    <main class="board"><div class="sheet"><Grid/></div></main>
  </div>
}
