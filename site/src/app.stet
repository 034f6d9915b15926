import site
import ./views/grid { Grid }
import ./views/top_bar { TopBar }

const config = site.Config { base: "./" }

view Page() {
  <div class="app">
    <TopBar/>
    <main class="board"><div class="sheet"><Grid/></div></main>
  </div>
}
