import site
import widgets/toasts
import widgets/tooltips
import ./state/editor
import ./views/grid { Grid }
import ./views/top_bar { TopBar }

const config = site.Config { base: "./" }

view Page() {
  <div class="app" on.paste={if not event.in_text_field { editor.paste(event.text) }}>
    <TopBar/>
    <main class="board"><div class="sheet"><Grid/></div></main>
    <toasts.ToastList/>
    <tooltips.Tooltips/>
  </div>
}
