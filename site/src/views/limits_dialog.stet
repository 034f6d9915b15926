// The dialog in which the planner sets the limits.
import icons { Icon }
import widgets/dialog
import widgets/menus
import ../rules/limit_draft { Kind, LimitDraft, draft_of, merged }
import ../state/pointer
import ../state/store
import ./leaving { AskBeforeLeaving }

pub view LimitsDialog(on.close) {
  var opened_with = store.limits
  var drafts = store.limits.map(limit => draft_of(limit))
  var shows_mistakes = false

  fn save() {
    @shows_mistakes = true
    limits = @drafts.map(draft => draft.to_limit()) catch _ { return }
    store.change(roster => roster.limits = merged(@opened_with, limits, roster.limits))
    on.close()
  }

  if @drafts != @opened_with.map(limit => draft_of(limit)) { <AskBeforeLeaving/> }

  // A stray click outside mustn't lose what has been typed, so this isn't a plain Dialog.
  <dialog.AlertDialog class="limits" aria-labelledby="limits-title" on.close={on.close()}>
    <form on.submit={save()}>
      <h2 id="limits-title">"Limits"</h2>
      <p class="muted">
        "They apply to everyone, and each window slides by the minute. The first ones are only examples, so put in your own."
      </p>
      if @drafts.is_empty() { <p class="empty">"With no limits, nothing is checked."</p> }
      <ol>
        for at, _ in @drafts key at {
          <LimitRow
            number={at + 1}
            draft={edit @drafts[at]}
            shows_mistake={@shows_mistakes}
            on.remove={_ = @drafts.remove(at)}
          />
        }
      </ol>
      <footer>
        <menus.Menu class="add">
          view label() { <Icon name={icons.plus}/>"Add a limit" }
          for kind in Kind.all {
            <menus.MenuItem on.click={@drafts.push(LimitDraft { kind })}>
              {kind.label}
            </menus.MenuItem>
          }
        </menus.Menu>
        <button type="button" on.click={on.close()}>"Cancel"</button>
        <button class="primary">"Save limits"</button>
      </footer>
    </form>
  </dialog.AlertDialog>
}

view LimitRow(number: Int, edit draft: LimitDraft, shows_mistake: Bool, on.remove) {
  <li>
    <div class="sentence">
      {@draft.kind.before}
      <input
        class="hours"
        aria-label="Hours of limit {number}"
        placeholder="h:mm"
        autocomplete="off"
        autofocus={@draft.hours.is_empty()}
        value={edit @draft.hours}
      />
      {@draft.kind.after}
      if @draft.kind.has_days {
        <input
          class="days"
          aria-label="Days of limit {number}"
          inputmode="numeric"
          autocomplete="off"
          value={edit @draft.days}
        />
        "days"
      }
      if @draft.kind is :rest_between {
        <label>
          <input type="checkbox" checked={edit @draft.matches_duty}/>"and as long as the last duty"
        </label>
      }
    </div>
    <button
      type="button"
      class="ghost icon"
      aria-label="Remove limit {number}"
      on.click={if pointer.is_first_click(event) { on.remove() }}
    >
      <Icon name={icons.x}/>
    </button>
    if shows_mistake and @draft.mistake() is some(mistake) {
      <p class="danger" role="alert">{mistake}</p>
    }
  </li>
}
