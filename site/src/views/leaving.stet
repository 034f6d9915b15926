import router

// For as long as this is drawn, the browser asks before the page is closed or reloaded.
pub view AskBeforeLeaving() {
  task ask { await router.ask_before_leaving("Leave without saving?") }
}
