// Guards work that's on the page, but not yet in the browser's storage.
import router

// For as long as this is drawn, the browser asks before the page is reloaded or closed.
pub view AskBeforeLeaving() {
  task ask { await router.ask_before_leaving("Leave without saving?") }
}
