// Work that's on the page, but not yet in the browser's storage.
import browser
import router
import widgets/dialog
import ../state/saving

// For as long as this is drawn, the browser asks before the page is reloaded or closed.
pub view AskBeforeLeaving() {
  task ask { await router.ask_before_leaving("Leave without saving?") }
}

// Offers a version of the sheet that this tab couldn't save before another tab saved its own.
pub view UnsavedNotice(text: Str) {
  <div class="unsaved alert danger" role="alert">
    <p>
      "Your changes in this tab weren't saved, and it has taken up the sheet that another tab saved. "
      "The version with those changes is here until you discard it or leave."
    </p>
    <div class="buttons">
      <button class="small" on.click={Files.download(File([text], "unsaved-sheet.json"))}>
        "Save that version to a file"
      </button>
      <button class="small" on.click={discard(text)}>"Discard it…"</button>
    </div>
  </div>
}

action discard(text: Text) {
  skip if running

  if await dialog.confirm(
    "Discard the version that wasn't saved?",
    detail: "This can't be undone. To keep it, save it to a file first.",
    accept: "Discard",
    is_destructive: true,
  ) {
    saving.discard_given_up(text)
  }
}
