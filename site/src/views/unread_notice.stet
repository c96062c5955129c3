// Offers the text of a saved sheet that couldn't be read.
import browser
import widgets/dialog
import widgets/toasts
import ../rules/sample
import ../state/desk
import ../state/saving
import ../state/unread

pub view UnreadNotice(text: Str) {
  <div class="unread alert danger" role="alert">
    <p>
      if saving.open.is_text_unreadable and desk.current == sample.squad() {
        "The sheet that was saved in this browser couldn't be read, so this is the sample squad."
      } else if saving.open.is_text_unreadable {
        "The sheet that was saved in this browser couldn't be read. This tab has kept the one that's open, and will save it at the next change."
      } else {
        "An earlier sheet that was saved in this browser couldn't be read. Its text is still here."
      }
    </p>
    <div class="buttons">
      <button class="small" on.click={Files.download(File([text], "unread-sheet.json"))}>
        "Save the old text to a file"
      </button>
      <button class="small" on.click={discard(text)}>"Discard it…"</button>
    </div>
  </div>
}

action discard(text: Text) {
  skip if running

  is_sure = await dialog.confirm(
    "Discard the old text?",
    detail: "This can't be undone. To keep it, save it to a file first.",
    accept: "Discard",
    is_destructive: true,
  )

  if is_sure and not unread.discard(text) {
    toasts.show("The browser wouldn't discard the old text.", kind: :error)
  }
}
