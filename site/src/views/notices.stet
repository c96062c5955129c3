// Notices that offer a text as a file, until the coach discards it.
import browser
import widgets/dialog
import widgets/toasts
import ../rules/sample
import ../state/desk
import ../state/saving
import ../state/unread

// A saved sheet that couldn't be read, or one that this tab couldn't save before another tab did.
table Kind | file_name: Str       | offer: Str                    | question: Str {
  unread   | "unread-sheet.json"  | "Save the old text to a file" | "Discard the old text?"
  unsaved  | "unsaved-sheet.json" | "Save that version to a file" | "Discard the version that wasn't saved?"
}

pub view Notices() {
  for text in unread.texts { <Notice kind={:unread} text={text}/> }
  for text in saving.given_up { <Notice kind={:unsaved} text={text}/> }
}

view Notice(kind: Kind, text: Str) {
  <div class="{kind.name} alert danger" role="alert">
    <p>{explanation(kind)}</p>
    <div class="buttons">
      <button class="small" on.click={Files.download(File([text], kind.file_name))}>
        {kind.offer}
      </button>
      <button class="small" on.click={discard(kind, text)}>"Discard it…"</button>
    </div>
  </div>
}

fn explanation(kind: Kind) -> Literal {
  match kind {
    :unread if not saving.open.is_text_unreadable =>
      "An earlier sheet that was saved in this browser couldn't be read. Its text is still here."
    :unread if desk.current == sample.squad() =>
      "The sheet that was saved in this browser couldn't be read, so this is the sample squad."
    :unread => "The sheet that was saved in this browser couldn't be read. This tab has kept the one that's open, and will save it at the next change."
    :unsaved => "Your changes in this tab weren't saved, and it has taken up the sheet that another tab saved. The version with those changes is here until you discard it or leave."
  }
}

action discard(kind: Kind, text: Text) {
  skip if running

  is_sure = await dialog.confirm(
    kind.question,
    detail: "This can't be undone. To keep it, save it to a file first.",
    accept: "Discard",
    is_destructive: true,
  )

  if not is_sure { return }
  match kind {
    :unread => if not unread.discard(text) {
      toasts.show("The browser wouldn't discard the old text.", kind: :error)
    }
    :unsaved => saving.discard_given_up(text)
  }
}
