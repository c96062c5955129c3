// The rowers who have been removed, to bring back or to forget.
import widgets/dialog
import ../rules/race { RowerId }
import ../rules/sheet { Removed }
import ../state/desk

pub view RemovedRowers(on.close) {
  var problem = ""

  fn bring_back(id: RowerId, seen: Removed) {
    @problem = ""
    desk.change(it => it.bring_back(id, seen)) catch refusal {
      @problem = if refusal == :name_taken {
        "Someone else is now called {seen.rower.name}. Rename that rower first."
      } else {
        refusal.message
      }
    }
  }

  action forget(id: RowerId, seen: Removed) {
    skip if running

    @problem = ""
    if await dialog.confirm(
      "Forget {seen.rower.name}?",
      detail: "This erases her and all her races. Undo can reverse it, but not after a reload.",
      accept: "Forget",
      is_destructive: true,
    ) {
      desk.change(it => it.forget(id, seen)) catch refusal { @problem = refusal.message }
    }
  }

  <dialog.Dialog aria-label="Removed rowers" on.close={on.close()}>
    // This takes the focus when a row goes, so that no key reaches the sheet behind.
    <div id="removed" class="stack" tabindex="-1">
      <h2>"Removed rowers"</h2>
      if desk.current.removed.is_empty() {
        <p>"There are no removed rowers."</p>
      } else {
        <ul class="list">
          for id in desk.current.removed.keys().reversed() {
            entry = desk.current.removed[id]
            <li>
              <div>
                {entry.rower.name}
                <small>{desk.current.count_waiting(id).with_noun("race", "races")}</small>
              </div>
              <button
                class="small"
                aria-label="Bring back {entry.rower.name}"
                on.click={bring_back(id, entry)}
              >
                "Bring back"
              </button>
              <button
                class="ghost small"
                aria-label="Forget {entry.rower.name}"
                on.click={forget(id, entry)}
              >
                "Forget"
              </button>
            </li>
          }
        </ul>
      }
      if not @problem.is_empty() { <p class="danger" role="alert">{@problem}</p> }
      <div class="buttons"><button on.click={on.close()}>"Done"</button></div>
    </div>
  </dialog.Dialog>
}
