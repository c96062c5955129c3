// Adds rowers, or changes one.
import unicode
import widgets/dialog
import ../drawing/placing
import ../rules/race { RowerId }
import ../rules/sheet { Rower, Side }
import ../state/desk
import ../state/forms
import ./ask_before_leaving { AskBeforeLeaving }

// `id` is none for a new rower.
pub view RowerForm(id: RowerId?) {
  var seen = first_values(id)
  var rower = @seen
  var problem = ""

  fn save() -> Bool {
    tidied = Rower { ..@rower, name: unicode.trim(@rower.name) }
    desk.change(it => {
      if id is some(known) {
        it.amend_rower(known, @seen, tidied)
      } else {
        spot = placing.free_spot(it)
        _ = it.add_rower(tidied, spot)
      }
    }) catch refusal {
      @problem = refusal.message
      return false
    }

    true
  }

  fn save_and_stay() {
    if save() { @rower = first_values(none) }
    Window.focus("rower-name")
  }

  title = if id is none { "Add a rower" } else { "Edit rower" }

  <dialog.AlertDialog aria-label={title} on.close={forms.close()}>
    <form on.submit={if save() { forms.close() }}>
      <h2>{title}</h2>
      <label>
        "Name"
        <input
          id="rower-name"
          autofocus
          autocomplete="off"
          value={edit @rower.name}
          on.input={@problem = ""}
        />
      </label>
      if desk.current.boat == :sweep {
        <label>
          "Side"
          <select value={edit @rower.side}>
            for side in Side.all { <option value={side.name}>{side.label}</option> }
            <option value="">"Not set"</option>
          </select>
        </label>
      }
      <label>
        <input type="checkbox" checked={edit @rower.is_candidate}/>
        "Up for selection"
      </label>
      <p class="muted">
        "A rower who isn't takes no place in the boat, but their races still link the others."
      </p>
      if not @problem.is_empty() { <p class="danger" role="alert">{@problem}</p> }
      <footer>
        <button type="button" on.click={forms.close()}>"Cancel"</button>
        if id is none {
          <button type="button" on.click={save_and_stay()}>"Save and add another"</button>
        }
        <button class="primary">"Save"</button>
      </footer>
    </form>
  </dialog.AlertDialog>
  if @rower != @seen { <AskBeforeLeaving/> }
}

fn first_values(id: RowerId?) -> Rower {
  if id is some(known) and desk.current.rowers.get(known) is some(rower) { return rower }
  Rower { name: "" }
}
