// The buttons above the map.
import icons { Icon }
import ../state/desk

pub view Toolbar() {
  <div class="buttons">
    <button class="ghost small" disabled={not desk.can_undo} on.click={desk.step_back()}>
      <Icon name={icons.undo_2}/>"Undo"
    </button>
    <button class="ghost small" disabled={not desk.can_redo} on.click={desk.step_forward()}>
      <Icon name={icons.redo_2}/>"Redo"
    </button>
  </div>
}
