// The buttons above the map.
import icons { Icon }
import ../state/desk
import ../state/forms
import ./sheet_menu { SheetMenu }

pub view Toolbar() {
  <div class="buttons">
    <button class="small" on.click={forms.show(:new_rower)}>
      <Icon name={icons.user_plus}/>"Add rower"
    </button>
    <button
      class="small"
      disabled={desk.current.rowers.size < 2}
      on.click={forms.record_race(none, none)}
    >
      <Icon name={icons.timer}/>"Record race"
    </button>
    <button
      class="ghost small"
      aria-label="Undo"
      disabled={not desk.can_undo}
      on.click={desk.step_back()}
    >
      <Icon name={icons.undo_2}/><span class="wide-only">"Undo"</span>
    </button>
    <button
      class="ghost small"
      aria-label="Redo"
      disabled={not desk.can_redo}
      on.click={desk.step_forward()}
    >
      <Icon name={icons.redo_2}/><span class="wide-only">"Redo"</span>
    </button>
    <SheetMenu/>
  </div>
}
