// The top of the form, with the particulars that the coach fills in.
import widgets/toasts
import ../rules/sheet { Allowance, Places, Refusal, Rig, Sheet }
import ../rules/stopwatch { seconds }
import ../state/desk
import ./ask_before_leaving { AskBeforeLeaving }

const usual_allowances: List<Int> = [0, 10, 20, 30, 50, 70, 100, 150, 200, 300]

pub view Masthead() {
  // The title while it's being retyped. It's saved once, so that one Undo takes it back.
  var new_title: Text? = none

  // A sheet from a file may have an allowance that isn't one of the usual ones.
  allowances = Set.of(usual_allowances + [desk.current.allowance]).keys().sorted()

  <header>
    <hgroup>
      <Crest/>
      <p>"Crew selection form"</p>
      <h1>"Seat Race Map"</h1>
    </hgroup>
    <label class="crew">
      "Club and crew"
      <input
        class="screen-only"
        maxlength="60"
        value={@new_title else desk.current.title}
        on.input={@new_title = if value == desk.current.title { none } else { value }}
        on.change={
          desk.change(it => it.title = value.trim())
          @new_title = none
        }
      />
      // A field can't wrap.
      <strong class="paper-only">{@new_title else desk.current.title}</strong>
    </label>
    <label class="rig">
      "Boat"
      <select value={desk.current.boat} on.change={change_boat(it => it.set_boat(value))}>
        for boat in Rig.all { <option value={boat.name}>{boat.label}</option> }
      </select>
    </label>
    <label>
      "Places in the boat"
      <select value={desk.current.places} on.change={change_boat(it => it.set_places(value))}>
        for places in 1..=8 {
          if desk.current.boat.can_have(places) { <option value="{places}">"{places}"</option> }
        }
      </select>
    </label>
    <label>
      "A race may be off by"
      <select value={desk.current.allowance} on.change={desk.change(it => it.allowance = value)}>
        for allowance in allowances { <option value="{allowance}">{seconds(allowance)}</option> }
      </select>
    </label>
  </header>
  if @new_title is not none { <AskBeforeLeaving/> }
}

fn change_boat(make_change: fn(edit Sheet) fails Refusal) {
  desk.change(make_change) catch refusal { toasts.show(refusal.message, kind: :error) }
}

// Crossed oars.
view Crest() {
  <svg viewBox="-30 -30 60 60" aria-hidden="true">
    <circle r="28.5" fill="none" stroke="currentColor" stroke-width="1.5"/>
    for angle in [-38, 38] {
      <path
        transform="rotate({angle})"
        fill="currentColor"
        d="M -1.2 24 V -6 L -4.5 -12 V -24 H 4.5 V -12 L 1.2 -6 V 24 Z"
      />
    }
  </svg>
}
