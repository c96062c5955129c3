import widgets/dialog
import widgets/shortcuts { Command }
import widgets/toasts
import ./state/choice
import ./state/desk
import ./state/forms
import ./state/gesture
import ./state/saving
import ./views/ask_before_leaving { AskBeforeLeaving }
import ./views/boat { Boat }
import ./views/map { RaceMap }
import ./views/masthead { Masthead }
import ./views/merit { OrderOfMerit }
import ./views/next_swap { NextSwap }
import ./views/notebook { Notebook }
import ./views/notes { MapHint, MapKey, SmallPrint }
import ./views/notices { Notices }
import ./views/pair_slip { PairSlip }
import ./views/race_form { RaceForm }
import ./views/race_slip { RaceSlip }
import ./views/reruns { Reruns, StampSlip }
import ./views/reserves { Reserves }
import ./views/rower_form { RowerForm }
import ./views/rower_slip { RowerSlip }
import ./views/toolbar { Toolbar }

type Shortcut = undo | redo | remove | cancel

const commands = [
  Command { id: Shortcut.undo, label: "Undo", keys: "mod+z" },
  Command { id: Shortcut.redo, label: "Redo", keys: "mod+shift+z" },
  Command { id: Shortcut.redo, label: "Redo", keys: "mod+y" },
  Command { id: Shortcut.remove, label: "Remove what's chosen", keys: "delete" },
  Command { id: Shortcut.remove, label: "Remove what's chosen", keys: "backspace" },
  Command { id: Shortcut.cancel, label: "Cancel", keys: "escape" },
]

var listener = shortcuts.Listener()

fn press_key(event: KeyEvent) {
  if forms.open is not none { return }
  shortcut = @listener.press(event, commands) else return

  // In the middle of a drag, any shortcut just abandons it.
  if gesture.grip is not none { return gesture.cancel() }
  match shortcut {
    :undo => desk.step_back()
    :redo => desk.step_forward()
    :remove => choice.remove_chosen()
    :cancel => choice.clear()
  }
}

view Page() {
  <main class="paper light" on.keydown={press_key(event)}>
    <Masthead/>
    <Notices/>
    <div class="spread">
      <section>
        <header><h2>"Who beat whom"</h2><Toolbar/></header>
        <RaceMap/>
        <MapKey/>
        <MapHint/>
      </section>
      <aside>
        <ChosenSlip/>
        <Boat/>
        <NextSwap/>
        <Reserves/>
        <Reruns/>
        <SmallPrint/>
      </aside>
      <OrderOfMerit/>
      <Notebook/>
    </div>
    <OpenForm/>
    if saving.has_unsaved_work { <AskBeforeLeaving/> }
    <dialog.ConfirmDialog/>
    <toasts.ToastList/>
  </main>
}

view ChosenSlip() {
  match choice.current {
    :nothing => {}
    :rower(id) => <RowerSlip id={id}/>
    :pair(one, other) => <PairSlip one={one} other={other}/>
    :race(number) => <RaceSlip number={number}/>
    :stamp(races) => <StampSlip races={races}/>
  }
}

view OpenForm() {
  form = forms.open else return

  match form {
    :new_rower => <RowerForm id={none}/>
    :rower(id) => <RowerForm id={id}/>
    :race(start) => <RaceForm start={start}/>
  }
}
