import widgets/shortcuts { Command }
import ./state/desk
import ./state/forms
import ./views/boat { Boat }
import ./views/map { RaceMap }
import ./views/masthead { Masthead }
import ./views/next_swap { NextSwap }
import ./views/race_form { RaceForm }
import ./views/rower_form { RowerForm }
import ./views/toolbar { Toolbar }

type Shortcut = undo | redo

const commands = [
  Command { id: Shortcut.undo, label: "Undo", keys: "mod+z" },
  Command { id: Shortcut.redo, label: "Redo", keys: "mod+shift+z" },
  Command { id: Shortcut.redo, label: "Redo", keys: "mod+y" },
]

var listener = shortcuts.Listener()

fn press_key(event: KeyEvent) {
  match @listener.press(event, commands) else return {
    :undo => desk.step_back()
    :redo => desk.step_forward()
  }
}

view Page() {
  <main class="paper light" on.keydown={press_key(event)}>
    <Masthead/>
    <div class="spread">
      <section>
        <header><h2>"Who beat whom"</h2><Toolbar/></header>
        <RaceMap/>
      </section>
      <aside>
        <Boat/>
        <NextSwap/>
      </aside>
    </div>
    <OpenForm/>
  </main>
}

view OpenForm() {
  form = forms.open else return

  match form {
    :new_rower => <RowerForm id={none}/>
    :rower(id) => <RowerForm id={id}/>
    :race(start) => <RaceForm start={start}/>
  }
}
