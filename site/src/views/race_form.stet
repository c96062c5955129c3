// Takes the four times behind an arrow.
import locale
import widgets/dialog
import ../rules/draft { Purpose, RaceDraft, looks_mistyped, looks_too_quick }
import ../rules/race { Race, RowerId }
import ../rules/sheet { Chosen }
import ../rules/stopwatch
import ../rules/wording
import ../state/desk
import ../state/forms
import ./ask_before_leaving { AskBeforeLeaving }

pub view RaceForm(start: RaceDraft) {
  var entry = start
  var problem = ""

  fn save() {
    entered = @entry
    race = entered.race() catch found {
      @problem = found.message()
      return
    }

    desk.change(it => { _ = entered.enter(race, edit it) }) catch refusal {
      @problem = refusal.message
      return
    }

    forms.close()
  }

  is_refused = not @problem.is_empty()

  // A stray click outside this kind of dialog doesn't throw away what has been typed.
  <dialog.AlertDialog aria-label={title_for(start.purpose)} on.close={forms.close()}>
    <form on.submit={save()} on.input={@problem = ""}>
      <h2>{title_for(start.purpose)}</h2>
      <div class="pair">
        <RowerField label="Starts in boat A" rower={edit @entry.first}/>
        <RowerField label="Starts in boat B" rower={edit @entry.second}/>
        <TimeField
          label="Boat A, first piece"
          rower={@entry.first}
          typed={edit @entry.before.boat_a}
          is_refused={is_refused}
          autofocus={start.second is not none}
        />
        <TimeField
          label="Boat B, first piece"
          rower={@entry.second}
          typed={edit @entry.before.boat_b}
          is_refused={is_refused}
        />
        <p class="swap">"⇄ The two change boats"</p>
        <TimeField
          label="Boat A, second piece"
          rower={@entry.second}
          typed={edit @entry.after.boat_a}
          is_refused={is_refused}
        />
        <TimeField
          label="Boat B, second piece"
          rower={@entry.first}
          typed={edit @entry.after.boat_b}
          is_refused={is_refused}
        />
      </div>
      if are_on_opposite_sides(@entry) {
        <p class="across" role="status">
          "These two row on opposite sides. The race can still be saved, and will count."
        </p>
      }
      <p id="preview" role="status" class.danger={is_refused}>
        if is_refused { {@problem} } else { {preview(@entry)} }
      </p>
      <div class="pair">
        <label>"Date" <input type="date" value={edit @entry.day}/></label>
        <label>"Note" <input maxlength="200" value={edit @entry.note}/></label>
      </div>
      if start.purpose is :rerun(earlier, _) {
        <label>
          <input type="checkbox" checked={edit @entry.replaces_earlier}/>
          "Set race {earlier} aside, keeping its times"
        </label>
      }
      <footer>
        <button type="button" on.click={forms.close()}>"Cancel"</button>
        <button class="primary">"Save"</button>
      </footer>
    </form>
  </dialog.AlertDialog>
  if @entry != start { <AskBeforeLeaving/> }
}

view RowerField(label: Str, edit rower: Chosen?) {
  // The field goes blank if she's lost, so that even the one who now has her number can be chosen.
  shown = if lost_name(@rower) is none { @rower?.id } else { none }

  <label>
    {label}
    <select
      value={shown}
      aria-invalid={lost_name(@rower) is not none}
      on.change={@rower = value.map(id => desk.current.chosen(id))}
    >
      <option value="">"Choose a rower"</option>
      for id in rowers_by_name() { <option value="{id}">{desk.current.name(id)}</option> }
    </select>
  </label>
}

view TimeField(label: Str, rower: Chosen?, edit typed: Text, is_refused: Bool, ...input) {
  <label>
    {label}
    <input
      class="time"
      aria-label={label}
      inputmode="decimal"
      autocomplete="off"
      placeholder="m:ss.s"
      aria-invalid={is_refused and stopwatch.parse(@typed) is none}
      value={edit @typed}
      ...
    />
    <small>"with {rower?.name else "…"}"</small>
  </label>
}

// The name that a rower was chosen by, if another tab has since renamed, removed or replaced her.
fn lost_name(rower: Chosen?) -> Text? {
  if rower is some(chosen) and not desk.current.has_by_name(chosen) { chosen.name } else { none }
}

fn are_on_opposite_sides(entry: RaceDraft) -> Bool {
  (some(first), some(second)) = (entry.first, entry.second) else return false
  if not desk.current.has_by_name(first) or not desk.current.has_by_name(second) { return false }
  (desk.current.side_of(first.id), desk.current.side_of(second.id)) is (some(one), some(other))
    and one != other
}

fn rowers_by_name() -> List<RowerId> {
  var rowers = desk.current.rowers.keys()
  locale.sort_by(edit rowers, id => desk.current.name(id))
  rowers
}

fn title_for(purpose: Purpose) -> Text {
  match purpose {
    :new => "Record a race"
    :amend(number, _) => "Edit race {number}"
    :rerun(number, _) => "Rerun of race {number}"
  }
}

fn preview(entry: RaceDraft) -> Text {
  lost = [entry.first, entry.second].filter_map(lost_name)
  if not lost.is_empty() {
    return "Another tab has renamed or removed {lost.join(" and ")}. Choose again who raced."
  }

  race = entry.race() catch _ {
    return "Write each time as 3:24.6, or 3.24.6 on a number pad."
  }

  warning = if looks_mistyped(race) { " {advice_on_slip(race)}" } else { "" }
  "{wording.result(desk.current, race.outcome())}.{warning}"
}

fn advice_on_slip(race: Race) -> Literal {
  if looks_too_quick(race) {
    "A time is under 30 seconds, so check them for a slip. On a number pad, 3:24 is written 3.24.0."
  } else {
    "Those times are far apart, so check them for a slip."
  }
}
