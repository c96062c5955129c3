// One race: its four times, and how its margin follows from them.
import locale
import ../rules/draft
import ../rules/race { Piece, RaceNumber, RowerId }
import ../rules/stopwatch { clock, seconds }
import ../rules/wording
import ../state/choice
import ../state/desk
import ../state/forms
import ./slip { Slip }

pub view RaceSlip(number: RaceNumber) {
  race = desk.current.races.get(number) else return
  date = if race.day is some(day) { " · {locale.date(day)}" } else { "" }

  <Slip title="Race {number}{date}">
    <p class="headline" class.struck={race.is_set_aside}>
      {wording.result(desk.current, race.outcome())}
    </p>
    if race.is_set_aside {
      <p>"This race is set aside. It keeps its times, but counts for nothing."</p>
    }
    <PieceTimes title="First piece" piece={race.before} in_a={race.first} in_b={race.second}/>
    <PieceTimes title="Second piece" piece={race.after} in_a={race.second} in_b={race.first}/>
    <p class="muted">"The margin is how far the gap between the boats swung at the swap."</p>
    if not race.note.is_empty() { <p><em>{race.note}</em></p> }
    <div class="buttons">
      <button
        class="small"
        on.click={forms.show(:race(draft.amending(desk.current, number, race)))}
      >
        "Edit race"
      </button>
      <button class="small" on.click={choice.set_aside(number, not race.is_set_aside)}>
        if race.is_set_aside { "Count again" } else { "Set aside" }
      </button>
      <button class="small" on.click={forms.rerun(number)}>"Rerun"</button>
      <button class="small" on.click={choice.remove_chosen()}>"Remove"</button>
    </div>
  </Slip>
}

view PieceTimes(title: Str, piece: Piece, in_a: RowerId, in_b: RowerId) {
  <ul class="ledger">
    <li class="total"><span>{title}</span><span>{finish(piece)}</span></li>
    <li>
      <span>"Boat A, with {desk.current.name(in_a)}"</span>
      <span class="figure">{clock(piece.boat_a)}</span>
    </li>
    <li>
      <span>"Boat B, with {desk.current.name(in_b)}"</span>
      <span class="figure">{clock(piece.boat_b)}</span>
    </li>
  </ul>
}

fn finish(piece: Piece) -> Text {
  if piece.lead() == 0 { return "Level" }
  "Boat {if piece.lead() > 0 { "A" } else { "B" }} by {seconds(piece.lead())}"
}
