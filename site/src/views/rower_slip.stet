// One rower, and her races.
import ../rules/race { Race, RowerId }
import ../rules/stopwatch { seconds }
import ../state/choice
import ../state/desk
import ../state/forms
import ../state/results
import ./slip { Slip }

pub view RowerSlip(id: RowerId) {
  standing = results.standings.get(id) else return
  numbers = desk.current.races_of(id)

  <Slip title={standing.label()}>
    <p class="headline">{desk.current.name(id)}</p>
    if numbers.is_empty() {
      <p>"No races yet, and so no rank."</p>
    }
    <ul class="ledger">
      for number in numbers {
        race = desk.current.races[number]
        <li>
          <span class.struck={race.is_set_aside}>{result_for(id, race)}</span>
          <button class="link" on.click={choice.pick(:race(number))}>"Race {number}"</button>
        </li>
      }
    </ul>
    <p><em>"Choose a second rower to compare the two."</em></p>
    <div class="buttons">
      <button class="small" on.click={forms.show(:rower(id))}>"Edit rower"</button>
      <button class="small" on.click={choice.remove_chosen()}>"Remove rower"</button>
    </div>
  </Slip>
}

fn result_for(rower: RowerId, race: Race) -> Text {
  outcome = race.outcome()
  has_won = outcome.winner == rower
  opponent = desk.current.name(if has_won { outcome.loser } else { outcome.winner })
  if outcome.margin == 0 { return "Level with {opponent}" }
  "{if has_won { "Beat" } else { "Lost to" }} {opponent} by {seconds(outcome.margin)}"
}
