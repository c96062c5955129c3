// The loops that are stamped for a rerun.
import ../rules/loops
import ../rules/race { RaceNumber }
import ../rules/stopwatch { seconds }
import ../rules/wording
import ../state/choice
import ../state/desk
import ../state/forms
import ../state/results
import ./chain_sum { ChainSum }
import ./slip { Slip }

pub view Reruns() {
  <section id="reruns">
    <h2>"Loops that don't add up"</h2>
    if results.stamped.is_empty() {
      <p>"None. No results disagree by more than {seconds(desk.current.allowance)} a race."</p>
    }
    <ul class="ledger">
      for at, round in results.stamped key at {
        <li>
          <button class="link" on.click={choice.pick(:stamp(loops.races_in(round)))}>
            {wording.loop_names(desk.current, round)}
          </button>
          <span class="figure miss">"out by {seconds(round.lead())}"</span>
        </li>
      }
    </ul>
  </section>
}

pub view StampSlip(races: List<RaceNumber>) {
  round = results.stamp_on(races) else return
  allowed = seconds(loops.allowed(round, desk.current.allowance))

  <Slip title="Stamped for a rerun">
    <p class="headline miss">"This loop is out by {seconds(round.lead())}"</p>
    <ChainSum chain={round}/>
    <p>"It ends where it began, so it should add up to zero, give or take {allowed}."</p>
    if results.ranked.suspect(desk.current.races, round) is some(number) {
      <p><strong>"Race {number} fits the other results worst."</strong></p>
      <div class="buttons">
        <button class="small" on.click={forms.rerun(number)}>"Rerun race {number}"</button>
        <button class="small" on.click={choice.set_aside(number, true)}>
          "Set race {number} aside"
        </button>
      </div>
    } else {
      <p>"The other results don't single out one of these races."</p>
      <div class="buttons">
        for number in races {
          <button class="small" on.click={forms.rerun(number)}>"Rerun race {number}"</button>
        }
      </div>
    }
  </Slip>
}
