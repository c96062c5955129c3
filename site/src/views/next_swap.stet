// The swap to race next, and why.
import ../rules/crew { Contest }
import ../rules/race { RowerId }
import ../rules/stopwatch { seconds }
import ../state/desk
import ../state/forms
import ../state/results

pub view NextSwap() {
  <section id="next-swap">
    <h2>"Race next"</h2>
    match results.advice {
      :room_for_all => <p>
        "There's nothing to settle until more rowers are up for selection than the boat has places."
      </p>
      :link(one, other) => {
        <Pairing one={one} other={other}/>
        <p>
          "No chain of races links these two, so they can't be ranked, and the last place stays open."
        </p>
      }
      :settle(last_place, swap) => {
        <Pairing one={swap.holder} other={swap.challenger}/>
        <p>{describe_last_place(last_place)}</p>
        <p>{reason_for(swap, last_place)}</p>
      }
    }
    if results.advice.pair() is some((one, other)) {
      <div class="buttons">
        <button class="primary small" on.click={forms.record_race(one, other)}>
          "Enter this swap's times"
        </button>
      </div>
    }
  </section>
}

view Pairing(one: RowerId, other: RowerId) {
  <p class="pairing">"{desk.current.name(one)} ⇄ {desk.current.name(other)}"</p>
}

fn describe_last_place(contest: Contest) -> Text {
  (holder, challenger) = (desk.current.name(contest.holder), desk.current.name(contest.challenger))
  if contest.lead == 0 {
    return "{holder} and {challenger} are level for the last place."
  }

  margin = "{seconds(contest.lead)}, give or take {seconds(contest.doubt)}"
  "{holder} holds the last place from {challenger} by {margin}. {contest.firmness().remark}"
}

fn reason_for(swap: Contest, last_place: Contest) -> Text {
  if swap == last_place {
    return "This is the swap that's likeliest to change the crew."
  }

  (holder, challenger) = (desk.current.name(swap.holder), desk.current.name(swap.challenger))
  "The {seconds(swap.lead)} between {holder} and {challenger} rests on less evidence, so their swap is likelier to change the crew."
}
