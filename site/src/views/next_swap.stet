// The swap to race next, and why.
import ../rules/crew { Advice, Contest }
import ../rules/race { RowerId }
import ../rules/sheet { Side }
import ../rules/stopwatch { seconds }
import ../state/desk
import ../state/forms
import ../state/results

pub view NextSwap() {
  <section id="next-swap">
    <h2>"Race next"</h2>
    if not results.without_side.is_empty() { <AskForSides/> }
    for at, suggestion in results.suggestions key at {
      <Swap side={suggestion.side} advice={suggestion.advice}/>
    }
  </section>
}

view AskForSides() {
  <p>"Which side does each of these row on? No swap is suggested until every candidate has one."</p>
  <ul class="ledger">
    for id in results.without_side {
      name = desk.current.name(id)
      <li>
        <span>{name}</span>
        <button class="link" aria-label="Set side for {name}" on.click={forms.show(:rower(id))}>
          "Set side"
        </button>
      </li>
    }
  </ul>
}

view Swap(side: Side?, advice: Advice) {
  if side is some(known) { <h3>{known.label}</h3> }
  match advice {
    :room_for_all => <p>
      "There's nothing to settle until more rowers are up for selection than "
      if side is none { "the boat has places." } else { "this side has places." }
    </p>
    :link(one, other) => {
      <Pairing one={one} other={other}/>
      <p>
        "No chain of races links these two, so they can't be ranked, and the last place stays open."
      </p>
    }
    :settle(last_place, swap) => {
      <Pairing one={swap.holder} other={swap.challenger}/>
      <p>{describe_last_place(last_place)}</p>
      <p>{reason_for(swap, last_place)}</p>
    }
  }
  if advice.pair() is some((one, other)) {
    <div class="buttons">
      <button
        class="primary small"
        aria-label={side.map(known => "Enter this swap's times, {known.name} side")}
        on.click={forms.record_race(one, other)}
      >
        "Enter this swap's times"
      </button>
    </div>
  }
}

view Pairing(one: RowerId, other: RowerId) {
  <p class="pairing">"{desk.current.name(one)} ⇄ {desk.current.name(other)}"</p>
}

fn describe_last_place(contest: Contest) -> Text {
  (holder, challenger) = (desk.current.name(contest.holder), desk.current.name(contest.challenger))
  if contest.lead == 0 {
    return "{holder} and {challenger} are level for the last place."
  }

  margin = "{seconds(contest.lead)}, give or take {seconds(contest.doubt)}"
  "{holder} holds the last place from {challenger} by {margin}. {contest.firmness().remark}"
}

fn reason_for(swap: Contest, last_place: Contest) -> Text {
  if swap == last_place {
    return "This is the swap that's likeliest to change the crew."
  }

  (holder, challenger) = (desk.current.name(swap.holder), desk.current.name(swap.challenger))
  "The {seconds(swap.lead)} between {holder} and {challenger} rests on less evidence, so their swap is likelier to change the crew."
}
