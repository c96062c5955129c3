// Two rowers, the chains between them, and the margin that each implies.
import ../rules/chains { Chain }
import ../rules/race { RowerId }
import ../rules/stopwatch { seconds }
import ../state/choice
import ../state/desk
import ../state/forms
import ../state/results
import ./chain_sum { ChainSum }
import ./slip { Slip }

pub view PairSlip(one: RowerId, other: RowerId) {
  <Slip title="{desk.current.name(one)} or {desk.current.name(other)}?">
    if results.ranked.lead(one, other) is some(lead) {
      <p class="headline">{who_leads(one, other, lead)}</p>
      <p id="doubt">
        "On all the races together, give or take {seconds(results.ranked.doubt(one, other))}."
      </p>
      for at, chain in choice.listed_chains key at {
        is_traced = choice.traced_chain == chain
        <div class="chain">
          <button class="plain" aria-pressed={is_traced} on.click={choice.trace_chain(at)}>
            <span>{route(chain)}</span>
            <strong>{who_leads(one, other, chain.lead())}</strong>
            for number in chain.races().filter(number => results.suspects.has(number)) {
              <small>"Rests on race {number}, which is in doubt"</small>
            }
          </button>
          if is_traced { <ChainSum chain={chain}/> }
        </div>
      }
      if choice.has_more_chains {
        <p class="muted">"These are the {choice.most_chains} shortest chains. There are others."</p>
        <div class="buttons">
          <button class="small" on.click={choice.list_more_chains()}>"Show more chains"</button>
        </div>
      }
    } else {
      <p class="headline">"They can't be ranked"</p>
      <p>"No chain of races links them. One swap would, if it's between their two groups."</p>
    }
    <div class="buttons">
      <button class="small" on.click={forms.record_race(one, other)}>
        "Record a race between them"
      </button>
    </div>
  </Slip>
}

fn who_leads(one: RowerId, other: RowerId, lead: Int) -> Text {
  if lead == 0 { return "Level" }
  "{desk.current.name(if lead > 0 { one } else { other })} by {seconds(lead)}"
}

fn route(chain: Chain) -> Text {
  if chain.steps is [only] { return "Head to head, in race {only.race}" }
  "Through {chain.steps[1..].map(step => Text(desk.current.name(step.from))).join(", ")}"
}
