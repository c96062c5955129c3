// A chain's races, written out as a sum.
import ../rules/chains { Chain, Step }
import ../rules/stopwatch { signed }
import ../state/choice
import ../state/desk

pub view ChainSum(chain: Chain) {
  <ul class="ledger">
    for step in chain.steps key step.race {
      <li>
        <span>
          <button
            class="link"
            aria-label="Race {step.race}"
            on.click={choice.pick(:race(step.race))}
          >
            "No. {step.race}"
          </button>
          " {desk.current.name(step.from)} {verb(step)} {desk.current.name(step.to)}"
        </span>
        <span class="figure">{signed(step.lead)}</span>
      </li>
    }
    <li class="total">
      <span>"Adds up to"</span><span class="figure">{signed(chain.lead())}</span>
    </li>
  </ul>
}

fn verb(step: Step) -> Literal {
  if step.lead > 0 { "beat" } else if step.lead < 0 { "lost to" } else { "tied with" }
}
