// The form's printed instructions.
import ../rules/crew { Verdict }
import ../rules/standing { Standing }
import ../state/choice
import ../state/desk

// What the colors of the boxes mean.
pub view MapKey() {
  <ul id="key" aria-label="Key to the boxes">
    for verdict in Verdict.all { <li class="{verdict.name}">{verdict.label}</li> }
    <li class="spare">{Standing {}.label()}</li>
  </ul>
}

// The line under the map, which says what can be done with it just now.
pub view MapHint() {
  <p id="hint">
    if desk.current.rowers.size < 2 {
      "Add at least two rowers, and then draw an arrow for each swap that they've raced."
    } else if choice.current is :race(_) {
      <strong>"To reconnect this arrow,"</strong>
      " drag the ring at either end onto another rower, who takes over that seat and its times."
    } else {
      <strong>"An arrow points from the winner to the loser."</strong>
      " Choose two names to compare them, or an arrow to see its times."
      " Drag a box to move it, or drag its ⊕ onto another to record a swap."
    }
  </p>
}

pub view SmallPrint() {
  <section id="small-print">
    <h2>"Notes on this form"</h2>
    <ol>
      <li>
        <strong>"A margin"</strong>
        " is the swing at the swap. If a boat wins by three seconds with one rower and by one"
        " with the other, the first wins by two. Race every swap over the same course."
      </li>
      <li>
        <strong>"The order of merit"</strong>
        " is the best fit to every race that counts, by least squares."
      </li>
      <li>
        <strong>"A place"</strong>
        " goes only to a rower who'd keep it after losing every tie, and losing to everyone"
        " whom no chain reaches."
      </li>
      if desk.current.boat == :sweep {
        <li>
          <strong>"Each side"</strong>
          " has half the places, and its own ranks and next swap. A race counts whatever its"
          " rowers' sides."
        </li>
        <li>
          <strong>"A candidate with no side"</strong>
          " gets no place, and might join either. So a rower has a place only if she'd keep it with"
          " all such candidates on her side."
        </li>
      } else {
        <li>
          <strong>"A sculler"</strong>
          " may take any seat. If each rower has one oar, change the boat to Sweep."
        </li>
      }
      <li>
        <strong>"A loop"</strong>
        " fails if it misses by more than its races may be off by. It may go unstamped if races"
        " that are stamped already could account for that."
      </li>
      <li>
        <strong>"The sheet"</strong>
        " is kept only in this browser. To begin your own, or to keep a copy, use the Sheet menu."
      </li>
    </ol>
  </section>
}
