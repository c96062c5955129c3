// A rower on the map.
import ../drawing/layout { box_height, box_width }
import ../rules/race { RowerId }
import ../rules/sheet { Spot }
import ../state/choice
import ../state/results

const left = -box_width / 2.0
const top = -box_height / 2.0
const rank_width = 34.0
const name_width = box_width - rank_width - 18.0

// A name that's longer than this is squeezed to fit.
const roomy_letters = 13

pub view NameBox(id: RowerId, name: Str, spot: Spot) {
  standing = results.standings.get(id) else return

  <g
    id="rower-{id}"
    class="box"
    class.seated={standing.verdict == :seated}
    class.undecided={standing.verdict == :undecided}
    class.spare={standing.verdict is none}
    transform="translate({spot.x} {spot.y})"
    role="button"
    tabindex="0"
    aria-pressed={choice.rowers.has(id)}
    aria-label="{name}: {standing.label()}"
    on.pointerdown={event.stop_propagation()}
    on.click={choice.toggle_rower(id)}
    on.keydown.enter={choice.toggle_rower(id)}
    on.keydown.space.prevent={choice.toggle_rower(id)}
  >
    <rect class="outline" x={left} y={top} width={box_width} height={box_height}/>
    <rect class="rank-cell" x={left} y={top} width={rank_width} height={box_height}/>
    <text class="rank" x={left + rank_width / 2.0} y="5">{standing.rank}</text>
    <text
      class="name"
      class.long={name.char_count() > roomy_letters}
      x={rank_width / 2.0 - 2.0}
      y="5"
      textLength={if name.char_count() > roomy_letters { name_width } else { none }}
      lengthAdjust="spacingAndGlyphs"
    >
      {name}
    </text>
  </g>
}
