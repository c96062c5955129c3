// A rower on the map.
import ../drawing/layout { box_height, box_width }
import ../drawing/geometry { point_at }
import ../drawing/placing { nearest_spot }
import ../rules/race { RowerId }
import ../rules/sheet { Spot }
import ../rules/wording
import ../state/choice
import ../state/desk
import ../state/gesture
import ../state/results

const left = -box_width / 2.0
const top = -box_height / 2.0
const rank_width = 34.0
const name_width = box_width - rank_width - 18.0

// A name that's longer than this is squeezed to fit.
const roomy_letters = 13
const key_step = 20.0

pub view NameBox(id: RowerId, name: Str, spot: Spot) {
  standing = results.standings.get(id) else return
  side = wording.side(desk.current, id)

  <g
    id="rower-{id}"
    class="box"
    class.seated={standing.verdict == :seated}
    class.undecided={standing.verdict == :undecided}
    class.spare={standing.verdict is none}
    class.held={gesture.grip == :box(id)}
    class.target={gesture.target == id}
    transform="translate({spot.x} {spot.y})"
    role="button"
    tabindex="0"
    aria-pressed={choice.rowers.has(id)}
    aria-label="{name}{side.map(it => ", {it}") else ""}: {standing.label()}"
    on.pointerdown={gesture.press(:box(id), event)}
    on.pointermove={}
    on.click={if gesture.take_click() { choice.toggle_rower(id) }}
    on.keydown={press_key(id, event)}
  >
    <rect class="outline" x={left} y={top} width={box_width} height={box_height}/>
    <rect class="rank-cell" x={left} y={top} width={rank_width} height={box_height}/>
    <text class="rank" x={left + rank_width / 2.0} y="5">{standing.rank}</text>
    <text
      class="name"
      class.long={name.char_count() > roomy_letters}
      x={rank_width / 2.0 - 2.0}
      y={if side is none { 5 } else { -2 }}
      textLength={if name.char_count() > roomy_letters { name_width } else { none }}
      lengthAdjust="spacingAndGlyphs"
    >
      {name}
    </text>
    if side is some(words) {
      <text class="side" x={rank_width / 2.0 - 2.0} y="15">{words}</text>
    }
  </g>
}

fn press_key(id: RowerId, event: KeyEvent) {
  match event.key {
    "Enter" | " " => choice.toggle_rower(id)
    "ArrowLeft" => nudge(id, -key_step, 0.0)
    "ArrowRight" => nudge(id, key_step, 0.0)
    "ArrowUp" => nudge(id, 0.0, -key_step)
    "ArrowDown" => nudge(id, 0.0, key_step)
    else => return
  }

  event.prevent_default()
}

fn nudge(id: RowerId, right: F64, down: F64) {
  spot = nearest_spot(point_at(desk.current.spots[id]).moved(right, down), results.map_area)
  desk.change(it => it.move_box(id, spot))
}
