// The handles by which arrows are drawn and reconnected. With a keyboard, the race's form does both
// jobs.
import ../drawing/geometry { Point, point_at }
import ../drawing/layout { Arrow, box_height, box_width }
import ../rules/race { RowerId }
import ../rules/sheet { Spot }
import ../state/forms
import ../state/gesture { Grip }

// It's on the corner of a rower's box. An empty `on.pointermove` makes the pointer stay with an
// element that it has pressed.
pub view NewArrowHandle(id: RowerId, spot: Spot) {
  // Any further out, it could hide an arrowhead.
  corner = point_at(spot).moved(box_width / 2.0 - 5.0, box_height / 2.0 - 5.0)

  <g
    id="handle-{id}"
    class="handle new"
    role="presentation"
    transform="translate({corner.x} {corner.y})"
    on.pointerdown={gesture.press(:new_arrow(id), event)}
    on.pointermove={}
    on.click={if gesture.take_click() { forms.record_race(id, none) }}
  >
    <circle class="reach" r="16"/>
    <circle class="knob" r="9"/>
    <path d="M -4.5 0 H 4.5 M 0 -4.5 V 4.5"/>
  </g>
}

pub view EndHandles(arrow: Arrow) {
  (winner, loser) = (arrow.outcome.winner, arrow.outcome.loser)

  <EndHandle id="tail" at={arrow.line.curve.start} grip={:arrow_end(arrow.number, winner, loser)}/>
  <EndHandle id="tip" at={arrow.line.curve.end} grip={:arrow_end(arrow.number, loser, winner)}/>
}

view EndHandle(id: Literal, at: Point, grip: Grip) {
  <g
    id={id}
    class="handle"
    role="presentation"
    transform="translate({at.x} {at.y})"
    on.pointerdown={gesture.press(grip, event)}
    on.pointermove={}
  >
    <circle class="reach" r="18"/>
    <circle class="knob ring" r="15"/>
  </g>
}

pub view LooseArrow() {
  (start, end) = gesture.loose_arrow else return

  <line id="loose-arrow" x1={start.x} y1={start.y} x2={end.x} y2={end.y}/>
}
