// A race on the map. Lines and labels are drawn apart, so that no line crosses out a label.
import ../drawing/layout { Arrow, label_height, label_width }
import ../rules/stopwatch { seconds }
import ../rules/wording
import ../state/choice
import ../state/desk
import ../state/gesture
import ./map_button { MapButton }

pub view ArrowLine(arrow: Arrow) {
  curve = arrow.line.curve

  <g
    id="arrow-{arrow.number}"
    class="arrow"
    role="presentation"
    class.aside={arrow.is_set_aside}
    class.faded={choice.is_faded(arrow.number)}
    class.marked={choice.marked_races.has(arrow.number)}
    class.held={gesture.grip is some(:arrow_end(held, _, _)) and held == arrow.number}
    on.pointerdown={event.stop_propagation()}
    on.click={choice.toggle(:race(arrow.number))}
  >
    <path class="marker" d={curve.path()}/>
    <path class="shaft" d={curve.path()}/>
    if arrow.outcome.margin > 0 {
      <path
        class="head"
        d="M 2 0 L -15 -7 L -11 0 L -15 7 Z"
        transform="translate({curve.end.x} {curve.end.y}) rotate({curve.heading()})"
      />
    }
  </g>
}

pub view ArrowLabel(arrow: Arrow) {
  margin = arrow.outcome.margin
  remark = if arrow.is_set_aside { ", set aside" } else { "" }

  <MapButton
    at={arrow.line.label}
    label="Race {arrow.number}: {wording.result(desk.current, arrow.outcome)}{remark}"
    id="race-{arrow.number}"
    class="label"
    class.aside={arrow.is_set_aside}
    class.faded={choice.is_faded(arrow.number)}
    class.marked={choice.marked_races.has(arrow.number)}
    on.press={choice.toggle(:race(arrow.number))}
  >
    <rect
      x={-label_width / 2.0}
      y={-label_height / 2.0}
      width={label_width}
      height={label_height}
      rx="4"
    />
    <text class="caption" y="-5">
      if arrow.is_set_aside { "SET ASIDE" } else { "RACE {arrow.number}" }
    </text>
    <text class="margin" y="13">
      if margin == 0 { "level" } else { {seconds(margin)} }
    </text>
  </MapButton>
}
