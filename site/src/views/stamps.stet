// What the page itself adds to the map: stamps on loops that fail, and the swap to race next.
import ../drawing/geometry { Point }
import ../drawing/layout { Line, proposal_height, proposal_width }
import ../rules/chains { Chain }
import ../rules/loops
import ../rules/race { RowerId }
import ../rules/stopwatch { seconds }
import ../rules/wording
import ../state/choice
import ../state/desk
import ../state/forms
import ./map_button { MapButton }

pub view Stamp(position: Int, round: Chain, at: Point) {
  races = loops.races_in(round)

  // No two stamps are put down at quite the same angle.
  tilt = races.sum() * 7 % 23 - 14

  <MapButton
    at={at}
    label="Rerun: {wording.loop_names(desk.current, round)}"
    id="stamp-{position}"
    on.press={choice.toggle(:stamp(races))}
  >
    <g class="stamp" class.faded={choice.current is :pair(_, _)} transform="rotate({tilt})">
      <rect x="-56" y="-26" width="112" height="52" rx="6" stroke-width="3"/>
      <rect x="-51.5" y="-21.5" width="103" height="43" rx="3"/>
      <text class="word" x="1" y="1">"RERUN"</text>
      <text class="miss" y="15">"out by {seconds(round.lead())}"</text>
    </g>
  </MapButton>
}

pub view Proposal(position: Int, line: Line, one: RowerId, other: RowerId) {
  <path class="proposed" d={line.curve.path()}/>
  <MapButton
    at={line.label}
    label="Race next: {desk.current.name(one)} and {desk.current.name(other)}"
    id="race-next-{position}"
    on.press={forms.record_race(one, other)}
  >
    <g class="proposal">
      <rect
        x={-proposal_width / 2.0}
        y={-proposal_height / 2.0}
        width={proposal_width}
        height={proposal_height}
        rx="13"
      />
      <text y="4.5">"RACE NEXT"</text>
    </g>
  </MapButton>
}
