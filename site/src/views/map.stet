// The diagram of who beat whom.
import extra/zoomable { Zoomable }
import ../drawing/layout { Layout }
import ../rules/sheet { map_height, map_width }
import ../state/choice
import ../state/desk
import ../state/gesture
import ../state/results
import ./arrow { ArrowLabel, ArrowLine }
import ./handles { EndHandles, LooseArrow, NewArrowHandle }
import ./name_box { NameBox }
import ./stamps { Proposal, Stamp }

live placed = Layout(
  gesture.spots,
  desk.current.races,
  proposed: results.advice.pair(),
  stamped: results.stamped,
)

pub view RaceMap() {
  // The frame takes over a press on bare paper, to pan with, so only it hears every release.
  <Zoomable
    label="Map of the swaps"
    most={4.0}
    class="frame"
    on.pointerup={gesture.release(event)}
    on.pointercancel={gesture.cancel()}
  >
    <svg
      id="map"
      viewBox="0 0 {map_width} {map_height}"
      role="group"
      aria-label="Who beat whom"
      on.pointerdown={gesture.press(:paper, event)}
      on.pointermove={gesture.move(event)}
      on.touchmove={if gesture.is_holding { event.prevent_default() }}
    >
      for arrow in @placed.arrows { <ArrowLine arrow={arrow}/> }
      if @placed.proposal is some(line) and results.advice.pair() is some((one, other)) {
        <Proposal line={line} one={one} other={other}/>
      }
      for at, round in results.stamped key at { <Stamp round={round} at={@placed.stamps[at]}/> }
      for arrow in @placed.arrows { <ArrowLabel arrow={arrow}/> }
      <LooseArrow/>
      for id, rower in desk.current.rowers key id {
        <NameBox id={id} name={rower.name} spot={gesture.spots[id]}/>
        <NewArrowHandle id={id} spot={gesture.spots[id]}/>
      }
      for arrow in @placed.arrows {
        if choice.current == :race(arrow.number) { <EndHandles arrow={arrow}/> }
      }
    </svg>
  </Zoomable>
}
