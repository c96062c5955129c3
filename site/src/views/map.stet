// The diagram of who beat whom.
import extra/zoomable { Zoomable }
import ../drawing/layout { Layout }
import ../rules/sheet { map_height, map_width }
import ../state/desk
import ./arrow { ArrowLabel, ArrowLine }
import ./name_box { NameBox }

live placed = Layout(desk.current.spots, desk.current.races)

pub view RaceMap() {
  <Zoomable label="Map of the swaps" most={4.0} class="frame">
    <svg id="map" viewBox="0 0 {map_width} {map_height}" role="group" aria-label="Who beat whom">
      for arrow in @placed.arrows { <ArrowLine arrow={arrow}/> }
      for arrow in @placed.arrows { <ArrowLabel arrow={arrow}/> }
      for id, rower in desk.current.rowers key id {
        <NameBox id={id} name={rower.name} spot={desk.current.spots[id]}/>
      }
    </svg>
  </Zoomable>
}
