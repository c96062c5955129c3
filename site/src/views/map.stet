// The diagram of who beat whom.
import page
import viewport
import extra/zoomable { Zoom, Zoomable }
import ../drawing/extent
import ../drawing/layout { Layout }
import ../drawing/panning
import ../state/choice
import ../state/desk
import ../state/gesture
import ../state/results
import ./arrow { ArrowLabel, ArrowLine }
import ./handles { EndHandles, LooseArrow, NewArrowHandle }
import ./name_box { NameBox }
import ./stamps { Proposal, Stamp }

live placed = Layout(
  results.map_area,
  gesture.spots,
  desk.current.races,
  proposed: results.swaps,
  stamped: results.stamped,
)

// A map that has grown has to be zoomed this much further for its lettering to be as large.
live growth = results.map_area.width / F64(extent.smallest.width)

// The whole map is too small to read on a phone. This fills the taller frame that map.css gives it
// there, and draws even a long name 9 pixels high in a window of 390.
live reading_scale = if viewport.width <= 640 { 1.92 * @growth } else { 1.0 }

pub view RaceMap() {
  var zoom = Zoom.new(scale: @reading_scale)

  // A phone may be turned, or a window narrowed, after the page has loaded.
  task fit_to_window {
    restart on @reading_scale

    @zoom = Zoom.new(scale: @reading_scale)
  }

  action show_focus() {
    restart if running

    await next_draw()
    (some(part), some(map), some(frame)) =
      (page.rect("#map :focus"), page.rect("#map"), page.rect("#frame")) else return
    panned = panning.showing(@zoom, part, map, frame)
    if panned != @zoom {
      @zoom = panned

      // The browser may have scrolled the page to where the part was before.
      await next_draw()
      Window.scroll_into_view("frame")
    }

    for (id, _) in Window.find("#map :focus", "id") { Window.scroll_into_view(id) }
  }

  // The frame takes over a press on bare paper, to pan with, so only it hears every release.
  <Zoomable
    label="Map of the swaps"
    most={4.0 * @growth}
    id="frame"
    class="frame"
    style.--across={results.map_size.width}
    style.--down={results.map_size.height}
    fills={true}
    zoom={edit @zoom}
    on.pointerup={gesture.release(event)}
    on.pointercancel={gesture.cancel()}
  >
    <svg
      id="map"
      viewBox="0 0 {results.map_size.width} {results.map_size.height}"
      role="group"
      aria-label="Who beat whom"
      on.pointerdown={gesture.press(:paper, event)}
      on.pointermove={gesture.move(event)}
      on.touchmove={if gesture.is_holding { event.prevent_default() }}
      // A press gives the focus too, but the map mustn't slide away under the pointer.
      on.focusin={if page.exists("#map :focus-visible") { show_focus() }}
      on.keydown={if event.key.starts_with("Arrow") { show_focus() }}
    >
      for arrow in @placed.arrows { <ArrowLine arrow={arrow}/> }
      for at, (one, other) in results.swaps key at {
        <Proposal position={at} line={@placed.proposals[at]} one={one} other={other}/>
      }
      for at, round in results.stamped key at {
        <Stamp position={at} round={round} at={@placed.stamps[at]}/>
      }
      for arrow in @placed.arrows { <ArrowLabel arrow={arrow}/> }
      if desk.current.rowers.is_empty() {
        <text class="blank" x="50%" y="50%">"A clean sheet. Begin with “Add rower”."</text>
      }
      <LooseArrow/>
      for id, rower in desk.current.rowers key id {
        <NameBox id={id} name={rower.name} spot={gesture.spots[id]}/>
        <NewArrowHandle id={id} spot={gesture.spots[id]}/>
      }
      for arrow in @placed.arrows {
        if choice.current == :race(arrow.number) { <EndHandles arrow={arrow}/> }
      }
    </svg>
  </Zoomable>
}
