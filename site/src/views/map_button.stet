// A drawing on the map that can be clicked, or pressed from the keyboard.
import ../drawing/geometry { Point }

pub view MapButton(at: Point, label: Str, on.press, children: view(), ...g) {
  <g
    class="map-button"
    transform="translate({at.x} {at.y})"
    role="button"
    tabindex="0"
    aria-label={label}
    on.pointerdown={event.stop_propagation()}
    on.click={on.press()}
    on.keydown.enter.prevent={on.press()}
    on.keydown.space.prevent={on.press()}
    ...
  >
    children()
  </g>
}
