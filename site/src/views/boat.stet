// The crew as the results stand.
import ../state/desk
import ../state/results

pub view Boat() {
  places = desk.current.places

  // The order is by name, since two rowers can both be sure of a place without being linked.
  names = results.seated.map(rower => Text(desk.current.name(rower))).sorted()

  <section id="boat">
    <h2>"The boat, as things stand"</h2>
    <Shell places={places} filled={names.size}/>
    <ul>
      for at, name in names key at { <li>{name}</li> }
      for _place in names.size..places { <li class="open">"Open place"</li> }
    </ul>
  </section>
}

// A sculling boat, from above.
view Shell(places: Int, filled: Int) {
  <svg viewBox="-170 -38 340 76" role="img" aria-label="{filled} of {places} places filled">
    for seat in 0..places {
      <g class="oars" class.open={seat >= filled} transform="translate({seat_x(seat, places)} 0)">
        for side in [1, -1] {
          <path
            transform="scale(1 {side}) rotate(24)"
            d="M -0.7 0 V 27 L -3.4 30 V 39 H 2.4 V 30 L 0.7 27 V 0 Z"
          />
        }
      </g>
    }
    <path class="hull" d="M -166 0 C -110 -13 110 -13 164 0 C 110 13 -110 13 -166 0 Z"/>
    <circle class="hull" cx="166" r="2.5"/>
    for seat in 0..places {
      <circle class="seat" class.open={seat >= filled} cx={seat_x(seat, places)} r="5"/>
    }
  </svg>
}

fn seat_x(seat: Int, places: Int) -> Int {
  pitch = min(46, 232 / places)
  (2 * seat + 1 - places) * pitch / 2
}
