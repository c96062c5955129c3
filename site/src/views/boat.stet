// The crew as the results stand.
import ../rules/pools { Pool }
import ../rules/race { RowerId }
import ../rules/sheet { Side }
import ../rules/wording
import ../state/desk
import ../state/results

pub view Boat() {
  <section id="boat">
    <h2>"The boat, as things stand"</h2>
    <Shell places={desk.current.places}/>
    <div class.sides={desk.current.boat == :sweep}>
      for at, pool in results.each_pool key at { <CrewList pool={pool}/> }
    </div>
    if not results.undecided.is_empty() {
      <p id="undecided">
        <strong>"Undecided: "</strong>
        {results.undecided.map(rower => Text(desk.current.name(rower))).join(", ")}
      </p>
    }
  </section>
}

view CrewList(pool: Pool) {
  // The order is by name, since two rowers can both be sure of a place without being linked.
  names = wording.names_in_order(desk.current, seated_in(pool))

  <div>
    if pool.side is some(side) { <h3>{side.label}</h3> }
    <ul>
      for at, name in names key at { <li>{name}</li> }
      for _place in names.size..pool.places { <li class="open">"Open place"</li> }
    </ul>
    if pool.side is some(side) and pool.shortfall() > 0 {
      <p class="short">
        "{side.label} is {["one", "two", "three", "four"][pool.shortfall() - 1]} short."
      </p>
    }
  </div>
}

fn seated_in(pool: Pool) -> List<RowerId> { results.seated.filter(rower => pool.rowers.has(rower)) }

// The boat from above, with its bow to the right. So stroke side is at the top.
view Shell(places: Int) {
  filled = results.seated.size

  <svg viewBox="-170 -38 340 76" role="img" aria-label="{filled} of {places} places filled">
    for seat in 0..places {
      <g class="oars" class.open={is_open(seat)} transform="translate({seat_x(seat, places)} 0)">
        for side in Side.all {
          if (pool_at(seat).side else side) == side {
            <path
              transform="scale(1 {if side == :stroke { -1 } else { 1 }}) rotate(24)"
              d="M -0.7 0 V 27 L -3.4 30 V 39 H 2.4 V 30 L 0.7 27 V 0 Z"
            />
          }
        }
      </g>
    }
    <path class="hull" d="M -166 0 C -110 -13 110 -13 164 0 C 110 13 -110 13 -166 0 Z"/>
    <circle class="hull" cx="166" r="2.5"/>
    for seat in 0..places {
      <circle class="seat" class.open={is_open(seat)} cx={seat_x(seat, places)} r="5"/>
    }
  </svg>
}

// Seats are counted from the stern, and the pools take turns at them.
fn pool_at(seat: Int) -> Pool { results.each_pool[seat % results.each_pool.size] }

fn is_open(seat: Int) -> Bool {
  seat / results.each_pool.size >= seated_in(pool_at(seat)).size
}

fn seat_x(seat: Int, places: Int) -> Int {
  pitch = min(46, 232 / places)
  (2 * seat + 1 - places) * pitch / 2
}
