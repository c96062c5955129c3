// The candidates who are out, and how close each came.
import ../rules/pools { Pool }
import ../rules/reserves { Reserve }
import ../rules/standing { group_letter }
import ../rules/stopwatch { seconds }
import ../state/desk
import ../state/results

pub view Reserves() {
  <section id="reserves">
    <h2>"Reserves"</h2>
    for at, pool in results.each_pool key at { <PoolReserves pool={pool}/> }
  </section>
}

view PoolReserves(pool: Pool) {
  listed = reserves.of_pool(desk.current, results.ranked, pool)
  groups = Set.of(listed.map(reserve => reserve.group)).keys()
  is_split = pool.is_split(results.ranked)

  // `group_letter` says why this isn't the same as being split.
  has_letters = groups.size > 1

  if pool.side is some(side) { <h3>{side.label}</h3> }
  if listed.is_empty() { <p>"None."</p> }
  for group in groups {
    letter = if has_letters { group_letter(group) } else { "" }
    <div>
      <p class="heading">
        if has_letters { <strong>"Group {letter}"</strong> }
        <span>
          "Behind the last place" if is_split { " in her group" }
        </span>
      </p>
      <ol class="ledger">
        for reserve in listed.filter(it => it.group == group) key reserve.rower {
          <Line reserve={reserve} letter={letter}/>
        }
      </ol>
    </div>
  }
}

view Line(reserve: Reserve, letter: Str) {
  <li>
    <span class="rank">"{letter}{reserve.number}"</span>
    <span class="name">{desk.current.name(reserve.rower)}</span>
    <span class="figure">{seconds(reserve.behind)}</span>
  </li>
}
