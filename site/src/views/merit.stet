// The order of merit. Each linked group has a table of its own, or one for each side.
import fields
import extra/data_table { Query, column }
import ../rules/chains
import ../rules/pools { Pool }
import ../rules/race { RowerId }
import ../rules/standing { group_letter }
import ../rules/stopwatch { seconds }
import ../rules/wording
import ../state/desk
import ../state/results

data Row { id: RowerId, rank: Text, name: Text, gap: Int, record: Text, standing: Text }
pub Row is fields.Fields

const columns = [
  column("rank", "Rank", sortable: false),
  column("name", "Rower", sortable: false, cell_class: "typed"),
  column("gap", "Behind by", sortable: false),
  column("record", "Won–lost", sortable: false, cell_class: "record"),
  column("standing", "Standing", sortable: false),
]

pub view OrderOfMerit() {
  sheet = desk.current
  unsided = sheet.rowers.keys().filter(id => sheet.boat == :sweep and sheet.side_of(id) is none)

  <section id="merit">
    <h2>"Order of merit"</h2>
    for at, pool in results.each_pool key at { <PoolTables pool={pool}/> }
    if not unsided.is_empty() {
      <p id="unsided"><strong>"No side, so not ranked: "</strong>{names_of(unsided)}</p>
    }
  </section>
}

view PoolTables(pool: Pool) {
  groups = pool.groups(results.ranked)
  linked = groups.count(group => group.size > 1)
  alone = groups[linked..].map(group => group[0])
  (of_side, on_side) = if pool.side is some(side) {
    (", {side.name} side", " on this side")
  } else {
    ("", "")
  }

  // `group_letter` says why the ranks in a table may have no letter, though its heading has.
  has_letters = groups.size > 1

  if pool.side is some(side) { <h3>{side.label}</h3> }
  if linked == 0 {
    <p>"Rowers{on_side} are ranked here once a race links them."</p>
  }
  for at, group in groups[..linked] key at {
    if has_letters {
      <p>
        <strong>"Group {group_letter(at)}"</strong>
        if at > 0 {
          " has no chain to anyone above{on_side}, so it's ranked by itself."
        }
      </p>
    }
    <GroupTable label="Group {group_letter(at)}{of_side}" rows={rows_for(group)}/>
  }
  if not alone.is_empty() {
    <p class="unranked">
      <strong>"Linked to nobody{on_side}, so not ranked: "</strong>{names_of(alone)}
    </p>
  }
}

fn names_of(rowers: [RowerId]) -> Text { wording.names_in_order(desk.current, rowers).join(", ") }

view GroupTable(label: Str, rows: List<Row>) {
  live table = data_table.table(rows, row => "{row.id}", columns, Query { page_size: rows.size })

  // A lane spans at least five seconds, so that a close finish looks close.
  live widest_gap = max(rows.last()?.gap else 0, 500)

  <data_table.Table table={@table} label={label} cards={false} class="ruled">
    view cell(row, field) {
      if field == "gap" {
        <span class="gap">
          <span class="lane wide-only">
            <span
              class="scull"
              class.seated={results.seated.has(row.id)}
              style.right="{row.gap * 100 / @widest_gap}%"
            ></span>
          </span>
          <span class="figure">{seconds(row.gap)}</span>
        </span>
      } else {
        {@table.cell_text(row, field)}
      }
    }
  </data_table.Table>
}

// `group` has the fastest first.
fn rows_for(group: [RowerId]) -> List<Row> {
  steps = chains.steps_of(desk.current.races)
  group.map(id => {
    won = steps.count(step => step.from == id and step.lead > 0)
    lost = steps.count(step => step.from == id and step.lead < 0)
    Row {
      id,
      rank: results.standings[id].rank,
      name: desk.current.name(id),
      gap: results.ranked.gap(id) - results.ranked.gap(group[0]),
      record: "{won}–{lost}",
      standing: results.standings[id].label(),
    }
  })
}
