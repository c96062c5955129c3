// The order of merit. Each linked group has a table of its own.
import fields
import extra/data_table { Query, column }
import ../rules/chains
import ../rules/race { RowerId }
import ../rules/ranking { Group }
import ../rules/standing { group_letter }
import ../rules/stopwatch { seconds }
import ../state/desk
import ../state/results

data Row { id: RowerId, rank: Text, name: Text, gap: Int, record: Text, standing: Text }
pub Row is fields.Fields

const columns = [
  column("rank", "Rank", sortable: false),
  column("name", "Rower", sortable: false, cell_class: "typed"),
  column("gap", "Behind by", sortable: false),
  column("record", "Won–lost", sortable: false),
  column("standing", "Standing", sortable: false),
]

pub view OrderOfMerit() {
  groups = results.ranked.groups
  linked = groups.count(group => group.members.size > 1)
  alone = groups[linked..].map(group => Text(desk.current.name(group.members.key_at(0))))

  <section id="merit">
    <h2>"Order of merit"</h2>
    if linked == 0 { <p>"Rowers are ranked here once a race links them."</p> }
    for at, group in groups[..linked] key at {
      if groups.size > 1 {
        <p>
          <strong>"Group {group_letter(at)}"</strong>
          if at > 0 { " has no chain to anyone above, so it's ranked by itself." }
        </p>
      }
      <GroupTable label="Group {group_letter(at)}" rows={rows_for(group)}/>
    }
    if not alone.is_empty() {
      <p id="unranked">
        <strong>"Linked to nobody, so not ranked: "</strong>{alone.sorted().join(", ")}
      </p>
    }
  </section>
}

view GroupTable(label: Str, rows: List<Row>) {
  live table = data_table.table(rows, row => "{row.id}", columns, Query { page_size: rows.size })

  // A lane spans at least five seconds, so that a close finish looks close.
  live widest_gap = max(rows.last()?.gap else 0, 500)

  <data_table.Table table={@table} label={label} cards={false} class="ruled">
    view cell(row, field) {
      if field == "gap" {
        <span class="gap">
          <span class="figure">{seconds(row.gap)}</span>
          <span class="lane wide-only">
            <span
              class="scull"
              class.seated={results.seated.has(row.id)}
              style.right="{row.gap * 100 / @widest_gap}%"
            ></span>
          </span>
        </span>
      } else {
        {@table.cell_text(row, field)}
      }
    }
  </data_table.Table>
}

fn rows_for(group: Group) -> List<Row> {
  steps = chains.steps_of(desk.current.races)
  results.ranked.fastest_first(group).map(id => {
    won = steps.count(step => step.from == id and step.lead > 0)
    lost = steps.count(step => step.from == id and step.lead < 0)
    Row {
      id,
      rank: results.standings[id].rank,
      name: desk.current.name(id),
      gap: results.ranked.gap(id),
      record: "{won}–{lost}",
      standing: results.standings[id].label(),
    }
  })
}
