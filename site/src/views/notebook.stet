// Every race, with its four times.
import fields
import locale
import time { Date }
import extra/data_table { Query, column }
import ../rules/race { Piece, Race, RaceNumber }
import ../rules/stopwatch { clock, seconds }
import ../state/choice
import ../state/desk
import ../state/results

data Row {
  number: RaceNumber,
  day: Date?,
  rowers: Text,
  before: Text,
  after: Text,
  winner: Text,
  margin: Int,
  status: Text,
  note: Text,
}

pub Row is fields.Fields

const columns = [
  column("number", "Race"),
  column("day", "Date"),
  column("rowers", "Started in A / B", sortable: false, cell_class: "rowers"),
  column("before", "First piece", sortable: false, cell_class: "figure piece"),
  column("after", "Second piece", sortable: false, cell_class: "figure piece"),
  column("winner", "Winner", cell_class: "typed"),
  column("margin", "Margin", numeric: true, cell_class: "figure"),
  column("status", "Remarks", cell_class: "notes", also_shows: ["note"]),
]

pub view Notebook() {
  var query = Query { page_size: 100 }
  live rows = desk.current.races.map(row_for)
  live table =
    data_table.table(@rows, row => "{row.number}", columns, @query, on.query: @query = value)

  is_partial = @query.is_filtered() or @table.page_count > 1

  <section id="notebook">
    <header><h2>"Notebook"</h2><data_table.Search table={@table} label="Search the races"/></header>
    <div class.screen-only={is_partial}>
      <Races table={@table}/>
      if @table.page_count > 1 { <data_table.Footer table={@table}/> }
    </div>
    if is_partial { <AllRacesOnPaper rows={@rows} sort={@query.sort}/> }
  </section>
}

// A printout has no search field or next page.
view AllRacesOnPaper(rows: List<Row>, sort: Text) {
  live table =
    data_table.table(rows, row => "{row.number}", columns, default_sort: sort, is_paged: false)

  <div class="paper-only"><Races table={@table}/></div>
}

view Races(table: data_table.table<Row>) {
  <data_table.Table
    table={table}
    label="Races"
    empty="No races have been recorded yet."
    class="ruled"
  >
    view cell(row, field) {
      match field {
        "number" => <button
          class="link"
          aria-label="Open race {row.number}"
          on.click={open(row.number)}
        >
          "No. {row.number}"
        </button>
        "day" => if row.day is some(day) {
          <time>{locale.date(day, style: :month_and_day)}</time>
        }
        "margin" => "{seconds(row.margin)}"
        "status" => <span class="remarks">
          <strong class="danger">{row.status}</strong>" {row.note}"
        </span>
        else => "{table.cell_text(row, field)}"
      }
    }
  </data_table.Table>
}

fn open(number: RaceNumber) {
  choice.pick(:race(number))
  Window.scroll_into_view("slip")
  Window.focus("slip")
}

fn row_for(number: RaceNumber, race: Race) -> Row {
  outcome = race.outcome()
  Row {
    number,
    day: race.day,
    rowers: "{desk.current.name(race.first)} / {desk.current.name(race.second)}",
    before: both_times(race.before),
    after: both_times(race.after),
    winner: if outcome.margin == 0 { "Level" } else { desk.current.name(outcome.winner) },
    margin: outcome.margin,
    status: if race.is_set_aside {
      "Set aside."
    } else if results.suspects.has(number) {
      "In doubt."
    } else {
      ""
    },
    note: race.note,
  }
}

fn both_times(piece: Piece) -> Text { "{clock(piece.boat_a)} / {clock(piece.boat_b)}" }
