// Phrases that several parts of the page use.
import extra/text_order { sort_key }
import ./chains { Chain }
import ./race { Outcome, RowerId }
import ./sheet { Sheet }
import ./stopwatch { seconds }

pub fn result(sheet: Sheet, outcome: Outcome) -> Text {
  (winner, loser) = (sheet.name(outcome.winner), sheet.name(outcome.loser))
  if outcome.margin == 0 { return "{winner} and {loser} were level" }
  "{winner} beat {loser} by {seconds(outcome.margin)}"
}

pub fn names_in_order(sheet: Sheet, rowers: [RowerId]) -> List<Text> {
  rowers.map(rower => Text(sheet.name(rower))).sorted_by(name => sort_key(name))
}

pub fn loop_names(sheet: Sheet, round: Chain) -> Text {
  round.steps.map(step => Text(sheet.name(step.from))).join(", ")
}

// A sculling sheet shows no sides.
pub fn side(sheet: Sheet, rower: RowerId) -> Text? {
  if sheet.boat == :sculling { return none }
  if sheet.side_of(rower) is some(known) { Text(known.label) } else { Text("No side") }
}
