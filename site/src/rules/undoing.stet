// The changes to a sheet that can be undone.
import extra/undo
import ./race { RowerId }
import ./sheet { Sheet }

pub type History = undo.History<Sheet> where it.max_steps >= 1

pub fn no_history() -> History {
  claim never panics

  undo.History<Sheet>.new()
}

// Whatever was done before, undo brings back the very same sheet, and so the rower with her box and
// every race of hers. Nothing calls this. It's a function because a claim can't make edits.
pub fn undo_restores_a_removed_rower(
  take history: History,
  before: Sheet,
  id: RowerId,
) -> ProofOnly<Bool> {
  require before.rowers.has(id)
  claim result

  var sheet = before
  history.change(edit sheet, it => it.remove_rower(id))
  was_offered = history.can_undo() and not sheet.rowers.has(id)
  was_undone = history.undo(edit sheet)
  proof_only(was_offered and was_undone and identical(sheet, before))
}
