// The changes to a sheet that can be undone.
import extra/undo
import ./race { RowerId }
import ./sheet { Sheet }

// The edition goes up whenever one sheet is replaced by another, whose numbers mean other things.
pub data Version { sheet: Sheet, edition: Int }

pub type History = undo.History<Version> where it.max_steps >= 1

pub fn no_history() -> History {
  claim never panics

  undo.History<Version>.new()
}

// Whatever was done before, undo brings back the very same sheet, and so the rower with her box and
// every race of hers. Nothing calls this. It's a function because a claim can't make edits.
pub fn undo_restores_a_removed_rower(
  take history: History,
  before: Version,
  id: RowerId,
) -> ProofOnly<Bool> {
  require before.sheet.rowers.has(id)
  claim result

  var version = before
  history.change(edit version, it => it.sheet.remove_rower(id))
  was_offered = history.can_undo() and not version.sheet.rowers.has(id)
  was_undone = history.undo(edit version)
  proof_only(was_offered and was_undone and identical(version, before))
}
