// This file is only here for its proof, which joins the two calls as a user makes them.

import ./smudge { Dice, Plan, Record, corrupt, undo }

// Undoing a dirty record's mistakes never fails, and gives its original, with the fields in order.
pub fn undo_restores_originals(clean: [Record], plan: Plan, edit dice: Dice) -> Bool {
  claim result

  dirty = corrupt(clean, plan, edit dice) catch _ { return true }
  for at, answer in dirty.answers {
    restored = undo(dirty.records[at], answer.mistakes) catch _ { return false }
    if restored.entry_list() != clean[answer.source].entry_list() { return false }
  }

  true
}
