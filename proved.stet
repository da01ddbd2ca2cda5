// This file is only here for its proofs, which join two calls as a user makes them.

import ./smudge { Dice, Plan, Record, corrupt, undo }

// Undoing a dirty record's mistakes never fails, and gives its original, with the fields in order.
pub fn undo_restores_originals(clean: [Record], plan: Plan, edit dice: Dice) -> Bool {
  claim result

  dirty = corrupt(clean, plan, edit dice) catch _ { return true }
  for at, answer in dirty.answers {
    restored = undo(dirty.records[at], answer.mistakes) catch _ { return false }
    if restored.entry_list() != clean[answer.source].entry_list() { return false }
  }

  true
}

// The same records, plan and dice give the same result, and leave the dice in the same state.
pub fn is_repeatable(clean: [Record], plan: Plan, dice: Dice) -> ProofOnly<Bool> {
  claim result

  var first_dice = dice, second_dice = dice
  first = corrupt(clean, plan, edit first_dice) catch _ { return proof_only(true) }
  second = corrupt(clean, plan, edit second_dice) catch _ { return proof_only(false) }
  proof_only(identical(first, second) and identical(first_dice, second_dice))
}
