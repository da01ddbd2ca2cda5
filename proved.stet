// This file is only here for its proofs, which follow calls as a user makes them.

import ./core/edits { was_written }
import ./smudge { Dice, Plan, Record, corrupt, undo }

// Undoing a dirty record's mistakes never fails, and gives its original, with the fields in order.
pub fn undo_restores_originals(clean: [Record], plan: Plan, edit dice: Dice) -> Bool {
  claim result

  dirty = corrupt(clean, plan, edit dice) catch _ { return true }
  for at, answer in dirty.answers {
    restored = undo(dirty.records[at], answer.mistakes) catch _ { return false }
    if restored.entry_list() != clean[answer.source].entry_list() { return false }
  }

  true
}

// The same records, plan and dice give the same result, and leave the dice in the same state.
pub fn is_repeatable(clean: [Record], plan: Plan, dice: Dice) -> ProofOnly<Bool> {
  claim result

  var first_dice = dice, second_dice = dice
  first = corrupt(clean, plan, edit first_dice) catch _ { return proof_only(true) }
  second = corrupt(clean, plan, edit second_dice) catch _ { return proof_only(false) }
  proof_only(identical(first, second) and identical(first_dice, second_dice))
}

// Unless a rule ignores formats, a dirty value that doesn't fit came that way in the clean record.
pub fn dirty_values_load(
  clean: [Record],
  plan: Plan,
  edit dice: Dice,
  at: Size,
  field: Text,
) -> Bool {
  claim result

  if plan.rules.any(rule => rule.ignores_formats) { return true }
  dirty = corrupt(clean, plan, edit dice) catch _ { return true }
  answer = dirty.answers.get(at) else return true
  format = plan.formats.get(field) else return true
  value = dirty.records[at].get(field) else return true
  proof was_written(SpecMap.of(dirty.records[at]), answer.mistakes, field)
  format.fits(value) or clean[answer.source].get(field) == value
}

// With a least, a duplicate that isn't listed as below it is never an exact copy of its clean
// record.
pub fn exact_copies_are_listed(clean: [Record], plan: Plan, edit dice: Dice, at: Size) -> Bool {
  claim result

  if plan.min_mistakes_per_duplicate == 0 { return true }
  dirty = corrupt(clean, plan, edit dice) catch _ { return true }
  answer = dirty.answers.get(at) else return true
  if not answer.is_duplicate or dirty.duplicates_below_min.has(at) { return true }
  field = answer.mistakes[0].edits[0].field
  dirty.records[at].get(field) != clean[answer.source].get(field)
}
