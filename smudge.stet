// Makes dirty copies of clean records, with an exact answer sheet of what was damaged.

pub module

import ./core/confusions
import ./core/dice
import ./core/edits

pub type Record = edits.Record
pub type Edit = edits.Edit
pub type Mistake = edits.Mistake
pub type Mismatch = edits.Mismatch
pub type Confusions = confusions.Confusions
pub type Dice = dice.Dice
pub type OutOfNumbers = dice.OutOfNumbers

// Returns a dirty record as it was before its mistakes. Fails if they don't lead to this record, as
// happens when they belong to another one.
pub fn undo(record: Record, mistakes: [Mistake]) -> Record fails Mismatch {
  edits.undo(record, mistakes)
}
