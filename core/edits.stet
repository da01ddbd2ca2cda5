// Records, the mistakes that are made in them, and how to undo those.

import json { Json }

// A record's values, by field name. Records needn't all have the same fields.
pub type Record = Map<Text, Text>

// One field's whole value, just before and just after a mistake.
pub data Edit is Json { field: Text, before: Text, after: Text }

// One use of the rule with this name. A swap of two fields has two edits, and the rest have one.
pub data Mistake is Json { rule: Text, edits: List<Edit> }

// The record doesn't hold what an edit says that it left in this field.
pub data Mismatch { field: Text }

pub Mismatch is Shown {
  fn text(self) -> Text {
    "the field \"{@field}\" doesn't hold the value that its edit left"
  }
}

// Returns the record as it was before these mistakes, which are in the order that they were made.
// Fails if a field doesn't hold what its edit left.
pub fn undo(record: Record, mistakes: [Mistake]) -> Record fails Mismatch {
  claim fails == (undone(SpecMap.of(record), mistakes) is none)
  claim if succeeds {
    identical(some(SpecMap.of(result)), undone(SpecMap.of(record), mistakes))
  }

  var restored = record
  for mistake in reverse mistakes { revert(edit restored, mistake.edits) }

  restored
}

fn revert(edit record: Record, edits: [Edit]) fails Mismatch {
  claim fails == (reverted(SpecMap.of(old record), edits) is none)
  claim if succeeds {
    identical(some(SpecMap.of(record)), reverted(SpecMap.of(old record), edits))
  }

  for at, change in reverse edits {
    invariant identical(
      reverted(SpecMap.of(record), edits[..at]),
      reverted(SpecMap.of(old record), edits),
    )

    if record.get(change.field) != change.after { fail Mismatch { field: change.field } }
    record[change.field] = change.before
  }
}

// What it means to undo mistakes: from the last to the first, each edit's field has to hold its
// `after`, and is set to its `before`.
pub spec fn undone(record: SpecMap<Text, Text>, mistakes: [Mistake]) -> SpecMap<Text, Text>? {
  last = mistakes.last() else return record
  undone(try reverted(record, last.edits), mistakes[..mistakes.size - 1])
}

pub spec fn reverted(record: SpecMap<Text, Text>, edits: [Edit]) -> SpecMap<Text, Text>? {
  last = edits.last() else return record
  if record.get(last.field) != last.after { return none }
  reverted(record.with_entry(last.field, last.before), edits[..edits.size - 1])
}

// Whether one of these edits left this value in this field.
pub spec fn wrote(edits: [Edit], field: Str, value: Text?) -> Bool {
  any change in edits { change.field == field and value == change.after }
}

// If undoing mistakes changes a field, then one of them wrote what it holds.
pub proof fn was_written(record: SpecMap<Text, Text>, mistakes: [Mistake], field: Text) {
  claim if undone(record, mistakes) is some(original) and original.get(field) != record.get(field) {
    any mistake in mistakes { wrote(mistake.edits, field, record.get(field)) }
  }

  if mistakes.last() is some(last) and reverted(record, last.edits) is some(earlier) {
    was_written_by(record, last.edits, field)
    was_written(earlier, mistakes[..mistakes.size - 1], field)
  }
}

proof fn was_written_by(record: SpecMap<Text, Text>, edits: [Edit], field: Text) {
  claim if reverted(record, edits) is some(earlier) and earlier.get(field) != record.get(field) {
    wrote(edits, field, record.get(field))
  }

  if edits.last() is some(last) {
    was_written_by(record.with_entry(last.field, last.before), edits[..edits.size - 1], field)
  }
}
