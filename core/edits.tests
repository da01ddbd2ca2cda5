fn person(first: Str, last: Str) -> Record { Map.of_pairs([("first", first), ("last", last)]) }

const typo = Mistake { rule: "typo", edits: [Edit { field: "first", before: "Ann", after: "Amn" }] }

const exchange = Mistake {
  rule: "swap",
  edits: [
    Edit { field: "first", before: "Amn", after: "Lee" },
    Edit { field: "last", before: "Lee", after: "Amn" },
  ],
}

test "mistakes are undone from the last to the first" {
  expect undo(person("Lee", "Amn"), [typo, exchange]) == person("Ann", "Lee")
  expect undo(person("Lee", "Amn"), [exchange, typo]) fails Mismatch { field: "first" }
}

test "undoing nothing changes nothing" {
  expect undo(person("Ann", "Lee"), []) == person("Ann", "Lee")
}

test "another record's mistakes are refused" {
  expect undo(person("Bo", "Lee"), [typo]) fails Mismatch { field: "first" }
  expect undo(Record(), [typo]) fails Mismatch { field: "first" }
}
