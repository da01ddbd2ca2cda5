import ./edits { undo }

const ann: Record = Map.of_pairs([("id", "7"), ("first", "Ann"), ("last", "Lee"), ("nick", "Ann")])
const only_id: Set<Text> = Set.of(["id"])

test "each mistake works on what the last one left, and is listed" {
  var draft = Draft(ann, only_id)
  expect draft.can_set("first", "Amn")
  draft.set("typo", "first", "Amn")
  expect draft.can_set("first", "Lee") and draft.can_set("last", "Amn")
  draft.swap("swap", "first", "last")
  expect draft.record.values() == ["7", "Lee", "Amn", "Ann"]
  expect draft.mistakes.map(mistake => mistake.rule) == ["typo", "swap"]
  expect draft.mistakes[1].edits[0] == Edit { field: "first", before: "Amn", after: "Lee" }
  expect undo(draft.record, draft.mistakes) == ann
}

test "a protected or missing field can't be set, even to another field's value" {
  expect not Draft(ann, only_id).can_set(each("id", "age"), each("8", "Lee"))
}

test "a mistake that alters nothing is refused" {
  expect not Draft(ann, only_id).can_set(each("first", "nick"), "Ann")
}

test "a mistake can't cancel earlier ones" {
  var draft = Draft(ann, only_id)
  for value in ["Amn", "Amm"] {
    expect draft.can_set("first", value)
    draft.set("typo", "first", value)
  }

  expect not draft.can_set("first", each("Ann", "Amn"))
  expect draft.can_set("nick", "Lee") and draft.can_set("last", "Ann")
  draft.swap("swap", "nick", "last")
  expect not draft.can_set("nick", "Ann") and not draft.can_set("last", "Lee")
}

test "a mistake can take back an earlier one's slip, if another has made the value new" {
  var draft = Draft(ann, only_id)
  for (rule, value) in [("repeat", "AAnn"), ("omit", "AAn"), ("omit", "An")] {
    expect draft.can_set("first", value)
    draft.set(rule, "first", value)
  }
}

test "a field can take a value that another has held, however alike their names are" {
  other = each("nam", "name 2", "Name", "")
  record: Record = Map.of_pairs([("name", "Ann"), (other, "Bo")])
  var draft = Draft(record, only_id)
  for (field, value) in [("name", "Amn"), (other, "Ann"), ("name", "Bo")] {
    expect draft.can_set(field, value)
    draft.set("typo", field, value)
  }
}
