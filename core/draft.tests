import ./edits { undo }

const ann: Record = Map.of_pairs([("id", "7"), ("first", "Ann"), ("last", "Lee"), ("nick", "Ann")])
const only_id: Set<Text> = Set.of(["id"])

// These two return false, and do nothing, if a field can't take its new value.
fn Draft.try_set(edit self, rule: Str, field: Str, value: Str) -> Bool {
  if not @can_set(field, value) { return false }
  @set(rule, field, value)
  true
}

fn Draft.try_swap(edit self, rule: Str, left: Str, right: Str) -> Bool {
  left_value = @record.get(left) else return false
  right_value = @record.get(right) else return false
  if not (@can_set(left, right_value) and @can_set(right, left_value)) { return false }
  @swap(rule, left, right)
  true
}

test "each mistake works on what the last one left, and is listed" {
  var draft = Draft(ann, only_id)
  expect draft.try_set("typo", "first", "Amn")
  expect draft.try_swap("swap", "first", "last")
  expect draft.record.values() == ["7", "Lee", "Amn", "Ann"]
  expect draft.mistakes.map(mistake => mistake.rule) == ["typo", "swap"]
  expect draft.mistakes[1].edits[0] == Edit { field: "first", before: "Amn", after: "Lee" }
  expect undo(draft.record, draft.mistakes) == ann
}

test "a protected or missing field can't be set or swapped" {
  var draft = Draft(ann, only_id)
  field = each("id", "age")
  expect not draft.try_set("typo", field, "8")
  expect not draft.try_swap("swap", field, "last") and not draft.try_swap("swap", "last", field)
  expect draft.record == ann and draft.mistakes.is_empty()
}

test "a mistake that alters nothing is refused" {
  var draft = Draft(ann, only_id)
  expect not draft.try_set("typo", "first", "Ann")
  expect not draft.try_swap("swap", "first", each("first", "nick"))
  expect draft.record == ann and draft.mistakes.is_empty()
}

test "a mistake can't cancel earlier ones" {
  var draft = Draft(ann, only_id)
  expect draft.try_set("typo", "first", "Amn") and draft.try_set("typo", "first", "Amm")
  expect not draft.try_set("typo", "first", each("Ann", "Amn"))
  expect not draft.try_swap("swap", "nick", "first")
  expect draft.try_swap("swap", "nick", "last") and not draft.try_swap("swap", "nick", "last")
}

test "a mistake can take back an earlier one's slip, if another has made the value new" {
  var draft = Draft(ann, only_id)
  expect draft.try_set("repeat", "first", "AAnn") and draft.try_set("omit", "first", "AAn")
  expect draft.try_set("omit", "first", "An")
}

test "a field can take a value that another has held, however alike their names are" {
  other = each("nam", "name 2", "Name", "")
  record: Record = Map.of_pairs([("name", "Ann"), (other, "Bo")])
  var draft = Draft(record, only_id)
  expect draft.try_set("typo", "name", "Amn") and draft.try_set("typo", other, "Ann")
  expect draft.try_set("typo", "name", "Bo")
}
