import ./edits { Record }

const ann: Record = Map.of_pairs([("id", "7"), ("first", "Ann"), ("last", "Lee"), ("note", "")])
const only_id: Set<Text> = Set.of(["id"])

// Makes one mistake in each of many drafts, and counts them by a key.
fn tally(rules: [Rule], key: fn(Draft) -> Text) -> Map<Text, Int> {
  var counts = Map<Text, Int>(), dice = Dice.seeded(1)
  for _ in 0..2000 {
    var draft = Draft(ann, only_id)
    expect add_mistake(edit draft, rules, edit dice)
    counts.increment(key(draft))
  }

  counts
}

test "the numbers choose a rule, a field and a place" {
  rules = [Rule { name: "blank", kind: :blank }, Rule { name: "repeat", kind: :repeat }]
  var draft = Draft(ann, only_id), dice = Dice.of_numbers([1, 1, 0])
  expect add_mistake(edit draft, rules, edit dice)
  expect draft.record.values() == ["7", "Ann", "LLee", ""]
}

test "weights hold among the rules that can apply, however many fields each has" {
  rules = [
    Rule { name: "omit", kind: :omit, weight: 3, fields: ["first"] },
    Rule { name: "repeat", kind: :repeat, weight: 1 },
    Rule { name: "no words to swap", kind: :swap_words, weight: 1000 },
    Rule { name: "off", kind: :blank, weight: 0 },
  ]

  counts = tally(rules, draft => draft.mistakes[0].rule)
  expect counts.size == 2 and 1440 <= counts["omit"] <= 1560  // That's three standard deviations.
}

test "a rule keeps to its fields, and protection comes first" {
  rule = Rule { name: "swap", kind: :swap_fields, fields: ["id", "first", "note", "age"] }
  expect tally([rule], draft => draft.record.values().join(",")).keys() == ["7,,Lee,Ann"]
}

test "a record runs out of mistakes, even with dice that always say the same" {
  rules = [Rule { name: "blank", kind: :blank }]
  var draft = Draft(ann, only_id), dice = Dice.of_numbers(List.filled(9, u64(each(0..6))))
  expect add_mistake(edit draft, rules, edit dice) and add_mistake(edit draft, rules, edit dice)
  expect not add_mistake(edit draft, rules, edit dice)
  expect draft.record.values() == ["7", "", "", ""]
}
