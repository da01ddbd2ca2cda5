import ./edits { Mistake, Record }
import ./formats { Format }
import ./rules { Dependency }

const ann: Record = Map.of_pairs([("id", "7"), ("first", "Ann"), ("last", "Lee"), ("note", "")])
const only_id: Set<Text> = Set.of(["id"])

// Makes one mistake, knowing nothing from any earlier search.
pub fn add_one(edit draft: Draft, rules: [Rule], formats: Formats, edit dice: Dice) -> Bool {
  var memory = Memory(rules, rows: 1)
  add_mistake(edit draft, 0, rules, formats, edit memory, edit dice)
}

// Makes one mistake in each of many drafts, and counts them by a key.
fn tally(rules: [Rule], key: fn(Draft) -> Text) -> Map<Text, Int> {
  var counts = Map<Text, Int>(), dice = Dice.seeded(1)
  for _ in 0..2000 {
    var draft = Draft(ann, only_id)
    expect add_one(edit draft, rules, Map(), edit dice)
    counts.increment(key(draft))
  }

  counts
}

test "the numbers choose a rule, a field and a place" {
  rules = [Rule { name: "blank", kind: :blank }, Rule { name: "repeat", kind: :repeat }]
  var draft = Draft(ann, only_id), dice = Dice.of_numbers([1, 1, 0])
  expect add_one(edit draft, rules, Map(), edit dice)
  expect draft.record.values() == ["7", "Ann", "LLee", ""]
}

test "weights hold among the rules that can apply, however many fields each has" {
  rules = [
    Rule { name: "omit", kind: :omit, weight: 3, fields: ["first"] },
    Rule { name: "repeat", kind: :repeat, weight: 1 },
    Rule { name: "no words to swap", kind: :swap_words, weight: 1000 },
    Rule { name: "off", kind: :blank, weight: 0 },
  ]

  counts = tally(rules, draft => draft.mistakes[0].rule)
  expect counts.size == 2 and 1440 <= counts["omit"] <= 1560  // That's three standard deviations.
}

test "a rule keeps to its fields, and protection comes first" {
  rule = Rule { name: "swap", kind: :swap_fields, fields: ["id", "first", "note", "age"] }
  expect tally([rule], draft => draft.record.values().join(",")).keys() == ["7,,Lee,Ann"]
}

test "a field that's named more than once is drawn that much more often" {
  rule = Rule { name: "repeat", kind: :repeat, fields: ["first", "first", "first", "last"] }
  counts = tally([rule], draft => draft.mistakes[0].edits[0].field)
  expect counts.size == 2 and 1440 <= counts["first"] <= 1560
}

test "naming a field more than once doesn't make its rule likelier" {
  rules = [
    Rule { name: "omit", kind: :omit, fields: ["first", "first", "first"] },
    Rule { name: "repeat", kind: :repeat, fields: ["last"] },
  ]

  expect 933 <= tally(rules, draft => draft.mistakes[0].rule)["omit"] <= 1067
}

test "a field that's named more than once is in more swaps, but never with itself" {
  rule = Rule { name: "swap", kind: :swap_fields, fields: ["first", "first", "last", "note"] }
  counts = tally([rule], draft => draft.record.values().join(","))

  // It's 1 in 6 that "first" is left out: 1/2 that it isn't drawn, and 1/3 that it isn't the
  // partner.
  expect counts.size == 3 and 283 <= counts["7,Ann,,Lee"] <= 383
}

test "finding that a wide record has nothing to swap doesn't try every pair" {
  empty_form: Record = Map.of_pairs(List.filled_by(1000, at => ("field {at}", "")))
  var draft = Draft(empty_form, only_id), dice = Dice.of_numbers(List.filled(2000, u64(7)))
  expect not add_one(edit draft, [Rule { name: "swap", kind: :swap_fields }], Map(), edit dice)
}

test "finding that weighted fields have nothing to swap doesn't try every pair" {
  fields = List<Text>.filled(700, "first") + List<Text>.filled(300, "last")
  rules = [Rule { name: "swap", kind: :swap_fields, fields }]
  var draft = Draft(ann, only_id), dice = Dice.of_numbers(List.filled(2000, u64(7)))
  draft.swap("swap", "first", "last")
  expect not add_one(edit draft, rules, Map(), edit dice)
}

test "a record runs out of mistakes, even with dice that always say the same" {
  rules = [Rule { name: "blank", kind: :blank }]
  var draft = Draft(ann, only_id), dice = Dice.of_numbers(List.filled(9, u64(each(0..6))))
  expect add_one(edit draft, rules, Map(), edit dice)
    and add_one(edit draft, rules, Map(), edit dice)
  expect not add_one(edit draft, rules, Map(), edit dice)
  expect draft.record.values() == ["7", "", "", ""]
}

// Makes mistakes in one draft until it has `count` or can take no more.
fn mistakes_by(rules: [Rule], count: Int, seed: Int) -> List<Mistake> {
  var draft = Draft(ann, only_id), dice = Dice.seeded(seed)
  while draft.mistakes.size < count and add_one(edit draft, rules, Map(), edit dice) {}
  draft.mistakes
}

test "one mistake can open the way for another, or rule it out" (seed: Int) {
  rules = [
    Rule {
      name: "swap",
      kind: :swap_fields,
      dependencies: [Dependency { after: "swap", weight: 0 }],
    },
    Rule {
      name: "repeat",
      kind: :repeat,
      weight: 0,
      dependencies: [
        Dependency { after: "repeat", weight: 0 },
        Dependency { after: "swap", weight: 1 },
      ],
    },
  ]

  expect mistakes_by(rules, 9, seed).map(mistake => mistake.rule) == ["swap", "repeat"]
}

test "a rule can keep to clean fields, or to damaged ones" (seed: Int) {
  first = Rule { name: "first", kind: :repeat, field_state: :clean }
  expect mistakes_by([first], 9, seed).map(mistake => mistake.edits[0].field).sorted()
    == ["first", "last"]

  again = Rule { name: "again", kind: :repeat, field_state: :damaged }
  expect mistakes_by([again], 9, seed).is_empty()
  mistakes = mistakes_by([Rule { ..first, fields: ["last"] }, again], 9, seed)
  expect mistakes.size == 9 and mistakes.all(mistake => mistake.edits[0].field == "last")
}

test "finding that formats rule out every swap of equal values doesn't try every pair" {
  record: Record = Map.of_pairs(List.filled_by(1000, at => ("field {at}", "{at % 2}")))
  formats = Map.of(record.keys(), field => (field, Format.choice([record[field]])))
  var draft = Draft(record, only_id), dice = Dice.of_numbers(List.filled(2000, u64(7)))
  expect not add_one(edit draft, [Rule { name: "swap", kind: :swap_fields }], formats, edit dice)
}
