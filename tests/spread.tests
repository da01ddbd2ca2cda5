// Checks that each random choice reaches all of its options, and favors none. No claim can say so,
// and a small data set can't show it.

import smudge { Dice, Dirty, Plan, Record, Rule }
import ./helpers { mistake_counts, run, run_with }

const count = 2000
const repeat = Rule { name: "repeat", kind: :repeat }
const in_order = Plan { rules: [repeat], budget: 0, is_shuffled: false }

// There's only one way to repeat a letter in these, so a mistake's only choice is its record.
fn plain_records() -> List<Record> { List.filled(count, Map.of_pairs([("name", "a")])) }

// Dice that say each number below `end` once, from the highest down.
fn every_number(end: Size) -> Dice {
  Dice.of_numbers(List.filled_by(end, at => u64(end - 1 - at)))
}

// Whether each tenth of the list has its share of the total, within four standard deviations.
fn is_even(counts: [Int]) -> Bool {
  share = counts.sum() / 10
  counts.chunks(counts.size / 10).all(tenth => (tenth.sum() - share).abs() <= 4 * share.isqrt())
}

test "each number gives a mistake to a different record" {
  dirty = run_with(plain_records(), Plan { ..in_order, budget: count }, every_number(count))
  expect mistake_counts(dirty) == List.filled(count, 1)
}

test "each number duplicates a different record" {
  dirty = run_with(plain_records(), Plan { ..in_order, duplicates: count }, every_number(count))
  expect dirty.groups.map(group => group.size) == List.filled(count, 2)
}

test "mistakes fall independently, over all the records" {
  counts = mistake_counts(run(plain_records(), Plan { ..in_order, budget: count }))
  expect counts.sum() == count and is_even(counts)
  expect 680 <= counts.count(made => made == 0) <= 792  // Chance misses 1/e of them, or 736.
}

test "duplicates fall independently, over all the records" {
  dirty = run(plain_records(), Plan { ..in_order, duplicates: count })
  counts = dirty.groups.map(group => group.size - 1)
  expect counts.sum() == count and is_even(counts)
  expect 680 <= counts.count(made => made == 0) <= 792
}

test "mistakes stay spread as records fill up or run out" {
  plan = if each(false, true) {
    Plan { ..in_order, budget: 1500, max_mistakes_per_record: 1 }
  } else {
    Plan { ..in_order, budget: 1500, rules: [Rule { name: "blank", kind: :blank }] }
  }

  counts = mistake_counts(run(plain_records(), plan))
  expect counts.sum() == 1500 and is_even(counts)
}

test "duplicates stay spread as records reach their limit" {
  plan = Plan { ..in_order, duplicates: 1500, max_duplicates_per_record: 1 }
  counts = run(plain_records(), plan).groups.map(group => group.size - 1)
  expect counts.sum() == 1500 and is_even(counts)
}

test "duplicates take their share of the mistakes, or all of them if originals are spared" {
  plan = Plan { ..in_order, budget: count, duplicates: count }
  expect is_even(mistake_counts(run(plain_records(), plan)))

  spared = run(plain_records(), Plan { ..plan, spares_originals: true })
  counts = mistake_counts(spared)[count..]
  expect counts.sum() == count and is_even(counts)
}

test "first mistakes that run short are spread over all the duplicates" {
  plan = Plan {
    ..in_order,
    budget: 1500,
    duplicates: count,
    min_mistakes_per_duplicate: each(1, 3),
  }

  counts = mistake_counts(run(plain_records(), plan))[count..]
  expect counts.sum() == 1500 and is_even(counts)
}

test "the rest of the budget falls on originals and duplicates alike" {
  plan = Plan { ..in_order, budget: 5 * count, duplicates: count, min_mistakes_per_duplicate: 3 }
  answers = run(plain_records(), plan).answers
  extra = answers.map(answer => answer.mistakes.size - if answer.is_duplicate { 3 } else { 0 })
  expect extra.min() == 0 and extra.sum() == 2 * count and is_even(extra)
}

test "after the default shuffle, a position says nothing about a record" {
  plan = Plan { rules: [], budget: 0, duplicates: count }
  answers = run(plain_records(), plan).answers
  expect is_even(answers.map(answer => Int(answer.is_duplicate)))
  expect is_even(answers.map(answer => Int(answer.source < count / 2)))
}

const options = 300

// Makes one mistake in the record for each number below `options`, and counts the different
// results.
fn different_results(record: Record, rules: [Rule], key: fn(Dirty) -> Text) -> Int {
  var seen = Set<Text>()
  for number in 0..options {
    plan = Plan { rules: copy rules, budget: 1 }
    seen.add(key(run_with([record], plan, Dice.of_numbers([u64(number)]))))
  }

  seen.size
}

test "each number chooses a different rule" {
  rules = List.filled_by(options, at => Rule { ..repeat, name: "rule {at}" })
  record: Record = Map.of_pairs([("name", "a")])
  expect different_results(record, rules, dirty => dirty.answers[0].mistakes[0].rule) == options
}

test "each number chooses a different field" {
  record: Record = Map.of_pairs(List.filled_by(options, at => ("field {at}", "a")))
  expect different_results(record, [repeat], dirty => dirty.records[0].values().join(","))
    == options
}

test "each number chooses a different place in a value" {
  record: Record = Map.of_pairs([("name", "ab".repeat(options / 2))])
  expect different_results(record, [repeat], dirty => dirty.records[0]["name"]) == options
}

test "each number chooses a different field to swap with" {
  record: Record = Map.of_pairs(List.filled_by(options + 1, at => ("field {at}", "{at}")))
  plan = Plan { rules: [Rule { name: "swap", kind: :swap_fields }], budget: 1 }
  var seen = Set<Text>()
  for number in 0..options {
    seen.add(run_with([record], plan, Dice.of_numbers([0, u64(number)])).records[0]["field 0"])
  }

  expect seen.size == options
}
