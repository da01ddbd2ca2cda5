// Checks a plan's least number of mistakes for each duplicate, as a user of the package sees it.

import smudge { Dependency, Dice, Format, Plan, Record, Rule, corrupt }
import ./helpers { column, mistake_counts, run }

const repeat = Rule { name: "repeat", kind: :repeat }

fn named(names: [Text]) -> List<Record> { column("name", names) }

fn plan_for(rules: [Rule], duplicates: Size, least: Size, budget: Size) -> Plan {
  Plan { rules, budget, duplicates, min_mistakes_per_duplicate: least, is_shuffled: false }
}

// How often each list of the records' mistake counts comes up, over 3,000 seeds.
fn outcomes(clean: [Record], plan: Plan) -> Map<List<Int>, Int> {
  var tally = Map<List<Int>, Int>()
  for seed in 0..3000 { tally.increment(mistake_counts(run(clean, plan, seed))) }
  tally
}

// Whether a count of those seeds is within about four standard deviations of its share.
fn is_about(count: Int, share: Int) -> Bool { (count - share).abs() <= 110 }

test "a budget that just covers the least goes to the duplicates alone" (seed: Int) {
  plan = plan_for([repeat], duplicates: 1000, least: 2, budget: 2000)
  dirty = run(named(["Ann", "Bob", "Eva"]), Plan { ..plan, is_shuffled: each(false, true) }, seed)
  expect dirty.records.size == 1003 and dirty.shortfall == 0
  expect dirty.duplicates_below_min.is_empty()
  expect dirty.answers.all(
    answer => answer.mistakes.size == if answer.is_duplicate { 2 } else { 0 }
  )
}

test "after the first mistakes, every record is as likely to get the next" {
  plan = plan_for([repeat], duplicates: 2, least: 2, budget: 5)
  tally = outcomes(named(["Ann"]), plan)
  expect tally.keys().sorted() == [[0, 2, 3], [0, 3, 2], [1, 2, 2]]
  expect tally.all((_, count) => is_about(count, 1000))

  spared = outcomes(named(["Ann"]), Plan { ..plan, spares_originals: true })
  expect spared.keys().sorted() == [[0, 2, 3], [0, 3, 2]]
  expect spared.all((_, count) => is_about(count, 1500))
}

test "a duplicate that can take no mistake is kept, and leaves its share to others" (seed: Int) {
  plan = Plan {
    ..plan_for([repeat], duplicates: 2, least: 2, budget: 4),
    max_duplicates_per_record: 1,
    spares_originals: true,
    is_shuffled: true,
  }

  dirty = run(named(["Ann", ""]), plan, seed)
  copies = dirty.groups.map(group => group.filter(at => dirty.answers[at].is_duplicate))
  expect copies.map(group => group.map(at => mistake_counts(dirty)[at])) == [[4], [0]]
  expect dirty.shortfall == 0 and dirty.duplicates_below_min == copies[1]
}

test "a swap counts as one of the first mistakes" (seed: Int) {
  clean: Record = Map.of_pairs([("first", "Ann"), ("last", "Lee")])
  swapped: Record = Map.of_pairs([("first", "Lee"), ("last", "Ann")])
  least = each(1, 2)
  rules = [Rule { name: "swap", kind: :swap_fields }]
  dirty = run([clean], plan_for(rules, duplicates: 1, least: least, budget: 3), seed)
  expect dirty.records == [swapped, swapped] and dirty.shortfall == 1
  expect dirty.duplicates_below_min == if least == 2 { [1] } else { [] }
}

test "the first mistakes follow dependencies" (seed: Int) {
  rules = [
    Rule { name: "slip", kind: :repeat, dependencies: [Dependency { after: "slip", weight: 0 }] },
    Rule {
      name: "wipe",
      kind: :blank,
      weight: 0,
      dependencies: [Dependency { after: "slip", weight: 1 }],
    },
  ]

  dirty = run(named(["Ann"]), plan_for(rules, duplicates: 3, least: 2, budget: 6), seed)
  made = dirty.answers.map(answer => answer.mistakes.map(mistake => mistake.rule).join(", "))
  expect made == ["", "slip, wipe", "slip, wipe", "slip, wipe"]
  expect dirty.records == named(["Ann", "", "", ""]) and dirty.shortfall == 0
  expect dirty.duplicates_below_min.is_empty()
}

test "the first mistakes keep to formats, unless their rule ignores them" (seed: Int) {
  clean: Record = Map.of_pairs([("zip", "12345")])
  omit = Rule { name: "omit", kind: :omit }
  plan = Plan {
    ..plan_for([omit], duplicates: 1, least: 1, budget: 1),
    formats: Map.of_pairs([("zip", Format.masks(["#####"]))]),
  }

  kept = run([clean], plan, seed)
  expect kept.records == [clean, clean] and kept.shortfall == 1
  expect kept.duplicates_below_min == [1]

  ignored = run([clean], Plan { ..plan, rules: [Rule { ..omit, ignores_formats: true }] }, seed)
  expect ignored.records[0] == clean and ignored.shortfall == 0
  expect ["2345", "1345", "1245", "1235", "1234"].has(ignored.records[1]["zip"])
  expect ignored.duplicates_below_min.is_empty()
}

test "the least doesn't apply to originals" (seed: Int) {
  dirty = run(named(["Ann", ""]), plan_for([repeat], duplicates: 0, least: 1, budget: 2), seed)
  expect mistake_counts(dirty) == [2, 0] and dirty.shortfall == 0
  expect dirty.duplicates_below_min.is_empty()
}

test "a record's limit outranks the least" (seed: Int) {
  limit = each(0, 2)
  plan = plan_for([repeat], duplicates: 2, least: 3, budget: 9)
  dirty = run(named(["Ann"]), Plan { ..plan, max_mistakes_per_record: limit }, seed)
  expect mistake_counts(dirty) == [limit, limit, limit] and dirty.shortfall == 9 - 3 * limit
  expect dirty.duplicates_below_min == [1, 2]
}

test "a budget that's too small goes to any duplicate that has fewer than the least" {
  tally = outcomes(named(["Ann"]), plan_for([repeat], duplicates: 2, least: 2, budget: 2))
  expect tally.keys().sorted() == [[0, 0, 2], [0, 1, 1], [0, 2, 0]]
  expect tally.all((counts, count) => is_about(count, if counts[1] == 1 { 1500 } else { 750 }))
}

test "duplicates that the budget didn't reach are listed, and aren't a shortfall" (seed: Int) {
  dirty = run(named(["Ann"]), plan_for([repeat], duplicates: 5, least: 1, budget: 3), seed)
  expect dirty.shortfall == 0 and dirty.duplicates_below_min.size == 2
  expect dirty.duplicates_below_min.all(at => at > 0 and dirty.records[at]["name"] == "Ann")
}

test "with no least, even an exact copy isn't listed" {
  dirty = run(named(["Ann"]), Plan { rules: [repeat], budget: 0, duplicates: 2 }, 1)
  expect dirty.duplicates_below_min.is_empty()
}

test "the least and the budget can be as large as their type allows" (seed: Int) {
  rules = [Rule { name: "blank", kind: :blank }]
  dirty =
    run(named(["Ann"]), plan_for(rules, duplicates: 300, least: 1 << 56, budget: 1 << 56), seed)
  expect mistake_counts(dirty) == List.filled(301, 1) and dirty.shortfall == (1 << 56) - 301
  expect dirty.duplicates_below_min == List<Size>.filled_by(300, at => at + 1)
}

// Each search draws this rule, which takes a number because its weight is above 1.
test "a duplicate that has run out isn't searched again" {
  plan = plan_for([Rule { ..repeat, weight: 2 }], duplicates: 1, least: 1, budget: 1)
  var dice = Dice.of_numbers([0])
  expect corrupt(named([""]), Plan { ..plan, spares_originals: true }, edit dice).shortfall == 1
}
