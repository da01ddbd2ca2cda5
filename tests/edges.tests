// Pins what a user gets at the package's edges: where the search changes its method, and at the
// limits that README.md warns of.

import smudge { Confusions, Dice, Format, Plan, Record, Rule }
import ./helpers { column, run, run_with, values_of }

const transpose = Rule { name: "transpose", kind: :transpose }

fn confuse(table: Confusions) -> Rule { Rule { name: "confuse", kind: :confuse(table) } }

fn in_order(rules: [Rule], budget: Size = 1) -> Plan { Plan { rules, budget, is_shuffled: false } }

// Expects a value to become just these two, each for about half of 400 seeds.
fn check_halves(value: Str, plan: Plan, first: Str, second: Str) {
  made = List.filled_by(400, seed => values_of(run(column("x", [value]), plan, seed))[0])
  firsts = made.count(dirty => dirty == first)
  expect 170 <= firsts <= 230  // That's three standard deviations.
  expect made.count(dirty => dirty == second) == 400 - firsts
}

// From 32 fields on, the search remembers where a rule has found nothing.
test "a field that had nothing for a rule is tried again once it changes" (seed: Int) {
  (width, shortfall) = each((31, 38), (32, 36), (33, 34))
  clean: Record = Map.of_pairs(List.filled_by(width, at => ("field {at}", "a")))
  plan = in_order([confuse(Confusions.of_pairs([("a", "bc")])), transpose], budget: 100)
  dirty = run([clean], plan, seed)
  expect dirty.records[0].values().all(value => value == "cb") and dirty.shortfall == shortfall
}

test "half a flag fits a value that's at its limit, if it joins the other half" (seed: Int) {
  plan = Plan {
    ..in_order([confuse(Confusions.of_pairs([("", "\u{1f1f4}")]))], budget: 2),
    formats: Map.of_pairs([("x", Format.length(9))]),
  }

  expect run(column("x", ["abcdefgh\u{1f1f3}"]), plan, seed).shortfall == 1
  check_halves(
    "abcdefgh\u{1f1f3}",
    plan,
    "abcdefgh\u{1f1f3}\u{1f1f4}",
    "abcdefgh\u{1f1f4}\u{1f1f3}",
  )
}

test "a table draws among all of a value's slips, and not among its places" {
  plan = in_order([confuse(Confusions.of_keyboard(["qwertyuiop", "asdfghjkl", "zxcvbnm"]))])
  for number, expected in ["wq", "eq", "aq", "dq", "zq", "xq", "sw", "sa"] {
    dirty = run_with(column("x", ["sq"]), plan, Dice.of_numbers([u64(number)]))
    expect values_of(dirty) == [expected]
  }
}

test "a table matches inside words" {
  plan = in_order([confuse(Confusions.of_pairs([("St", "Street")]))])
  check_halves("Stanley St", plan, "Streetanley St", "Stanley Street")
}

test "a duplicate that equals a record of another group stays in its own, unlisted" (seed: Int) {
  plan = Plan {
    ..in_order([transpose], budget: 2),
    duplicates: 2,
    max_duplicates_per_record: 1,
    min_mistakes_per_duplicate: 1,
    spares_originals: true,
  }

  dirty = run(column("x", ["12", "21"]), plan, seed)
  expect dirty.groups.map(group => group.map(at => dirty.records[at]["x"]).join(" to "))
    == ["12 to 21", "21 to 12"]
  expect dirty.duplicates_below_min.is_empty() and dirty.shortfall == 0
}

test "the order of a record's fields decides which one a number chooses" {
  plan = in_order([Rule { name: "blank", kind: :blank }])
  a_first: Record = Map.of_pairs([("a", "x"), ("b", "y")])
  b_first: Record = Map.of_pairs([("b", "y"), ("a", "x")])
  expect run_with([a_first], plan, Dice.of_numbers([0])).records[0]
    == Map.of_pairs([("a", ""), ("b", "y")])
  expect run_with([b_first], plan, Dice.of_numbers([0])).records[0]
    == Map.of_pairs([("a", "x"), ("b", "")])
}

test "numbers whose low bits are zero all choose the first record" {
  plan = in_order([Rule { name: "repeat", kind: :repeat }], budget: 3)
  dice = Dice.of_numbers([1 << 32, 1 << 40, 1 << 63])
  expect values_of(run_with(column("x", ["a", "a", "a", "a"]), plan, dice))
    == ["aaaa", "a", "a", "a"]
}

test "a second call can undo the first one's mistake" (seed: Int) {
  plan = in_order([transpose], budget: 2)
  first = run(column("x", ["ab"]), plan, seed)
  expect values_of(first) == ["ba"] and first.shortfall == 1

  second = run(first.records, plan, seed)
  expect values_of(second) == ["ab"] and second.shortfall == 1
  expect second.answers[0].mistakes.size == 1
}

test "a repeat doubles all of a character that an earlier mistake has joined" {
  plan = in_order([transpose, Rule { name: "repeat", kind: :repeat }], budget: 2)
  dirty = run_with(column("x", ["\u{200d}👩👩"]), plan, Dice.of_numbers([0, 0, 1]))
  expect dirty.answers[0].mistakes.map(mistake => mistake.edits[0].after)
    == ["👩\u{200d}👩", "👩\u{200d}👩👩\u{200d}👩"]
}
