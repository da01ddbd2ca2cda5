// Runs inputs that are large in each direction, checks the results, and prints how long they took.

import smudge { Confusions, Dependency, Dice, Plan, Record, Rule }

data WrongResult { case: Text }

fn records(count: Size, fields: Size, value: Str) -> List<Record> {
  List.filled_by(
    count,
    row => Map.of_pairs(List.filled_by(fields, at => ("field {at}", "{value} {row + at}"))),
  )
}

fn every_rule() -> List<Rule> {
  keyboard = Confusions.of_keyboard(["1234567890", "qwertyuiop", "asdfghjkl", "zxcvbnm"])
  [
    Rule { name: "confuse", kind: :confuse(keyboard) },
    Rule { name: "stray", kind: :stray(keyboard) },
    Rule { name: "omit", kind: :omit },
    Rule { name: "repeat", kind: :repeat },
    Rule { name: "transpose", kind: :transpose },
    Rule { name: "swap words", kind: :swap_words },
    Rule { name: "swap fields", kind: :swap_fields },
    Rule {
      name: "blank",
      kind: :blank,
      weight: 0,
      field_state: :clean,
      dependencies: [Dependency { after: "omit", weight: 1 }],
    },
  ]
}

// Whether each tenth of the list has its share of the total, give or take a tenth of that.
fn is_even(counts: [Int]) -> Bool {
  share = counts.sum() / 10
  counts.chunks(counts.size / 10).all(tenth => (tenth.sum() - share).abs() <= share / 10)
}

fn run(case: Str, clean: [Record], plan: Plan, shortfall: Size) {
  var dice = Dice.seeded(1)
  start = Clock.monotonic()
  dirty = smudge.corrupt(clean, plan, edit dice)
  Console.print("{case}: {Clock.monotonic() - start}")
  if dirty.shortfall != shortfall { fail WrongResult { case } }
  for at, answer in dirty.answers {
    if smudge.undo(dirty.records[at], answer.mistakes) != clean[answer.source] {
      fail WrongResult { case }
    }
  }

  if clean.size < 100_000 { return }  // In fewer records, chance alone could make them uneven.
  mistakes = dirty.answers.map(answer => answer.mistakes.size)
  duplicates = dirty.groups.map(group => group.size - 1)
  if not (is_even(mistakes) and is_even(duplicates)) { fail WrongResult { case } }
}

fn main() {
  plan = Plan { rules: every_rule(), budget: 0, protected: ["field 0"] }
  run(
    "many records",
    records(100_000, 6, "Mill Lane"),
    Plan { ..plan, budget: 300_000, duplicates: 50_000 },
    0,
  )
  run("many fields", records(100, 1000, "Mill Lane"), Plan { ..plan, budget: 10_000 }, 0)
  run("long values", records(2, 3, "Mill Lane ".repeat(10_000)), Plan { ..plan, budget: 100 }, 0)
  run("many mistakes in one record", records(1, 6, "Mill Lane"), Plan { ..plan, budget: 10_000 }, 0)

  forms: List<Record> =
    List.filled(100, Map.of_pairs(List.filled_by(4000, at => ("field {at}", ""))))
  run("many empty fields", forms, Plan { ..plan, budget: 100 }, 100)

  blanks = Plan { ..plan, rules: [Rule { name: "blank", kind: :blank }], budget: 1_000_000_000 }
  run("a budget that can't be spent", records(100_000, 6, "Mill Lane"), blanks, 999_500_000)
}
