// Checks that the results are right for inputs that are large in each direction. It has no time
// limits, which are in speed.stet.

import smudge { Confusions, Dependency, Format, Formats, Plan, Record, Rule }
import ../tests/runner { WrongResult, run_timed }

fn records(count: Size, fields: Size, value: Str) -> List<Record> {
  List.filled_by(
    count,
    row => Map.of_pairs(List.filled_by(fields, at => ("field {at}", "{value} {row + at}"))),
  )
}

fn customers(count: Size) -> List<Record> {
  List.filled_by(count, row => Map.of_pairs([
    ("name", "Customer {row}"),
    ("born", "{(row % 28 + 1).zero_pad(2)}/{(row % 12 + 1).zero_pad(2)}/{1930 + row % 71}"),
    ("zip", (row % 100_000).zero_pad(5)),
    ("visits", "{row % 500}"),
    ("town", "Town {row % 50_000}"),
  ]))
}

fn customer_formats() -> Formats {
  Map.of_pairs([
    ("name", Format.length(16).required()),
    ("born", Format.date("DD/MM/YYYY", earliest: "1900-01-01", latest: "2020-12-31")),
    ("zip", Format.masks(["#####", "#####-####"])),
    ("visits", Format.whole_number(0, 999)),
    ("town", Format.choice(List.filled_by(50_000, at => "Town {at}"))),
  ])
}

fn every_rule() -> List<Rule> {
  keyboard = Confusions.of_keyboard(["1234567890", "qwertyuiop", "asdfghjkl", "zxcvbnm"])
  [
    Rule { name: "confuse", kind: :confuse(keyboard) },
    Rule { name: "stray", kind: :stray(keyboard) },
    Rule { name: "omit", kind: :omit },
    Rule { name: "repeat", kind: :repeat },
    Rule { name: "transpose", kind: :transpose },
    Rule { name: "swap words", kind: :swap_words },
    Rule { name: "swap fields", kind: :swap_fields },
    Rule {
      name: "blank",
      kind: :blank,
      weight: 0,
      field_state: :clean,
      dependencies: [Dependency { after: "omit", weight: 1 }],
    },
  ]
}

// Whether each tenth of the list has its share of the total, give or take a tenth of that.
fn is_even(counts: [Int]) -> Bool {
  share = counts.sum() / 10
  counts.chunks(counts.size / 10).all(tenth => (tenth.sum() - share).abs() <= share / 10)
}

fn check_result(case: Str, clean: [Record], plan: Plan, shortfall: Size, below_min: Size = 0) {
  dirty = run_timed(case, clean, plan, limit: none)
  if dirty.shortfall != shortfall { fail WrongResult { case } }
  if dirty.duplicates_below_min.size != below_min { fail WrongResult { case } }
  for record in dirty.records {
    for field, format in plan.formats {
      if not format.fits(record[field]) { fail WrongResult { case } }
    }
  }

  if clean.size < 100_000 { return }  // In fewer records, chance alone could make them uneven.
  mistakes = dirty.answers.map(answer => answer.mistakes.size)
  duplicates = dirty.groups.map(group => group.size - 1)
  if not (is_even(mistakes) and is_even(duplicates)) { fail WrongResult { case } }
}

fn main() {
  plan = Plan { rules: every_rule(), budget: 0, protected: ["field 0"] }
  check_result(
    "many records",
    records(100_000, 6, "Mill Lane"),
    Plan { ..plan, budget: 300_000, duplicates: 50_000 },
    0,
  )
  check_result("many fields", records(100, 1000, "Mill Lane"), Plan { ..plan, budget: 10_000 }, 0)
  check_result(
    "long values",
    records(2, 3, "Mill Lane ".repeat(10_000)),
    Plan { ..plan, budget: 100 },
    0,
  )
  check_result(
    "many mistakes in one record",
    records(1, 6, "Mill Lane"),
    Plan { ..plan, budget: 10_000 },
    0,
  )

  forms: List<Record> =
    List.filled(100, Map.of_pairs(List.filled_by(4000, at => ("field {at}", ""))))
  check_result("many empty fields", forms, Plan { ..plan, budget: 100 }, 100)

  blanks = Plan { ..plan, rules: [Rule { name: "blank", kind: :blank }], budget: 1_000_000_000 }
  check_result(
    "a budget that can't be spent",
    records(100_000, 6, "Mill Lane"),
    blanks,
    999_500_000,
  )

  // In the second, each record runs out after five blanks, so no duplicate reaches its least.
  with_least = Plan { ..plan, budget: 300_000, duplicates: 100_000, min_mistakes_per_duplicate: 2 }
  check_result("many duplicates with a least", records(100_000, 6, "Mill Lane"), with_least, 0)
  check_result(
    "a least that can't be reached",
    records(100_000, 6, "Mill Lane"),
    Plan { ..blanks, duplicates: 50_000, min_mistakes_per_duplicate: 1_000_000_000 },
    999_250_000,
    below_min: 50_000,
  )

  rules = every_rule() + [
    Rule { name: "day and month", kind: :swap_day_and_month },
    Rule { name: "wrong choice", kind: :wrong_choice },
  ]
  formatted = Plan { rules, budget: 300_000, duplicates: 50_000, formats: customer_formats() }
  check_result("many records with formats", customers(100_000), formatted, 0)

  // In these two, nothing fits, so every slip or swap has to be tried.
  full = records(1, 1, "Mill Lané ".repeat(1000))
  repeats = Plan { rules: [Rule { name: "repeat", kind: :repeat }], budget: 1 }
  check_result(
    "a long value at its length",
    full,
    Plan { ..repeats, formats: Map.of_pairs([("field 0", Format.length(10_002))]) },
    1,
  )

  wide = records(1, 1000, "Mill Lane")
  formats = Map.of(wide[0].keys(), field => (field, Format.choice([wide[0][field]]).required()))
  check_result("many fields that can't be swapped", wide, Plan { rules, budget: 1, formats }, 1)
}
