// Checks what formats do to a whole run, as a user of the package sees it.

import smudge { Confusions, Format, Formats, Misfit, Plan, PlanError, Record, Rule }
import ./helpers { column, run, values_of }

const blank = Rule { name: "blank", kind: :blank }
const omit = Rule { name: "omit", kind: :omit }
const repeat = Rule { name: "repeat", kind: :repeat }
const transpose = Rule { name: "transpose", kind: :transpose }
const day_and_month = Rule { name: "day and month", kind: :swap_day_and_month }
const swap_fields = Rule { name: "swap", kind: :swap_fields }
const wrong_choice = Rule { name: "wrong choice", kind: :wrong_choice }

fn plan_for(field: Str, format: Format, rules: [Rule], budget: Size) -> Plan {
  Plan { rules, budget, formats: Map.of_pairs([("{field}", format)]), is_shuffled: false }
}

test "a bad format is refused by its field's name, even with no records" {
  clean = column("born", ["1990"])[..each(0, 1)]
  expect run(clean, plan_for("born", Format.date("YYYY-MM"), [], 0)) fails PlanError.bad_format(
    "born",
    :bad_layout,
  )
  expect run(clean, plan_for("born", Format.whole_number(5, 4), [], 0)) fails PlanError.bad_format(
    "born",
    :backwards_range,
  )
  expect run(clean, plan_for("born", Format.choice([]), [], 0)) fails PlanError.bad_format(
    "born",
    :no_choices,
  )
  expect "{PlanError.bad_format("born", :no_choices)}"
    == `the format of the field "born" has no choices`
}

test "a format's field has to be in some record, if there are any" {
  plan = plan_for("bron", Format.length(10), [], 0)
  expect run(column("born", ["1990"]), plan) fails PlanError.unknown_field("bron")
  expect run(column("born", ["1990"]) + column("bron", [""]), plan) succeeds
  expect run([], plan) succeeds
}

test "a swap has to suit both fields" (seed: Int) {
  clean: List<Record> =
    ["7", "300", "07"].map(house => Map.of_pairs([("age", "42"), ("house", house)]))
  dirty = run(clean, plan_for("age", Format.whole_number(0, 120), [swap_fields], 3), seed)
  expect values_of(dirty) == ["7,42", "42,300", "42,07"] and dirty.shortfall == 2
}

test "the one slip that fits is found among many that don't" (seed: Int) {
  value = "ab".repeat(100)
  only = "b" + "ab".repeat(99)
  dirty = run(column("x", [value]), plan_for("x", Format.choice([value, only]), [omit], 2), seed)
  expect values_of(dirty) == [only] and dirty.shortfall == 1
}

test "a typo can turn one choice into another" (seed: Int) {
  plan = plan_for("x", Format.choice(["form", "from", "farm"]), [transpose], 1)
  expect values_of(run(column("x", ["form"]), plan, seed)) == ["from"]
}

test "a stray that joins a character fits a value that's at its limit" {
  table = Confusions.of_pairs([("n", "m"), ("e", "\u{301}")])
  plan = plan_for("x", Format.length(4), [Rule { name: "stray", kind: :stray(table) }], 1)
  made = List.filled_by(400, seed => values_of(run(column("x", ["Anne"]), plan, seed))[0])
  after = made.count(value => value == "Anne\u{301}")
  expect 170 <= after <= 230  // That's three standard deviations.
  expect made.count(value => value == "Ann\u{301}e") == 400 - after
}

test "what a rule that ignores formats has spoiled is only edited into a value that fits" (
  seed: Int,
) {
  rules = [
    Rule { ..repeat, field_state: :clean, ignores_formats: true },
    Rule { ..omit, field_state: :damaged },
    Rule { ..repeat, name: "repeat again" },
  ]

  dirty = run(column("age", ["12"]), plan_for("age", Format.whole_number(11, 22), rules, 3), seed)
  expect dirty.answers[0].mistakes.map(mistake => mistake.edits[0].after) is ["112", "11"]
    | ["122", "22"]
  expect dirty.shortfall == 1
}

test "weights count among the rules that have a mistake that fits" {
  // One of the four omissions fits, and none of the repeats.
  rules = [Rule { ..omit, weight: 3 }, blank, Rule { ..repeat, weight: 1000 }]
  plan = plan_for("x", Format.whole_number(0, 123), rules, 2000)
  dirty = run(column("x", List.filled(2000, "1234")), Plan { ..plan, max_mistakes_per_record: 1 })
  omitted = values_of(dirty).count(value => value == "123")
  expect 1440 <= omitted <= 1560  // That's three standard deviations.
  expect values_of(dirty).count(value => value == "") == 2000 - omitted
}

test "a mistake that wouldn't fit isn't made, and a required field isn't blanked" (seed: Int) {
  (clean, zip) = (column("zip", ["12345"]), Format.masks(["#####", "#####-####"]))
  dirty = run(clean, plan_for("zip", zip, [omit, repeat, blank], 2), seed)
  expect dirty.answers[0].mistakes.map(mistake => mistake.rule) == ["blank"]
  expect values_of(dirty) == [""] and dirty.shortfall == 1

  strict = run(clean, plan_for("zip", zip.required(), [omit, repeat, blank], 2), seed)
  expect strict.answers[0].mistakes.is_empty() and strict.shortfall == 2
}

test "a transposed date is still a date in its range, and each such date comes up" {
  born = Format.date("YYYY-MM-DD", earliest: "1900-01-01", latest: "2020-12-31")
  plan = plan_for("born", born, [transpose], 1)
  var seen = Set<Text>()
  for seed in 0..100 {
    dirty = run(column("born", ["1990-01-31"]), plan, seed)
    expect dirty.shortfall == 0
    seen.extend(values_of(dirty))
  }

  expect seen.keys().sorted() == ["1909-01-31", "1990-01-13", "1990-10-31"]
}

test "a leap day only moves to a leap year" (seed: Int) {
  years = Rule {
    name: "year",
    kind: :confuse(Confusions.of_pairs([("2000", "1900"), ("2000", "2004")])),
  }

  dirty = run(
    column("born", ["29/02/2000"]),
    plan_for("born", Format.date("DD/MM/YYYY"), [years], 2),
    seed,
  )
  expect values_of(dirty) == ["29/02/2004"] and dirty.shortfall == 1
}

test "a clean value that doesn't fit is listed, and only edited into one that does" (seed: Int) {
  clean = column("zip", ["12345", "1234", ""])
  plan = plan_for("zip", Format.masks(["#####"]).required(), [repeat], 3)
  dirty = run(clean, plan, seed)
  expect dirty.misfits == [Misfit { source: 1, field: "zip" }, Misfit { source: 2, field: "zip" }]
  expect values_of(dirty) is ["12345", "11234" | "12234" | "12334" | "12344", ""]
  expect dirty.shortfall == 2

  guarded = run(clean, Plan { ..plan, protected: ["zip"] }, seed)
  expect guarded.records == clean and guarded.shortfall == 3 and guarded.misfits == dirty.misfits
}

test "misfits follow the clean records and their own fields, however the dirty ones lie" (
  seed: Int,
) {
  clean: List<Record> = [
    Map.of_pairs([("c", "xx"), ("free", "xx"), ("a", "xx"), ("b", "x")]),
    Map.of_pairs([("free", "")]),
    Map.of_pairs([("b", ""), ("a", "xx"), ("c", "xx")]),
  ]

  formats: Formats = Map.of_pairs([
    ("a", Format.length(1)),
    ("b", Format.length(1).required()),
    ("c", Format.length(1)),
  ])
  dirty = run(clean, Plan { rules: [omit], budget: 9, duplicates: 5, formats }, seed)
  expect dirty.misfits.map(misfit => "{misfit.source}{misfit.field}")
    == ["0c", "0a", "2b", "2a", "2c"]
}

test "day and month are swapped where that leaves a date, unless the rule ignores formats" (
  seed: Int,
) {
  (clean, born) =
    (column("born", ["03/04/2001", "25/04/2001", "04/04/2001"]), Format.date("DD/MM/YYYY"))
  dirty = run(clean, plan_for("born", born, [day_and_month], 3), seed)
  expect values_of(dirty) == ["04/03/2001", "25/04/2001", "04/04/2001"] and dirty.shortfall == 2

  careless =
    run(clean, plan_for("born", born, [Rule { ..day_and_month, ignores_formats: true }], 3), seed)
  expect values_of(careless) == ["04/03/2001", "04/25/2001", "04/04/2001"]
    and careless.shortfall == 1
}

test "day and month are found wherever the layout has them" {
  for (layout, before, after) in [
    ("YYYYMMDD", "20010403", "20010304"),
    ("MM YYYY DD", "12 2001 01", "01 2001 12"),
    ("é DD日MM月YYYY", "é 03日04月2001", "é 04日03月2001"),
  ] {
    plan = plan_for("born", Format.date(layout), [day_and_month], 1)
    expect values_of(run(column("born", [before]), plan)) == [after]
  }
}

test "day and month are only swapped in a date that fits, even by a rule that ignores formats" {
  rule = Rule { ..day_and_month, ignores_formats: each(false, true) }
  clean = column("born", ["04/25/2001", "01/12/2001", "3/4/2001", ""])
  born = Format.date("DD/MM/YYYY", latest: "2001-06-30")
  expect run(clean, plan_for("born", born, [rule], 9)).shortfall == 9

  dated = column("born", ["03/04/2001"])
  expect run(dated, plan_for("born", Format.masks(["##/##/####"]), [rule], 1)).shortfall == 1
  expect run(dated, Plan { rules: [rule], budget: 1 }).shortfall == 1
}

test "a field goes through its other choices, and a name grows to its length" (seed: Int) {
  clean: Record = Map.of_pairs([("sex", "M"), ("name", "Zoe\u{308}")])
  formats: Formats =
    Map.of_pairs([("sex", Format.choice(["M", "F", "X"])), ("name", Format.length(4))])
  dirty = run([clean], Plan { rules: [wrong_choice, repeat], budget: 5, formats }, seed)
  edits = dirty.answers[0].mistakes.flat_map(mistake => mistake.edits)
  expect edits.filter(change => change.field == "sex").map(change => change.after) is ["F", "X"]
    | ["X", "F"]
  expect dirty.records[0]["name"] is "ZZoe\u{308}" | "Zooe\u{308}" | "Zoe\u{308}e\u{308}"
  expect edits.size == 3 and dirty.shortfall == 2
}

test "any value gets each other choice equally often, however often it's listed" {
  value = each("M", "", "unlisted")
  plan = plan_for("sex", Format.choice(["M", "F", "F", "F", "M", "X", "F"]), [wrong_choice], 3000)
  made = values_of(run(column("sex", List.filled(3000, value)), Plan {
    ..plan,
    max_mistakes_per_record: 1,
  }))

  others = ["M", "F", "X"].filter(choice => choice != value)
  expect made.all(choice => others.has(choice))
  for choice in others {
    // That's about four standard deviations.
    expect (made.count(each_made => each_made == choice) - 3000 / others.size).abs() <= 110
  }
}

test "an empty choice is only made if it's listed and the formats allow it" (seed: Int) {
  (clean, listed) = (column("sex", ["M"]), Format.choice(["M", ""]))
  careless = Rule { ..wrong_choice, ignores_formats: true }
  expect values_of(run(clean, plan_for("sex", listed, [wrong_choice], 1), seed)) == [""]
  expect values_of(run(clean, plan_for("sex", listed.required(), [careless], 1), seed)) == [""]
  expect run(clean, plan_for("sex", listed.required(), [wrong_choice], 1), seed).shortfall == 1
  expect run(clean, plan_for("sex", Format.choice(["M"]), [careless], 1), seed).shortfall == 1
}

test "there's no wrong choice in a field that isn't a choice" {
  (clean, rule) =
    (column("sex", ["M"]), Rule { ..wrong_choice, ignores_formats: each(false, true) })
  expect run(clean, plan_for("sex", Format.masks(["M", "F"]), [rule], 1)).shortfall == 1
  expect run(clean, Plan { rules: [rule], budget: 1 }).shortfall == 1
}

test "a # beside an invisible sign is a digit" (seed: Int) {
  for (mask, before, after, misfits) in [
    ("###\u{200c}ام", "123\u{200c}ام", "213\u{200c}ام", 0),
    ("###\u{200c}ام", "12#\u{200c}ام", "12#\u{200c}ام", 1),
    ("##\u{200c}ام", "12\u{200c}ام", "12\u{200c}ام", 0),  // A typo moves the half-space with the 2.
    ("\u{600}###", "\u{600}123", "\u{600}132", 0),
  ] {
    dirty = run(column("x", [before]), plan_for("x", Format.masks([mask]), [transpose], 1), seed)
    expect values_of(dirty) == [after] and dirty.misfits.size == misfits
    expect dirty.shortfall == Int(after == before)
  }
}

test "the # of a keycap stands for itself" {
  clean = column("x", ["#\u{fe0f}\u{20e3}12", "5\u{fe0f}\u{20e3}12"])
  dirty = run(clean, plan_for("x", Format.masks(["#\u{fe0f}\u{20e3}##"]), [transpose], 1))
  expect dirty.misfits == [Misfit { source: 1, field: "x" }]
}

test "a layout's D may have a half-space after it, but not an accent" (seed: Int) {
  clean = column("born", ["2001/03/04\u{200c}ام"])
  persian = plan_for("born", Format.date("YYYY/MM/DD\u{200c}ام"), [day_and_month], 1)
  expect values_of(run(clean, persian, seed)) == ["2001/04/03\u{200c}ام"]

  accented = plan_for("born", Format.date("YYYY/MM/DD\u{301}"), [day_and_month], 1)
  expect run(clean, accented) fails PlanError.bad_format("born", :bad_layout)
}
