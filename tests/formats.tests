// Checks what formats do to a whole run, as a user of the package sees it.

import smudge { Dice, Dirty, Format, Plan, PlanError, Record, Rule, corrupt }

fn run(clean: [Record], plan: Plan, seed: Int = 1) -> Dirty {
  var dice = Dice.seeded(seed)
  corrupt(clean, Plan { ..plan, is_shuffled: false }, edit dice)
}

// A record for each value, with just this field.
fn column(field: Str, values: [Text]) -> List<Record> {
  values.map(value => Map.of_pairs([("{field}", value)]))
}

fn plan_for(field: Str, format: Format, rules: [Rule], budget: Size) -> Plan {
  Plan { rules, budget, formats: Map.of_pairs([("{field}", format)]) }
}

test "a bad format is refused by its field's name, even with no records" {
  clean = column("born", ["1990"])[..each(0, 1)]
  expect run(clean, plan_for("born", Format.whole_number(5, 4), [], 0)) fails PlanError.bad_format(
    "born",
    :backwards_range,
  )
  expect run(clean, plan_for("born", Format.choice([]), [], 0)) fails PlanError.bad_format(
    "born",
    :no_choices,
  )
  expect "{PlanError.bad_format("born", :no_choices)}"
    == `the format of the field "born" has no choices`
}

test "a format's field has to be in some record, if there are any" {
  plan = plan_for("bron", Format.length(10), [], 0)
  expect run(column("born", ["1990"]), plan) fails PlanError.unknown_field("bron")
  expect run(column("born", ["1990"]) + column("bron", [""]), plan) succeeds
  expect run([], plan) succeeds
}
