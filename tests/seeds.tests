// People keep seeds in their own tests, so what a seed gives mustn't change.

import codec
import json
import random
import sha256
import smudge {
  Confusions, Dependency, Dice, FieldState, Format, Formats, Kind, Plan, Record, Rule, corrupt,
}
import ./samples { pick }

const values: List<Text> = ["", "", "7", "Ann", "Zoe\u{308} Ng", "03/04/2001", "10 Mill Lane"]
const keyboard = Confusions.of_keyboard(["1234567890", "qwertyuiop", "asdfghjkl", "zxcvbnm"])

const rules: List<Rule> = [
  Rule { name: "swap fields", kind: :swap_fields, weight: 4 },
  Rule {
    name: "blank",
    kind: :blank,
    dependencies: [Dependency { after: "swap fields", weight: 5 }],
  },
  Rule { name: "omit", kind: :omit, fields: ["a", "a", "b"] },
  Rule { name: "swap words", kind: :swap_words },
  Rule { name: "transpose", kind: :transpose, field_state: :clean },
  Rule { name: "confuse", kind: :confuse(keyboard), weight: 2 },
  Rule { name: "stray", kind: :stray(keyboard), field_state: :damaged },
  Rule { name: "repeat", kind: :repeat },
]

fn any_records(edit rng: random.Rng) -> List<Record> {
  List.filled_by(30, _ => {
    Map.of(["id", "a", "b", "c"], field => ("{field}", values[rng.below(values.size)]))
  })
}

// The digest was taken from the package as it was before there were formats. The runs share their
// dice, so one that used more or fewer numbers would change the rest.
test "a plan without formats gives what it always has" {
  var rng = random.new(1), dice = Dice.seeded(2), digest = sha256.Sha256.new()
  for count in 1..=rules.size {
    clean = any_records(edit rng)
    plan = Plan { rules: copy rules[..count], budget: 300, duplicates: 10, protected: ["id"] }
    dirty = corrupt(clean, plan, edit dice)
    digest.add(json.encode(dirty.records) + json.encode(dirty.answers) + "{dirty.groups}")
  }

  expect codec.hex(digest.digest())
    == "a62eb04c829204405caba620d6754d63ba012875be03020767eb4a418d4c7f02"
}

// This digest was taken before a plan could give its duplicates a least number of mistakes. The
// runs try every mix of five options, and some spend their budget while others can't.
test "a plan whose least is 0 gives what it always has" {
  var rng = random.new(3), dice = Dice.seeded(4), digest = sha256.Sha256.new()
  formats: Formats = Map.of_pairs([
    ("a", Format.date("DD/MM/YYYY")),
    ("b", Format.choice(values)),
    ("c", Format.length(4).required()),
  ])

  with_formats = rules + [
    Rule { name: "day and month", kind: :swap_day_and_month },
    Rule { name: "wrong choice", kind: :wrong_choice },
  ]

  for mix in 0..32 {
    plan = Plan {
      rules: with_formats,
      budget: 100,
      duplicates: 40,
      protected: ["id"],
      formats: if (mix & 1) == 0 { Map() } else { formats },
      max_mistakes_per_record: if (mix & 2) == 0 { none } else { 2 },
      max_duplicates_per_record: if (mix & 4) == 0 { none } else { 1 },
      spares_originals: (mix & 8) == 0,
      is_shuffled: (mix & 16) == 0,
    }

    dirty = corrupt(any_records(edit rng), plan, edit dice)
    digest.add(json.encode(dirty.records) + json.encode(dirty.answers) + "{dirty.groups}")
  }

  expect codec.hex(digest.digest())
    == "7ca673b27eba814b152e6b419441531ddf4ade9c291b77dfa397b517c4df8295"
}

const odd_values: List<Text> =
  values + ["form", "from", "Anne", "12345", "क्षमा", "🇳🇴🇳", "a\r\n👩", "to me, or not to me"]

fn any_format(edit rng: random.Rng) -> Format {
  format = match rng.below(6) {
    0 => Format.masks(["#####", "@@@@"])
    1 => Format.date("DD/MM/YYYY")
    2 => Format.whole_number(0, 20_000)
    3 => Format.choice(rng.sample(odd_values, rng.between(1, 8)))
    else => Format.length(pick(edit rng, [1, 2, 3, 4, 5, 18, 19]))
  }

  if rng.chance(0.3) { format.required() } else { format }
}

fn any_table(edit rng: random.Rng) -> Confusions {
  var table = if rng.chance(0.5) { keyboard } else { Confusions() }
  parts: List<Text> = ["", "e", "n", "me", "1", "\u{301}", "🇳", "\u{94d}", "\u{200d}👩"]
  for _ in 0..rng.below(6) { table.add(pick(edit rng, parts), pick(edit rng, parts)) }
  for at in 0..pick(edit rng, [0, 0, 30]) { table.add("", "w{at}") }
  table
}

fn any_rule(edit rng: random.Rng, name: Str, fields: [Text]) -> Rule {
  table = any_table(edit rng)
  kinds = [Kind.confuse(table), :stray(table), :swap_day_and_month, :wrong_choice]
    + rules.map(rule => rule.kind)

  named = List.filled_by(rng.below(2 * fields.size), _ => pick(edit rng, fields))
  Rule {
    name,
    kind: pick(edit rng, kinds),
    weight: u32(rng.between(1, 4)),
    fields: if rng.chance(0.3) { named } else { none },
    field_state: pick(edit rng, [FieldState.either, :either, :clean, :damaged]),
    ignores_formats: rng.chance(0.1),
  }
}

// Its records are narrow or wide, and its rules often find nothing in most of their fields.
fn any_run(edit rng: random.Rng) -> (List<Record>, Plan) {
  fields = List.filled_by(pick(edit rng, [1, 3, 40, 70]), at => "field {at}")
  (usual, variety) = (pick(edit rng, odd_values), pick(edit rng, [0.0, 0.1, 1.0]))
  clean: List<Record> = [fields, rng.sample(fields, rng.below(fields.size + 1))].map(names => {
    Map.of(
      names,
      name => (name, if rng.chance(variety) { pick(edit rng, odd_values) } else { usual }),
    )
  })

  (common, share) = (any_format(edit rng), pick(edit rng, [0.0, 0.9, 1.0]))
  var formats = Formats()
  for field in fields {
    if rng.chance(share) {
      formats[field] = if rng.chance(variety) { any_format(edit rng) } else { common }
    }
  }

  plan = Plan {
    rules: List.filled_by(rng.between(1, 5), at => any_rule(edit rng, "rule {at}", fields)),
    budget: rng.below(3 * fields.size + 10),
    protected: rng.sample(fields, rng.below(3)),
    formats,
    duplicates: rng.below(2),
    min_mistakes_per_duplicate: rng.below(3),
  }

  (clean, plan)
}

// This digest was taken from a search that listed every field and slip, and drew them one by one.
// Where a list of numbers runs out is part of it.
test "a search that often finds nothing gives what it always has" {
  set_time_limit(120s)
  var rng = random.new(5), dice = Dice.seeded(6), digest = sha256.Sha256.new()
  for _ in 0..200 {
    (clean, plan) = any_run(edit rng)
    digest.add(json.encode(corrupt(clean, plan, edit dice)))
    var listed = Dice.of_numbers(List.filled_by(rng.below(3000), _ => rng.next()))
    for _ in 0..2 {
      digest.add(json.encode(corrupt(clean, plan, edit listed)) catch e { "{e}" })
    }
  }

  expect codec.hex(digest.digest())
    == "abbbc8faa0764d3d7b8b1d1489b5fb030ed73e3af8b0cfe90191a733635aa780"
}
