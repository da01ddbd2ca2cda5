// People keep seeds in their own tests, so what a seed gives mustn't change.

import codec
import json
import random
import sha256
import smudge { Confusions, Dependency, Dice, Format, Formats, Plan, Record, Rule, corrupt }

const values: List<Text> = ["", "", "7", "Ann", "Zoe\u{308} Ng", "03/04/2001", "10 Mill Lane"]
const keyboard = Confusions.of_keyboard(["1234567890", "qwertyuiop", "asdfghjkl", "zxcvbnm"])

const rules: List<Rule> = [
  Rule { name: "swap fields", kind: :swap_fields, weight: 4 },
  Rule {
    name: "blank",
    kind: :blank,
    dependencies: [Dependency { after: "swap fields", weight: 5 }],
  },
  Rule { name: "omit", kind: :omit, fields: ["a", "a", "b"] },
  Rule { name: "swap words", kind: :swap_words },
  Rule { name: "transpose", kind: :transpose, field_state: :clean },
  Rule { name: "confuse", kind: :confuse(keyboard), weight: 2 },
  Rule { name: "stray", kind: :stray(keyboard), field_state: :damaged },
  Rule { name: "repeat", kind: :repeat },
]

fn any_records(edit rng: random.Rng) -> List<Record> {
  List.filled_by(30, _ => {
    Map.of(["id", "a", "b", "c"], field => ("{field}", values[rng.below(values.size)]))
  })
}

// The digest was taken from the package as it was before there were formats. The runs share their
// dice, so one that used more or fewer numbers would change the rest.
test "a plan without formats gives what it always has" {
  var rng = random.new(1), dice = Dice.seeded(2), digest = sha256.Sha256.new()
  for count in 1..=rules.size {
    clean = any_records(edit rng)
    plan = Plan { rules: copy rules[..count], budget: 300, duplicates: 10, protected: ["id"] }
    dirty = corrupt(clean, plan, edit dice)
    digest.add(json.encode(dirty.records) + json.encode(dirty.answers) + "{dirty.groups}")
  }

  expect codec.hex(digest.digest())
    == "a62eb04c829204405caba620d6754d63ba012875be03020767eb4a418d4c7f02"
}

// This digest was taken before a plan could give its duplicates a least number of mistakes. The
// runs try every mix of five options, and some spend their budget while others can't.
test "a plan whose least is 0 gives what it always has" {
  var rng = random.new(3), dice = Dice.seeded(4), digest = sha256.Sha256.new()
  formats: Formats = Map.of_pairs([
    ("a", Format.date("DD/MM/YYYY")),
    ("b", Format.choice(values)),
    ("c", Format.length(4).required()),
  ])

  with_formats = rules + [
    Rule { name: "day and month", kind: :swap_day_and_month },
    Rule { name: "wrong choice", kind: :wrong_choice },
  ]

  for mix in 0..32 {
    plan = Plan {
      rules: with_formats,
      budget: 100,
      duplicates: 40,
      protected: ["id"],
      formats: if (mix & 1) == 0 { Map() } else { formats },
      max_mistakes_per_record: if (mix & 2) == 0 { none } else { 2 },
      max_duplicates_per_record: if (mix & 4) == 0 { none } else { 1 },
      spares_originals: (mix & 8) == 0,
      is_shuffled: (mix & 16) == 0,
    }

    dirty = corrupt(any_records(edit rng), plan, edit dice)
    digest.add(json.encode(dirty.records) + json.encode(dirty.answers) + "{dirty.groups}")
  }

  expect codec.hex(digest.digest())
    == "7ca673b27eba814b152e6b419441531ddf4ade9c291b77dfa397b517c4df8295"
}
