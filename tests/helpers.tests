// What the tests of several files share.

import smudge { Dice, Dirty, Plan, Record, corrupt }

pub fn run(clean: [Record], plan: Plan, seed: Int = 1) -> Dirty {
  run_with(clean, plan, Dice.seeded(seed))
}

pub fn run_with(clean: [Record], plan: Plan, take dice: Dice) -> Dirty {
  corrupt(clean, plan, edit dice)
}

// A record for each value, with just this field.
pub fn column(field: Str, values: [Text]) -> List<Record> {
  values.map(value => Map.of_pairs([("{field}", value)]))
}

pub fn mistake_counts(dirty: Dirty) -> List<Int> {
  dirty.answers.map(answer => answer.mistakes.size)
}

// Each record's values, with commas between them.
pub fn values_of(dirty: Dirty) -> List<Text> {
  dirty.records.map(record => record.values().join(","))
}
