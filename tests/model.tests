// Checks the package against a plain model of which mistakes are possible, on small worlds where
// records often run out of them. The model shares no code with the package.

import random
import smudge { Confusions, Dependency, Dice, FieldState, Kind, Plan, Record, Rule, corrupt }

// The names are alike, so that a match on part of one, or in any case, would show.
const names: List<Text> = ["x", "x2", "X"]
const rule_names: List<Text> = ["typo", "typo again", "Typo", "a typo"]

const pairs: List<(Str, Str)> = [("a", "b"), ("b", "a"), ("ab", "é"), ("é", "")]

// A record's values since it was clean, and the rules that changed them.
data History { versions: List<Record>, rules: List<Text> }

// Every value that one slip of this kind could turn a value into.
fn slips(kind: Kind, value: Str) -> List<Text> {
  letters = value.char_list().map(letter => "{letter}")
  var found = List<Text>()
  for at, letter in letters {
    head = letters[..at].join("")
    from_here = letters[at..].join("")
    tail = letters[at + 1..].join("")
    match kind {
      :omit => if letters.size > 1 { found.push("{head}{tail}") }
      :repeat => found.push("{head}{letter}{from_here}")
      :transpose => if letters.get(at + 1) is some(next) {
        found.push("{head}{next}{letter}{letters[at + 2..].join("")}")
      }
      :confuse(_) => for (piece, other) in pairs {
        if from_here.strip_prefix(piece) is some(rest) { found.push("{head}{other}{rest}") }
      }
      :stray(_) => for (piece, other) in pairs {
        rest = from_here.strip_prefix(piece) else continue
        found.push("{head}{other}{piece}{rest}")
        found.push("{head}{piece}{other}{rest}")
      }
      :blank => found.push("")
      :swap_words | :swap_fields => {}
    }
  }

  if kind is :swap_words { word_swaps(value) } else { found }
}

fn word_swaps(value: Str) -> List<Text> {
  parts = value.split(' ').list()
  words = List.filled_by(parts.size, at => at).filter(at => parts[at] != "")
  var found = List<Text>()
  for at in 1..words.size {
    var swapped = copy parts
    swapped.swap(words[at - 1], words[at])
    found.push(swapped.join(" "))
  }

  found
}

// Every record that this rule could make next.
fn possible(rule: Rule, plan: Plan, history: History) -> List<Record> {
  if plan.max_mistakes_per_record == history.rules.size { return [] }
  var weight = rule.weight
  for dependency in reverse rule.dependencies {
    if history.rules.has(dependency.after) { weight = dependency.weight }
  }

  if weight == 0 { return [] }
  now = history.versions[history.versions.size - 1]
  fields = now.keys().filter(field => {
    is_touched = history.versions.any(version => version[field] != now[field])
    not plan.protected.has(field)
      and (rule.fields else names).has(field)
      and rule.field_state != (if is_touched { FieldState.clean } else { FieldState.damaged })
  })

  var found = List<Record>()
  for field in fields {
    for value in slips(rule.kind, now[field]) {
      if is_new(history, field, value) { found.push(with_value(now, field, value)) }
    }

    if rule.kind is not :swap_fields { continue }
    for other in fields {
      if is_new(history, field, now[other]) and is_new(history, other, now[field]) {
        found.push(with_value(with_value(now, field, now[other]), other, now[field]))
      }
    }
  }

  found
}

fn is_new(history: History, field: Str, value: Str) -> Bool {
  history.versions.all(version => version[field] != value)
}

fn with_value(take record: Record, field: Str, value: Str) -> Record {
  record[field] = value
  record
}

fn pick<T: Copy>(edit rng: random.Rng, items: [T]) -> T { items[rng.below(items.size)] }

fn any_record(edit rng: random.Rng, fields: [Text]) -> Record {
  Map.of(
    fields,
    field => (
      field,
      List.filled_by(rng.below(5), _ => pick(edit rng, ["a", "b", "é", " "])).join(""),
    ),
  )
}

// A field may be named more than once.
fn any_fields(edit rng: random.Rng) -> List<Text> {
  List.filled_by(rng.below(6), _ => pick(edit rng, names))
}

fn every_kind() -> List<Kind> {
  table = Confusions.of_pairs(pairs)
  [:confuse(table), :stray(table), :omit, :repeat, :transpose, :swap_words, :blank, :swap_fields]
}

fn any_plan(edit rng: random.Rng) -> Plan {
  count = rng.between(1, 4)
  rules = List.filled_by(count, at => Rule {
    name: rule_names[at],
    kind: pick(edit rng, every_kind()),
    weight: u32(rng.below(4)),
    fields: if rng.chance(0.3) { any_fields(edit rng) } else { none },
    field_state: pick(edit rng, [FieldState.either, :either, :clean, :damaged]),
    dependencies: List.filled_by(rng.below(3), _ => Dependency {
      after: rule_names[rng.below(count)],
      weight: u32(rng.below(3)),
    }),
  })

  Plan {
    rules,
    budget: rng.below(25),
    protected: rng.sample(names, rng.below(2)),
    max_mistakes_per_record: if rng.chance(0.3) { rng.below(4) } else { none },
    duplicates: rng.below(4),
    max_duplicates_per_record: if rng.chance(0.3) { rng.below(2) } else { none },
    spares_originals: rng.chance(0.3),
    is_shuffled: rng.chance(0.5),
  }
}

fn check_world(clean: [Record], plan: Plan, edit dice: Dice) {
  dirty = corrupt(clean, plan, edit dice)
  for at, answer in dirty.answers {
    var history = History { versions: [clean[answer.source]], rules: [] }
    var record = clean[answer.source]
    for mistake in answer.mistakes {
      for change in mistake.edits {
        expect record[change.field] == change.before
        record[change.field] = change.after
      }

      expect plan.rules.any(
        rule => rule.name == mistake.rule and possible(rule, plan, history).has(record)
      )
      history.versions.push(record)
      history.rules.push(mistake.rule)
    }

    expect record.entry_list() == dirty.records[at].entry_list()
    if plan.spares_originals and not answer.is_duplicate {
      expect answer.mistakes.is_empty()
    } else if dirty.shortfall > 0 {
      expect plan.rules.all(rule => possible(rule, plan, history).is_empty())
    }
  }

  for group in dirty.groups {
    expect group.count(at => not dirty.answers[at].is_duplicate) == 1
    if plan.max_duplicates_per_record is some(limit) { expect group.size - 1 <= limit }
    if dirty.duplicate_shortfall > 0 { expect plan.max_duplicates_per_record == group.size - 1 }
  }
}

test "every mistake is a possible one, and a shortfall means that none is left" (seed: Int) {
  var rng = random.new(seed), dice = Dice.seeded(rng.next())
  for _ in 0..5 {
    clean = [any_record(edit rng, names), any_record(edit rng, rng.sample(names, rng.below(4)))]
    check_world(clean, any_plan(edit rng), edit dice)
  }
}

test "every possible mistake is sometimes made" {
  clean: Record = Map.of_pairs([("x", "ab é  b"), ("x2", "aab"), ("X", "")])
  rule = Rule { name: "only", kind: every_kind()[each(0..8)] }
  plan = Plan { rules: [rule], budget: 300, duplicates: 299, max_mistakes_per_record: 1 }
  var dice = Dice.seeded(1)
  made = corrupt([clean], plan, edit dice).records
  expected = possible(rule, plan, History { versions: [clean], rules: [] })
  expect Set.of(made.map(record => record.values()))
    == Set.of(expected.map(record => record.values()))
}

test "any text can be damaged and restored, the same way each time" (
  clean: List<Record>,
  table: List<(Text, Text)>,
  seed: Int,
) {
  confusions = Confusions.of_pairs(table.map(pair => (pair.0[..], pair.1[..])))
  kinds = every_kind() + [Kind.confuse(confusions), Kind.stray(confusions)]
  rules = List.filled_by(kinds.size, at => Rule { name: "rule {at}", kind: kinds[at] })
  plan = Plan { rules, budget: 30, duplicates: 2 }
  var dice = Dice.seeded(seed), same_dice = Dice.seeded(seed)
  dirty = corrupt(clean, plan, edit dice)
  expect corrupt(clean, plan, edit same_dice) == dirty
  for at, answer in dirty.answers {
    expect smudge.undo(dirty.records[at], answer.mistakes).entry_list()
      == clean[answer.source].entry_list()
  }
}
