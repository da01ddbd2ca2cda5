// Checks the package against a plain model of which mistakes are possible, on small worlds where
// records often run out of them. The model shares no code with the package.

import random
import smudge { Confusions, Dependency, Dice, FieldState, Kind, Plan, Record, Rule, corrupt }
import unicode
import ./format_model { Form, any_form, signs }
import ./samples { any_text, parts, pick }

// The names are alike, so that a match on part of one, or in any case, would show.
const names: List<Text> = ["x", "x2", "X"]
const rule_names: List<Text> = ["typo", "typo again", "Typo", "a typo"]

const spaces: List<Text> = [" ", "\t", "\u{a0}", "\u{3000}", "\r\n", "\r", "\n"]

// Some have several code points. The last two are parts of those, and can join a neighbor.
const letters: List<Text> = ["a", "b", "e", "é", "e\u{301}", "🇳🇴", "👩\u{200d}🔬", "\u{301}", "🇳"]

// A piece, and what it may be mistaken for.
type Pair = (Text, Text)

const fixed_pairs: List<Pair> = [
  ("a", "b"),
  ("b", "a"),
  ("ab", "é"),
  ("é", ""),
  ("", "_"),
  ("e", "c"),
  ("e\u{301}", "é"),
  ("🇳", "N"),
  ("\n", " "),
]

// The model of a plan's formats, by field name.
type Forms = Map<Text, Form>

// A record's values since it was clean, and the rules that changed them.
data History { versions: List<Record>, rules: List<Text> }

fn characters_of(value: Str) -> List<Text> { unicode.graphemes(value).map(each => "{each}") }

// Every value that one slip of this kind could turn a value into.
fn slips(kind: Kind, pairs: [Pair], value: Str) -> List<Text> {
  characters = characters_of(value)
  var found = List<Text>()
  for start in 0..=characters.size {
    for end in start..=characters.size {
      head = characters[..start].join("")
      tail = characters[end..].join("")
      for middle in rewrites(kind, pairs, characters[start..end], characters.size) {
        found.push("{head}{middle}{tail}")
      }
    }
  }

  if kind is :swap_words { word_swaps(characters) } else { found }
}

// What a slip could put in place of this stretch of a value that has `size` characters.
fn rewrites(kind: Kind, pairs: [Pair], stretch: [Text], size: Int) -> List<Text> {
  piece = stretch.join("")
  others = pairs.filter(pair => pair.0 == piece and pair.1 != piece).map(pair => pair.1)
  match kind {
    :confuse(_) => others
    :stray(_) => others.map(other => "{other}{piece}") + others.map(other => "{piece}{other}")
    :omit if stretch.size == 1 and size > 1 => [""]
    :repeat if characters_of("{piece}{piece}") == [piece, piece] => ["{piece}{piece}"]
    :transpose if stretch.size == 2 => ["{stretch[1]}{stretch[0]}"]
    :blank if stretch.size == size => [""]
    else => []
  }
}

fn word_swaps(characters: [Text]) -> List<Text> {
  runs = characters.chunks_by(character => spaces.has(character))
  words = List.filled_by(runs.size, at => at).filter(at => not spaces.has(runs[at][0]))
  var found = List<Text>()
  for at in 1..words.size {
    var swapped = runs.map(run => run.join(""))
    swapped.swap(words[at - 1], words[at])
    found.push(swapped.join(""))
  }

  found
}

// Every value that a mistake which needs a format could turn a value into.
fn form_slips(kind: Kind, forms: Forms, field: Str, value: Str) -> List<Text> {
  form = forms.get(field) else return []
  match kind {
    :swap_day_and_month => form.day_month_swaps(value)
    :wrong_choice => form.choices()
    else => []
  }
}

// Every record that this rule could make next.
fn possible(rule: Rule, plan: Plan, pairs: [Pair], forms: Forms, history: History) -> List<Record> {
  if plan.max_mistakes_per_record == history.rules.size { return [] }
  var weight = rule.weight
  for dependency in reverse rule.dependencies {
    if history.rules.has(dependency.after) { weight = dependency.weight }
  }

  if weight == 0 { return [] }
  now = history.versions[history.versions.size - 1]
  fields = now.keys().filter(field => {
    is_touched = history.versions.any(version => version[field] != now[field])
    not plan.protected.has(field)
      and (rule.fields else names).has(field)
      and rule.field_state != (if is_touched { FieldState.clean } else { FieldState.damaged })
  })

  var found = List<Record>()
  for field in fields {
    for value in slips(rule.kind, pairs, now[field])
        + form_slips(rule.kind, forms, field, now[field]) {
      if is_new(history, field, value) { found.push(with_value(now, field, value)) }
    }

    if rule.kind is not :swap_fields { continue }
    for other in fields {
      if is_new(history, field, now[other]) and is_new(history, other, now[field]) {
        found.push(with_value(with_value(now, field, now[other]), other, now[field]))
      }
    }
  }

  found.filter(next => {
    rule.ignores_formats
      or forms.all((field, form) => next.get(field) == now.get(field) or form.accepts(next[field]))
  })
}

fn is_new(history: History, field: Str, value: Str) -> Bool {
  history.versions.all(version => version[field] != value)
}

fn with_value(take record: Record, field: Str, value: Str) -> Record {
  record[field] = value
  record
}

// A world has only a few characters, so that its values and its table often overlap.
fn any_alphabet(edit rng: random.Rng) -> List<Text> {
  rng.sample(letters, 3) + [pick(edit rng, spaces)]
}

fn any_record(edit rng: random.Rng, alphabet: [Text], fields: [Text]) -> Record {
  Map.of(fields, field => (field, any_text(edit rng, alphabet, 4)))
}

fn any_pairs(edit rng: random.Rng, alphabet: [Text]) -> List<Pair> {
  List.filled_by(
    rng.below(6),
    _ => (any_text(edit rng, alphabet, 2), any_text(edit rng, alphabet, 2)),
  )
}

// A field may be named more than once.
fn any_fields(edit rng: random.Rng) -> List<Text> {
  List.filled_by(rng.below(6), _ => pick(edit rng, names))
}

fn every_kind(pairs: [Pair]) -> List<Kind> {
  table = Confusions.of_pairs(pairs.map(pair => (pair.0[..], pair.1[..])))
  [:confuse(table), :stray(table), :omit, :repeat, :transpose, :swap_words, :blank, :swap_fields]
}

fn any_plan(edit rng: random.Rng, kinds: [Kind]) -> Plan {
  count = rng.between(1, 4)
  rules = List.filled_by(count, at => Rule {
    name: rule_names[at],
    kind: pick(edit rng, kinds),
    weight: u32(rng.below(4)),
    fields: if rng.chance(0.3) { any_fields(edit rng) } else { none },
    field_state: pick(edit rng, [FieldState.either, :either, :clean, :damaged]),
    dependencies: List.filled_by(rng.below(3), _ => Dependency {
      after: rule_names[rng.below(count)],
      weight: u32(rng.below(3)),
    }),
  })

  Plan {
    rules,
    budget: rng.below(25),
    protected: rng.sample(names, rng.below(2)),
    max_mistakes_per_record: if rng.chance(0.3) { rng.below(4) } else { none },
    duplicates: rng.below(4),
    max_duplicates_per_record: if rng.chance(0.3) { rng.below(2) } else { none },
    spares_originals: rng.chance(0.3),
    is_shuffled: rng.chance(0.5),
    min_mistakes_per_duplicate: if rng.chance(0.5) { rng.between(1, 5) } else { 0 },
  }
}

fn check_world(clean: [Record], plan: Plan, pairs: [Pair], forms: Forms, edit dice: Dice) {
  dirty = corrupt(clean, plan, edit dice)
  var misfits = List<(Int, Text)>()
  for source, record in clean {
    for field, value in record {
      if forms.has(field) and not forms[field].accepts(value) { misfits.push((source, field)) }
    }
  }

  expect dirty.misfits.map(misfit => (Int(misfit.source), misfit.field)) == misfits

  // Whether any record got a mistake that has to wait for the duplicates' first ones.
  least = plan.min_mistakes_per_duplicate
  went_on = dirty.answers.any(answer => {
    if answer.is_duplicate { answer.mistakes.size > least } else { not answer.mistakes.is_empty() }
  })

  var below_least = List<Size>()
  for at, answer in dirty.answers {
    var history = History { versions: [clean[answer.source]], rules: [] }
    var record = clean[answer.source]
    for mistake in answer.mistakes {
      for change in mistake.edits {
        expect record[change.field] == change.before
        record[change.field] = change.after
      }

      expect plan.rules.any(
        rule => rule.name == mistake.rule
          and possible(rule, plan, pairs, forms, history).has(record)
      )
      history.versions.push(record)
      history.rules.push(mistake.rule)
    }

    expect record.entry_list() == dirty.records[at].entry_list()
    is_below = answer.is_duplicate and history.rules.size < least
    if is_below { below_least.push(at) }
    if plan.spares_originals and not answer.is_duplicate {
      expect answer.mistakes.is_empty()
    } else if dirty.shortfall > 0 or is_below and went_on {
      expect plan.rules.all(rule => possible(rule, plan, pairs, forms, history).is_empty())
    }
  }

  expect dirty.duplicates_below_min == below_least
  for group in dirty.groups {
    expect group.count(at => not dirty.answers[at].is_duplicate) == 1
    if plan.max_duplicates_per_record is some(limit) { expect group.size - 1 <= limit }
    if dirty.duplicate_shortfall > 0 { expect plan.max_duplicates_per_record == group.size - 1 }
  }
}

test "every mistake is a possible one, and a shortfall means that none is left" (seed: Int) {
  var rng = random.new(seed), dice = Dice.seeded(rng.next())
  for _ in 0..5 {
    alphabet = any_alphabet(edit rng)
    pairs = any_pairs(edit rng, alphabet)
    some_names = rng.sample(names, rng.below(4))
    clean = [any_record(edit rng, alphabet, names), any_record(edit rng, alphabet, some_names)]
    check_world(clean, any_plan(edit rng, every_kind(pairs)), pairs, Map(), edit dice)
  }
}

test "the same holds with formats, and with rules that ignore them" (seed: Int) {
  var rng = random.new(seed), dice = Dice.seeded(rng.next())
  for _ in 0..5 {
    var forms = Forms(), record = Record()
    for name in names {
      (form, value) = any_form(edit rng)
      record[name] = value
      if rng.chance(0.8) { forms[name] = form }
    }

    alphabet = rng.sample(signs, 4)
    pairs = any_pairs(edit rng, alphabet)
    some_names = rng.sample(names, rng.below(4))
    clean = [record, any_record(edit rng, alphabet, some_names)]
    var plan = any_plan(edit rng, every_kind(pairs) + [Kind.swap_day_and_month, :wrong_choice])
    for name, form in forms { plan.formats[name] = form.format() }
    for edit rule in plan.rules { rule.ignores_formats = rng.chance(0.25) }
    check_world(clean, plan, pairs, forms, edit dice)
  }
}

test "any value gets exactly the possible mistakes that fit its format" (seed: Int) {
  var rng = random.new(seed)
  (form, value) = any_form(edit rng)
  pairs = any_pairs(edit rng, signs)
  clean: Record = Map.of_pairs([("x", value)])
  forms: Forms = Map.of_pairs([("x", form)])
  for kind in every_kind(pairs) + [Kind.swap_day_and_month, :wrong_choice] {
    rule = Rule { name: "only", kind, ignores_formats: rng.chance(0.25) }
    plan = Plan { rules: [rule], budget: 1, formats: Map.of_pairs([("x", form.format())]) }
    expected = possible(rule, plan, pairs, forms, History { versions: [clean], rules: [] })
    var made = Set<Text>()
    for number in 0..slips(kind, pairs, value).size + form.choices().size + 1 {
      var dice = Dice.of_numbers(List.filled(200, u64(number)))
      dirty = corrupt([clean], plan, edit dice)
      expect dirty.shortfall == Int(expected.is_empty())
      if dirty.shortfall == 0 { made.add(dirty.records[0]["x"]) }
    }

    expect made == Set.of(expected.map(record => record["x"]))
  }
}

test "every possible mistake is sometimes made" {
  clean: Record = Map.of_pairs([("x", "ab é  b"), ("x2", "aab"), ("X", "")])
  rule = Rule { name: "only", kind: every_kind(fixed_pairs)[each(0..8)] }
  plan = Plan { rules: [rule], budget: 600, duplicates: 599, max_mistakes_per_record: 1 }
  var dice = Dice.seeded(1)
  made = corrupt([clean], plan, edit dice).records
  expected = possible(rule, plan, fixed_pairs, Map(), History { versions: [clean], rules: [] })
  expect Set.of(made.map(record => record.values()))
    == Set.of(expected.map(record => record.values()))
}

// Expects the dice to lead to just the values that the model does, and to a shortfall if there's
// none.
fn check_value(kind: Kind, pairs: [Pair], value: Str) {
  expected = slips(kind, pairs, value).filter(slip => slip != value)
  plan = Plan { rules: [Rule { name: "only", kind }], budget: 1 }
  clean: Record = Map.of_pairs([("x", value)])
  var made = Set<Text>()
  for number in 0..=expected.size + 2 {
    var dice = Dice.of_numbers(List.filled(20, u64(number)))
    dirty = corrupt([clean], plan, edit dice)
    expect dirty.shortfall == Int(expected.is_empty())
    if dirty.shortfall == 0 { made.add(dirty.records[0]["x"]) }
  }

  expect made == Set.of(expected)
}

test "every value of up to three characters gets exactly the possible slips" {
  set_time_limit(120s)
  kind = every_kind(fixed_pairs)[each(0..7)]
  alphabet = letters + spaces
  var values: List<Text> = [""]
  for _ in 0..3 {
    values = [""] + values.flat_map(value => alphabet.map(last => "{value}{last}"))
  }

  for value in values { check_value(kind, fixed_pairs, value) }
}

test "a longer value gets exactly the possible slips, with any table" (seed: Int) {
  var rng = random.new(seed)
  alphabet = any_alphabet(edit rng)
  pairs = any_pairs(edit rng, alphabet)
  value = any_text(edit rng, alphabet, 12)
  for kind in every_kind(pairs) { check_value(kind, pairs, value) }
}

// The last two end in a part that joins what comes next.
const joining: List<Text> = parts + [" ", "👩\u{200d}", "क्"]

// This doesn't use the model, which could share a slip that makes values grow out of hand. It
// doesn't hold with a loose joiner or virama, as edges.tests and the question in NOTES.md show.
test "no mistake adds more text than the original and the table have supplied" (seed: Int) {
  var rng = random.new(seed), dice = Dice.seeded(rng.next())
  alphabet = rng.sample(joining.filter(part => part is not ("\u{200d}" | "\u{94d}")), 3)
  pairs = any_pairs(edit rng, alphabet)
  longest = pairs.map(pair => pair.1.size).max() else 0
  clean = any_record(edit rng, alphabet, ["x"])
  for first in every_kind(pairs) {
    second = pick(edit rng, every_kind(pairs))
    rules = [Rule { name: "first", kind: first, weight: 3 }, Rule { name: "second", kind: second }]
    dirty = corrupt([clean], Plan { rules, budget: 16 }, edit dice)
    for at, mistake in dirty.answers[0].mistakes {
      added = mistake.edits.sum(change => change.after.size - change.before.size)
      expect added <= clean["x"].size + (at + 1) * longest
    }
  }
}

test "a repeat makes any value just one character longer" (seed: Int) {
  var rng = random.new(seed), dice = Dice.seeded(rng.next())
  clean = any_record(edit rng, joining, names)
  plan = Plan { rules: [Rule { name: "repeat", kind: :repeat }], budget: 8 }
  for mistake in corrupt([clean], plan, edit dice).answers[0].mistakes {
    change = mistake.edits[0]
    expect unicode.grapheme_count(change.after) == unicode.grapheme_count(change.before) + 1
  }
}

test "any text can be damaged and restored, the same way each time" (
  clean: List<Record>,
  table: List<Pair>,
  seed: Int,
) {
  kinds = every_kind(fixed_pairs) + every_kind(table)[..2]
  rules = List.filled_by(kinds.size, at => Rule { name: "rule {at}", kind: kinds[at] })
  plan = Plan { rules, budget: 30, duplicates: 2 }
  var dice = Dice.seeded(seed), same_dice = Dice.seeded(seed)
  dirty = corrupt(clean, plan, edit dice)
  expect corrupt(clean, plan, edit same_dice) == dirty
  for at, answer in dirty.answers {
    expect smudge.undo(dirty.records[at], answer.mistakes).entry_list()
      == clean[answer.source].entry_list()
  }
}
