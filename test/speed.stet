// Checks that the search is quick, by giving a time limit to plans in which a record has a great
// many fields or slips to choose from, or very few that fit.

import codec
import json
import random
import sha256
import smudge { Confusions, Dirty, FieldState, Format, Formats, Kind, Plan, Record, Rule }
import unicode
import ../tests/runner { WrongResult, run_timed }
import ../tests/samples { pick }

fn in_order(take rules: List<Rule>, budget: Size, take formats: Formats = Map()) -> Plan {
  Plan { rules, budget, formats, is_shuffled: false }
}

fn rules_of(kinds: [Kind]) -> List<Rule> {
  List.filled_by(kinds.size, at => Rule { name: "rule {at}", kind: kinds[at] })
}

// The digests were taken from a search that listed every field and slip, and drew them one by one.
fn run_pinned(case: Str, clean: [Record], plan: Plan, digest: Str) -> Dirty {
  dirty = run_timed(case, clean, plan, limit: 10s)
  var made = sha256.Sha256.new()
  made.add(json.encode(dirty.answers))
  if dirty.shortfall > 0 or not codec.hex(made.digest()).starts_with(digest) {
    fail WrongResult { case }
  }

  dirty
}

fn addresses() -> List<Record> {
  List.filled_by(1000, row => Map.of_pairs([
    ("address", "{row} Station Road, Little Walden, Essex"),
  ]))
}

// A table in which this piece may be any of 50,000 words.
fn dictionary(piece: Str) -> Confusions {
  var table = Confusions()
  for at in 0..50_000 { table.add(piece, "word{at}") }
  table
}

fn words_from_a_dictionary() {
  plan = in_order(rules_of([:confuse(dictionary(""))]), 3000)
  _ = run_pinned("a dictionary", addresses(), plan, "ccf353faa3ab9839")

  // Its 50 million slips would take seconds, and gigabytes, to list.
  long: Record = Map.of_pairs([("address", "a".repeat(1000))])
  _ = run_timed("a dictionary and a long value", [long], Plan { ..plan, budget: 1 }, limit: 500ms)
}

// A mistake shouldn't cost more for the alternatives that aren't drawn.
fn large_tables(edit rng: random.Rng) {
  for piece in ["", "e", " ", "Road"] {
    table = dictionary(piece)
    for kind in [Kind.confuse(table), :stray(table)] {
      var plan = in_order(rules_of([kind]), 300)
      if rng.chance(0.5) { plan.formats["address"] = Format.length(200) }
      if rng.chance(0.5) {
        plan.rules.push(Rule { name: "transpose", kind: :transpose })
      }

      _ = run_timed("a large table for \"{piece}\"", addresses(), plan, limit: 1s)
    }
  }
}

// A dictionary's rule is drawn for the other fields too, whose formats have no room for a word.
fn dictionary_among_formats() {
  for (format, values) in [
    (Format.masks(["#####"]), List.filled_by(1000, at => (37 * at).zero_pad(5))),
    (Format.date("YYYY-MM-DD"), List.filled_by(1000, at => "{1000 + at}-03-04")),
    (Format.whole_number(0, 9999), List.filled_by(1000, at => "{at}")),
    (Format.masks(["##", "##-#####"]), List.filled_by(1000, at => "1{at % 3}")),
    (Format.choice(["M", "F"]), List.filled_by(1000, at => "{["M", "F"][at % 2]}")),
  ] {
    var clean = addresses()
    for at, value in values { clean[at]["other"] = value }
    formats: Formats = Map.of_pairs([("other", format)])
    plan = in_order(rules_of([:confuse(dictionary(""))]), 3000, formats)
    _ = run_timed("a dictionary and a field like {values[0]}", clean, plan, limit: 2s)
  }
}

const russian_note = "Клиент звонил по поводу счета и просил перезвонить в понедельник. "
const russian_keys = Confusions.of_keyboard(["йцукенгшщзхъ", "фывапролджэ", "ячсмитьбю"])

// The text, over and over, cut off at this many characters.
fn cut_off(text: Str, length: Size) -> Text {
  unicode.first_graphemes(text.repeat(length / unicode.grapheme_count(text) + 1), length)
}

fn notes_at_their_limit(count: Size, limit: Size, budget: Size, digest: Str) {
  case = "notes at a limit of {limit}"
  record: Record = Map.of_pairs([("name", "Иванов"), ("note", cut_off(russian_note, limit))])
  formats: Formats = Map.of_pairs([("note", Format.length(limit))])
  plan = in_order(rules_of([:stray(russian_keys)]), budget, formats)
  dirty = run_pinned(case, List.filled(count, record), plan, digest)
  if dirty.records.any(made => made["note"] != record["note"]) { fail WrongResult { case } }
}

// Some text, and a row of keys that can be found in it.
const scripts: List<(Text, Text)> = [
  ("The client rang about the bill.\r\n", "etaoinshrdlu"),
  (russian_note, "оеаинтсрвл"),
  ("Le cafe\u{301} a e\u{301}te\u{301} paye\u{301} 🇫🇷 👩\u{200d}🔬. ", "ae\u{301}cfpty"),
  ("ग्राहक ने बिल के बारे में फोन किया और कल जगत् ", "कलनहरजग"),
  ("고객이 청구서에 대해 전화했습니다. ", "고객이청구서에"),
]

// Finding that a slip is too long shouldn't take a count of the whole value. No two notes are the
// same, and some records have nothing else to damage.
fn long_values_at_their_limits(edit rng: random.Rng) {
  for (text, row) in scripts {
    keys = Confusions.of_keyboard([row])
    for kind in [Kind.stray(keys), :repeat, :confuse(keys), :omit, :transpose, :swap_words] {
      // Only a value that's already too long has no room for the last four.
      limit = 4000
        - if kind is :stray(_) | :repeat { rng.below(2) } else { pick(edit rng, [2, 500]) }
      clean: List<Record> = List.filled_by(20, at => Map.of_pairs([
        ("name", if rng.chance(0.5) { row } else { "" }),
        ("note", cut_off("{at} {text}", 4000)),
      ]))

      formats: Formats = Map.of_pairs([("note", Format.length(limit))])
      plan = in_order(rules_of([kind]), 40, formats)
      _ = run_timed("{row} at a limit of {limit}", clean, plan, limit: 1s)
    }
  }

  for limit in [37, 42, 60] {
    formats: Formats = Map.of_pairs([("address", Format.length(limit))])
    table = dictionary("")
    kind = pick(edit rng, [Kind.confuse(table), :stray(table)])
    plan = in_order(rules_of([kind]), 3000, formats)
    _ = run_timed("a dictionary at a limit of {limit}", addresses(), plan, limit: 10s)
  }
}

fn genes(count: Size) -> List<Record> {
  List.filled_by(count, row => {
    Map.of_pairs(List.filled_by(20_000, at => ("gene{at}", "{100 + (row + at) % 900}.25")))
  })
}

fn wide_records() {
  plan = in_order(rules_of([:transpose, :omit]), 200_000)
  _ = run_pinned("wide records", genes(100), plan, "7febd695448390d4")
}

// A mistake shouldn't cost more for the fields that aren't drawn, however its rule narrows them.
fn wide_records_with_any_rule(edit rng: random.Rng) {
  clean = genes(10)
  names = clean[0].keys()
  digits = Confusions.of_keyboard(["1234567890"])
  for kind in [Kind.confuse(digits), :repeat, :blank, :swap_fields] {
    for field_state in FieldState.all {
      fields = if rng.chance(0.5) { rng.sample(names, 15_000) + names[..5000] } else { none }
      rules = rules_of([:transpose]) + [Rule { name: "any", kind, fields, field_state }]
      var plan = in_order(rules, 20_000)
      plan.protected = rng.sample(names, pick(edit rng, [0, 1, 5000]))
      _ = run_timed("wide records, {field_state} fields", clean, plan, limit: 2s)
    }
  }
}

const keyboard = Confusions.of_keyboard(["qwertyuiop", "asdfghjkl", "zxcvbnm"])

const opinions: List<Text> = [
  "Strongly disagree",
  "Somewhat disagree",
  "Neither agree nor disagree",
  "Somewhat agree",
  "Strongly agree",
]

// Records of 100 fields, with a value for each record and field.
fn survey(count: Size, answer: fn(Size, Size) -> Text) -> List<Record> {
  List.filled_by(count, row => {
    Map.of_pairs(List.filled_by(100, at => ("question {at}", answer(row, at))))
  })
}

fn survey_with_typo_rules() {
  case = "a survey with typo rules"
  clean = survey(10_000, (row, at) => opinions[(row + at) % 5])
  formats = Map.of(clean[0].keys(), field => (field, Format.choice(opinions)))
  rules = rules_of([:confuse(keyboard), :stray(keyboard), :omit, :transpose, :wrong_choice])
  dirty = run_pinned(case, clean, in_order(rules, 100_000, formats), "ead3cda76df843db")
  if dirty.answers.any(answer => answer.mistakes.any(mistake => mistake.rule != "rule 4")) {
    fail WrongResult { case }
  }
}

// A rule that has found nothing in a field, or in one of its choices, shouldn't search it again.
fn rules_that_seldom_apply(edit rng: random.Rng) {
  typos = rules_of([:confuse(keyboard), :stray(keyboard), :omit, :repeat, :transpose, :swap_words])
  for repeats in [1, 2, 8] {
    for has_comment in [false, true] {
      choices =
        List.filled_by(100, at => opinions.map(opinion => "{opinion} (Q{at}) ".repeat(repeats)))
      clean = survey(1000, (_, at) => pick(edit rng, choices[at]))
      var formats =
        Map.of_pairs(List.filled_by(100, at => ("question {at}", Format.choice(choices[at]))))
      if has_comment { formats.swap_remove("question 99") }
      rules = typos.map(rule => Rule { ..rule, weight: pick(edit rng, [u32(1), 20]) })
        + [Rule { name: "wrong choice", kind: :wrong_choice }]
      _ = run_timed(
        "a survey with {repeats}-part choices",
        clean,
        in_order(rules, 10_000, formats),
        limit: 3s,
      )
    }
  }

  // No two of these values are the same.
  codes = survey(1000, (row, at) => "ref-{(100 * row + at).zero_pad(6)}")
  formats = Map.of(codes[0].keys(), field => (field, Format.masks(["ref-######"])))
  _ = run_timed("a form of codes", codes, in_order(typos, 10_000, formats), limit: 3s)

  // These have no letters, words or choices.
  rules = typos + [Rule { name: "wrong choice", kind: :wrong_choice }]
  _ = run_timed(
    "wide records, rules that never apply",
    genes(10),
    in_order(rules, 20_000),
    limit: 3s,
  )
}

fn main() {
  var rng = random.new(1)
  rules_that_seldom_apply(edit rng)
  wide_records_with_any_rule(edit rng)
  long_values_at_their_limits(edit rng)
  large_tables(edit rng)
  dictionary_among_formats()
  words_from_a_dictionary()
  notes_at_their_limit(200, 4000, 400, "290e154f1f195a7f")
  notes_at_their_limit(10_000, 255, 30_000, "83b2ef9674208565")
  wide_records()
  survey_with_typo_rules()
}
