import json
import ./tests/helpers { mistake_counts, run }

fn person(id: Str, first: Str, last: Str) -> Record {
  Map.of_pairs([("id", id), ("first", first), ("last", last)])
}

const people: List<Record> = [
  person("1", "Ann", "Lee"),
  person("2", "Bo", ""),
  person("3", "Zoë", "Ng"),
]

const blank = Rule { name: "blank", kind: :blank }
const repeat = Rule { name: "repeat", kind: :repeat }

fn spent(dirty: Dirty) -> Int { mistake_counts(dirty).sum() }

test "the whole budget is spent, and can be undone" (seed: Int, budget: u8) {
  dirty = run(people, Plan { rules: [repeat], budget, protected: ["id"] }, seed)
  expect spent(dirty) == budget and dirty.shortfall == 0
  for at, answer in dirty.answers {
    expect undo(dirty.records[at], answer.mistakes) == people[answer.source]
    expect dirty.records[at]["id"] == people[answer.source]["id"]
  }
}

// Its last character is a consonant with a virama, which joins any consonant that comes after it.
test "repeats don't blow up a Hindi word" {
  word = "जगत्"
  var dice = Dice.seeded(1)
  dirty = corrupt([Map.of_pairs([("x", word)])], Plan { rules: [repeat], budget: 40 }, edit dice)
  expect dirty.shortfall == 0
  size = dirty.records[0]["x"].size
  expect size <= word.size + 40 * "त्".size
}

test "what can't be spent is reported" (seed: Int) {
  plan = Plan { rules: [blank], budget: 8, protected: ["id"] }
  expect run(people, plan, seed).shortfall == 3
  expect run(people, Plan { ..plan, budget: 1 << 56 }, seed).shortfall == (1 << 56) - 5
  expect run(people, Plan { ..plan, rules: [] }, seed).shortfall == 8
  expect run(people, Plan { ..plan, protected: ["id", "first", "last"] }, seed).shortfall == 8
}

test "no record gets more than its limit" (seed: Int) {
  limit = each(0, 2)
  dirty = run(people, Plan { rules: [repeat], budget: 10, max_mistakes_per_record: limit }, seed)
  expect dirty.answers.all(answer => answer.mistakes.size == limit)
  expect dirty.shortfall == 10 - 3 * limit
}

test "duplicates are grouped with their originals, which can be spared" (seed: Int) {
  dirty =
    run(people, Plan { rules: [repeat], budget: 9, duplicates: 4, spares_originals: true }, seed)
  expect dirty.records.size == 7 and dirty.duplicate_shortfall == 0 and spent(dirty) == 9
  for source, group in dirty.groups {
    expect group.all(at => undo(dirty.records[at], dirty.answers[at].mistakes) == people[source])
    originals = group.filter(at => not dirty.answers[at].is_duplicate)
    expect originals.map(at => dirty.records[at]) == [people[source]]
  }
}

test "duplicates that the limit rules out are reported" {
  dirty = run(people, Plan { rules: [], budget: 0, duplicates: 5, max_duplicates_per_record: 1 })
  expect dirty.records.size == 6 and dirty.duplicate_shortfall == 2
}

test "with no records, everything is short" {
  var dice = Dice.of_numbers([])
  dirty =
    corrupt([], Plan { rules: [blank], budget: 4, duplicates: 2, protected: ["id"] }, edit dice)
  expect dirty.records.is_empty() and dirty.shortfall == 4 and dirty.duplicate_shortfall == 2
}

test "a bad plan, or too few numbers, is a failure and not a shortfall" {
  plan = Plan { rules: [repeat], budget: 4 }
  expect run(people, Plan { ..plan, protected: ["ID"] }) fails PlanError.unknown_field("ID")
  var dice = Dice.of_numbers([1, 2, 3])
  expect corrupt(people, plan, edit dice) fails OutOfNumbers {}
}

test "dice go on from where the last call left them" {
  clean: Record = Map.of_pairs([("name", "abc")])
  plan = Plan { rules: [repeat], budget: 1 }
  var dice = Dice.of_numbers([2, 0])
  expect corrupt([clean], plan, edit dice).records[0]["name"] == "abcc"
  expect corrupt([clean], plan, edit dice).records[0]["name"] == "aabc"
  expect corrupt([clean], plan, edit dice) fails OutOfNumbers {}
}

test "undo refuses another record's mistakes" {
  dirty = run(people, Plan { rules: [repeat], budget: 3, max_mistakes_per_record: 1 })
  expect undo(dirty.records[0], dirty.answers[1].mistakes) fails Mismatch { .. }
}

test "undo can't tell whose mistakes they are if they left the same values" {
  rules = [Rule { ..blank, fields: ["first"] }]
  dirty = run(people, Plan { rules, budget: 3, is_shuffled: false })
  expect undo(dirty.records[0], dirty.answers[1].mistakes) == person("1", "Bo", "Lee")
}

test "drawing a rule takes a number unless the weights add up to 1" {
  clean: Record = Map.of_pairs([("name", "Ann")])
  var dice = Dice.of_numbers([])
  expect corrupt([clean], Plan { rules: [blank], budget: 1 }, edit dice).shortfall == 0
  heavy = Plan { rules: [Rule { ..blank, weight: 5 }], budget: 1 }
  expect corrupt([clean], heavy, edit dice) fails OutOfNumbers {}
}

test "the result can be saved as JSON" {
  dirty = run(people, Plan { rules: [blank, repeat], budget: 5 })
  expect json.decode<Dirty>(json.encode(dirty)) == dirty
}

test "misfits are saved too" {
  formats: Formats = Map.of_pairs([("first", Format.length(2))])
  dirty = run(people, Plan { rules: [], budget: 0, formats })
  expect dirty.misfits.size == 2 and json.decode<Dirty>(json.encode(dirty)) == dirty
}

test "JSON that was saved before there were formats can still be read" {
  saved = `{"records":[],"answers":[],"groups":[],"shortfall":4,"duplicate_shortfall":0}`
  expect json.decode<Dirty>(saved).misfits.is_empty()
}

test "the duplicates that are below the least are saved too" {
  dirty = run(people, Plan { rules: [], budget: 0, duplicates: 2, min_mistakes_per_duplicate: 1 })
  expect dirty.duplicates_below_min.size == 2 and json.decode<Dirty>(json.encode(dirty)) == dirty
}

test "JSON that was saved before there was a least can still be read" {
  saved = """
    \{"records":[\{"a":"x"},\{"a":"x"}],
    "answers":[\{"source":0,"is_duplicate":false,"mistakes":[]},
    \{"source":0,"is_duplicate":true,"mistakes":[]}],
    "groups":[[0,1]],"shortfall":0,"duplicate_shortfall":0,"misfits":[\{"source":0,"field":"a"}]}
    """
  dirty = json.decode<Dirty>(saved)
  expect dirty.groups == [[0, 1]] and dirty.duplicates_below_min.is_empty()
}

test "a failure's message names what's wrong" {
  expect "{PlanError.unknown_field("ID")}" == `the plan names the field "ID", which no record has`
  expect "{PlanError.unknown_rule("x")}"
    == `a rule depends on "x", which isn't one of the plan's rules`
  expect "{PlanError.repeated_rule("x")}" == `the plan has more than one rule named "x"`
  expect "{Mismatch { field: "id" }}" == `the field "id" doesn't hold the value that its edit left`
  expect "{OutOfNumbers {}}" == "the list of random numbers ran out"
}
