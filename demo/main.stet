// Damages a small address book, shows the answer sheet, and uses it to score a naive cleanup tool.

import smudge { Confusions, Dependency, Dice, Dirty, Plan, Record, Rule }
import unicode

fn person(id: Str, first: Str, last: Str, street: Str) -> Record {
  Map.of_pairs([("id", id), ("first", first), ("last", last), ("street", street)])
}

fn address_book() -> List<Record> {
  [
    person("1", "Arne", "Lindqvist", "10 Mill Lane"),
    person("2", "Zoë", "Okafor", "58 Orchard Road"),
    person("3", "Philip", "Burns", "105 Station Street"),
    person("4", "Maria", "Silva", "7 Church Close"),
  ]
}

fn hurried_clerk() -> List<Rule> {
  keyboard = Confusions.of_keyboard(["1234567890", "qwertyuiop", "asdfghjkl", "zxcvbnm"])
  look_alikes = Confusions.of_groups(["0 O", "1 l I", "5 S", "rn m", "e ë"])
  [
    Rule { name: "wrong key", kind: :confuse(keyboard), weight: 3 },
    Rule { name: "misread", kind: :confuse(look_alikes), weight: 3 },
    Rule { name: "transposed", kind: :transpose, weight: 2 },
    Rule { name: "names swapped", kind: :swap_fields, fields: ["first", "last"] },

    // A clerk who has mixed up the names is likelier to skip a box too.
    Rule {
      name: "left blank",
      kind: :blank,
      field_state: :clean,
      dependencies: [Dependency { after: "names swapped", weight: 8 }],
    },
  ]
}

fn print_answer_sheet(dirty: Dirty) {
  var rows = List<List<Text>>()
  for at, record in dirty.records { rows.push(["row {at}"] + record.values()) }
  Console.print(unicode.format_table(rows, []))
  for at, answer in dirty.answers {
    for mistake in answer.mistakes {
      changes = mistake.edits.map(change => "{change.field} '{change.before}' to '{change.after}'")
      Console.print("row {at}, {mistake.rule}: {changes.join(", ")}")
    }
  }

  Console.print("groups: {dirty.groups}")
}

// The tool that's being tested. It isn't shown the ids, which would give the answer away.
fn looks_like_same_person(a: Record, b: Record) -> Bool { a["last"] == b["last"] }

fn print_score(dirty: Dirty) {
  var pairs = 0, found = 0
  for group in dirty.groups {
    for count, row in group {
      pairs += count
      found += group[..count].count(
        other => looks_like_same_person(dirty.records[row], dirty.records[other])
      )
    }
  }

  Console.print("Matching by last name finds {found} of {pairs} true pairs.")
}

fn main() {
  plan = Plan {
    rules: hurried_clerk(),
    budget: 8,
    protected: ["id"],
    duplicates: 4,
    spares_originals: true,
  }

  var dice = Dice.seeded(3)
  dirty = smudge.corrupt(address_book(), plan, edit dice)
  print_answer_sheet(dirty)
  if dirty.shortfall > 0 {
    Console.print("{dirty.shortfall} mistakes couldn't be made.")
  }

  print_score(dirty)
}
