// What a caller asks for, and the check that its names are all known and its formats are sound.

import ./edits { Record }
import ./formats { FormatFault, Formats }
import ./rules { Rule }

pub data Plan {
  rules: List<Rule>,
  // How many mistakes to make, in all the records together.
  budget: Size,
  // The fields that never change.
  protected: List<Text> = [],
  // What a field's values have to look like. A mistake only writes values that fit.
  formats: Formats = Map(),
  // The most mistakes that one dirty record gets, or none for no limit.
  max_mistakes_per_record: Size? = none,
  // How many extra copies to make, of all the records together. They don't use up the budget.
  duplicates: Size = 0,
  // The most extra copies that one clean record gets, or none for no limit.
  max_duplicates_per_record: Size? = none,
  // How many mistakes each duplicate gets before the rest of the budget is spent. They come out of
  // the budget, and `max_mistakes_per_record` still holds.
  min_mistakes_per_duplicate: Size = 0,
  // If true, only duplicates are damaged, so each group keeps one clean record.
  spares_originals: Bool = false,
  // If false, the originals come first and in order, which gives a tool part of the answer.
  is_shuffled: Bool = true,
}

pub type PlanError =
  | unknown_field(Text)
  | unknown_rule(Text)
  | repeated_rule(Text)
  | bad_format(Text, FormatFault)

pub PlanError is Shown {
  fn text(self) -> Text {
    match self {
      :unknown_field(name) => "the plan names the field \"{name}\", which no record has"
      :unknown_rule(name) => "a rule depends on \"{name}\", which isn't one of the plan's rules"
      :repeated_rule(name) => "the plan has more than one rule named \"{name}\""
      :bad_format(field, fault) => "the format of the field \"{field}\" {fault.description}"
    }
  }
}

// Whether its rules' names all differ, each name that it uses is known, and no format has a fault.
pub spec fn Plan.is_valid(self, records: [Record]) -> Bool {
  have_different_names(@rules)
    and are_known(@protected, records)
    and are_known(@formats.keys(), records)
    and (every _, format in @formats { format.fault() is none })
    and every rule in @rules { uses_known_names(rule, @rules, records) }
}

spec fn have_different_names(rules: [Rule]) -> Bool {
  every at, rule in rules {
    every earlier in 0..at { rules[earlier].name != rule.name }
  }
}

spec fn uses_known_names(rule: Rule, rules: [Rule], records: [Record]) -> Bool {
  if rule.fields is some(fields) and not are_known(fields, records) { return false }
  every dependency in rule.dependencies {
    any other in rules { other.name == dependency.after }
  }
}

spec fn are_known(fields: [Text], records: [Record]) -> Bool {
  records.is_empty() or every field in fields {
    any record in records { record.has(field) }
  }
}

pub fn Plan.check(self, records: [Record]) fails PlanError {
  claim succeeds == @is_valid(records)

  // The answer sheet couldn't tell two rules with one name apart.
  var names = Set<Text>()
  for at, rule in @rules {
    invariant every name: Text {
      names.has(name) == any other in @rules[..at] { other.name == name }
    }

    invariant have_different_names(@rules[..at])

    if names.has(rule.name) { fail :repeated_rule(rule.name) }
    names.add(rule.name)
  }

  for field, format in @formats {
    if format.fault() is some(fault) { fail :bad_format(field, fault) }
  }

  check_fields(@formats.keys(), records)
  check_fields(@protected, records)
  for rule in @rules {
    if rule.fields is some(fields) { check_fields(fields, records) }

    // A dependency on a misspelled rule would silently never apply.
    for dependency in rule.dependencies {
      if not names.has(dependency.after) { fail :unknown_rule(dependency.after) }
    }
  }
}

// A misspelled name would leave the real field unprotected, or silently turn a rule off. With no
// records, there's nothing for it to harm.
fn check_fields(fields: [Text], records: [Record]) fails PlanError {
  claim succeeds == are_known(fields, records)

  if records.is_empty() { return }
  for field in fields {
    if not records.any(record => record.has(field)) { fail :unknown_field(field) }
  }
}
