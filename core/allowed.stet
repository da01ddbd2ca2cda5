// What a plan's rules allow, in terms of the answer sheet. It's only for claims, and has to stay
// apart from the code that chooses mistakes, or one slip would change both.

import ./edits { Mistake }
import ./rules { Rule }

// Whether each mistake was allowed by a rule, given the ones that came before it in its record.
pub spec fn are_allowed(mistakes: [Mistake], rules: [Rule]) -> Bool {
  every at, mistake in mistakes {
    any rule in rules {
      weight_after(mistakes[..at], rule) > 0 and keeps_to(mistake, rule, mistakes[..at])
    }
  }
}

// Whether a mistake has the rule's name, keeps to its fields, and only gives them new values.
pub spec fn keeps_to(mistake: Mistake, rule: Rule, earlier: [Mistake]) -> Bool {
  mistake.rule == rule.name and every change in mistake.edits {
    covers(rule, change.field, earlier) and not was_replaced(change.field, change.after, earlier)
  }
}

// The weight of the first dependency that these mistakes meet, or else the rule's own.
pub spec fn weight_after(mistakes: [Mistake], rule: Rule) -> Int {
  met = rule.dependencies.find_where(
    dependency => mistakes.any(mistake => mistake.rule == dependency.after)
  )

  if met is some(at) { rule.dependencies[at].weight } else { rule.weight }
}

// Whether the rule's `fields` and `field_state` take in this field, after these mistakes.
pub spec fn covers(rule: Rule, field: Str, mistakes: [Mistake]) -> Bool {
  if rule.fields is some(fields) and not fields.has(field) { return false }
  match rule.field_state {
    :either => true
    :clean => not was_edited(field, mistakes)
    :damaged => was_edited(field, mistakes)
  }
}

pub spec fn was_edited(field: Str, mistakes: [Mistake]) -> Bool {
  any mistake in mistakes {
    any change in mistake.edits { change.field == field }
  }
}

pub spec fn was_replaced(field: Str, value: Str, mistakes: [Mistake]) -> Bool {
  any mistake in mistakes {
    any change in mistake.edits { change.field == field and change.before == value }
  }
}
