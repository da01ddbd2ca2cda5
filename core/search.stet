// The search for a record's next mistake. It draws a rule here, and then a field. values.stet draws
// that field's new value, and swaps.stet draws two fields to exchange. memory.stet holds
// what they keep between mistakes.

import ./allowed {
  are_allowed, can_turn, is_done, is_exhausted, keeps_to, may_damage, offers, offers_no_slip,
  offers_swap, weight_after,
}
import ./dice { Dice, OutOfNumbers }
import ./draft { Draft }
import ./formats { Formats }
import ./memory as remembering { Memory }
import ./pool { Pool, draws_to_empty }
import ./rules { Rule }
import ./slots { field_in, is_worth_keeping, value_in }
import ./swaps { find_swap }
import ./targets as targeting { Targets, stays_true }
import ./values { NoFitValues, find_value, have_no_fit }

// A mistake that a rule may make: a field's new value, or two fields to exchange.
pub type Found = set(Text, Text) | swap(Text, Text) | nothing

// Whether the rule may make this mistake now. If it's no mistake, whether the rule has none left.
pub spec fn Found.is_right(self, rule: Rule, draft: Draft, formats: Formats) -> Bool {
  match self {
    :set(field, value) => rule.kind is not :swap_fields
      and may_damage(rule, field, draft.record, draft.mistakes, draft.protected)
      and can_turn(rule.kind, field, draft.record[field], value, formats)
      and offers(rule, field, value, draft.record, draft.mistakes, formats)
    :swap(left, right) => rule.kind is :swap_fields
      and may_damage(rule, left, draft.record, draft.mistakes, draft.protected)
      and may_damage(rule, right, draft.record, draft.mistakes, draft.protected)
      and offers_swap(rule, left, right, draft.record, draft.mistakes, formats)
    :nothing => is_done(rule, draft.record, draft.mistakes, draft.protected, formats)
  }
}

// Makes one mistake in the record that has this row, or returns false if no rule can make any. It
// draws a rule, a field and then a slip, and sets aside each that turns out to offer nothing. So
// the weights hold among the rules that can apply, and the search ends whatever the dice say.
pub fn add_mistake(
  edit draft: Draft,
  row: Size,
  rules: [Rule],
  formats: Formats,
  edit memory: Memory,
  edit dice: Dice,
) -> Bool fails OutOfNumbers {
  proved require memory.is_true_of(row, draft, rules, formats)

  claim if succeeds {
    memory.is_true_of(row, draft, rules, formats) and memory.has_same_other_rows(old memory, row)
  }

  claim if succeeds { draft.mistakes.size == old draft.mistakes.size + Int(result) }
  claim draft.has_same_start(old draft)
  claim if (old dice).is_seeded() { succeeds and dice.is_seeded() }
  claim if succeeds and are_allowed(old draft.mistakes, rules, formats) {
    are_allowed(draft.mistakes, rules, formats)
  }

  claim if succeeds and not result {
    identical(draft, old draft)
      and is_exhausted(draft.record, draft.mistakes, rules, draft.protected, formats)
  }

  var weights = rules.map(rule => rule.weight_in(draft))
  while dice.weighted(weights) is some(at) {
    decreases weights.count(weight => weight > 0)
    invariant identical(draft, old draft)
    invariant if (old dice).is_seeded() { dice.is_seeded() }
    invariant memory.is_true_of(row, draft, rules, formats)
    invariant memory.has_same_other_rows(old memory, row)
    invariant weights.size == rules.size
      and every i, weight in weights { weight == 0 or weight_after(draft.mistakes, rules[i]) > 0 }

    invariant every i, rule in rules {
      weights[i] > 0
        or weight_after(draft.mistakes, rule) == 0
        or is_done(rule, draft.record, draft.mistakes, draft.protected, formats)
    }

    rule = rules[at]
    var targets = memory.take_targets(row, at, rules, draft, formats)
    found = if rule.kind is :swap_fields {
      find_swap(targets, rule, draft, formats, edit dice)
    } else {
      find_edit(edit targets, rule, draft, formats, edit memory.by_rule[at].no_fit, edit dice)
    }

    memory.keep_targets(row, at, targets, rules, draft)
    prove memory.is_true_of(row, draft, rules, formats)
    match take found {
      :set(field, value) => draft.set(rule.name, field, value)
      :swap(left, right) => draft.swap(rule.name, left, right)
      :nothing => {
        weights[at] = 0
        continue
      }
    }

    prove draft.follows(old draft)
    prove every other, listed in memory.targets[row] {
      listed.was_true_of(rules[other], draft, formats)
    } by {
      stays_true(listed, rules[other], old draft, draft, formats)
    }

    prove keeps_to(draft.mistakes[draft.mistakes.size - 1], rule, old draft.mistakes, formats)
    prove identical(draft.mistakes[..draft.mistakes.size - 1], old draft.mistakes)
    return true
  }

  false
}

// Draws fields until one can be spoiled by itself.
fn find_edit(
  edit targets: Targets,
  rule: Rule,
  draft: Draft,
  formats: Formats,
  edit no_fit: NoFitValues,
  edit dice: Dice,
) -> Found fails OutOfNumbers {
  proved require rule.kind is not :swap_fields
  proved require targets.is_true_of(rule, draft, formats) and have_no_fit(no_fit, rule, formats)

  claim targets.is_true_of(rule, draft, formats) and have_no_fit(no_fit, rule, formats)
  claim if (old dice).is_seeded() { succeeds and dice.is_seeded() }
  claim if succeeds { result.is_right(rule, draft, formats) }

  if targets.are_all_barren {
    dice.skip(draws_to_empty(targets.open.size) + targets.barren.total_draws)
    return :nothing
  }

  var pool = Pool(targets.open.size)
  while pool.draw(edit dice) is some(at) {
    decreases pool.size
    invariant if (old dice).is_seeded() { dice.is_seeded() }
    invariant targets.is_true_of(rule, draft, formats) and have_no_fit(no_fit, rule, formats)

    // A field that's no longer in the pool has nothing to offer.
    invariant every tried in 0..targets.open.size {
      pool.has(tried)
        or offers_no_slip(
          rule,
          targets.name_at(tried, rule, draft),
          draft.record,
          draft.mistakes,
          formats,
        )
    }

    slot = targets.open[at]
    if targets.barren.has(slot) {
      targets.barren.pass_over(slot, edit dice)
      continue
    }

    field = field_in(slot, rule, draft.record)
    current = value_in(slot, rule, draft.record)
    match take find_value(rule, field, current, draft, formats, edit no_fit, edit dice) {
      :found(value) => return :set(field, value)
      :nothing(draws) => if is_worth_keeping(rule, draft.record) {
        targets.note_barren(slot, draws)
      }
    }
  }

  targets.note_all_barren()
  :nothing
}
