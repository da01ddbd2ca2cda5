// The search for a value that a rule may put in one field.

import ./allowed {
  can_turn, has_no_fit, is_listed, is_new, offers, offers_no_choice, offers_no_slip,
}
import ./dice { Dice, DrawCount, OutOfNumbers }
import ./draft { Draft }
import ./formats { Format, Formats }
import ./pool { Pool, draws_to_empty }
import ./rules { Rule }
import ./sieve { Sieve, is_stopped, many_slips }
import ./typos { Slips }

pub type Outcome = found(Text) | nothing(DrawCount)

// The values that have no fit: their field's format refuses every slip that one rule could make of
// them. That's so in any record, so each is only searched once. It's by field and then by value.
pub type NoFitValues = Map<Text, Map<Text, DrawCount>>

pub spec fn have_no_fit(values: NoFitValues, rule: Rule, formats: Formats) -> Bool {
  every field, held in values {
    every value, _ in held { has_no_fit(rule, field, value, formats) }
  }
}

// Each value that's allowed is as likely as the share of the slips or choices that lead to it.
pub fn find_value(
  rule: Rule,
  field: Str,
  value: Str,
  draft: Draft,
  formats: Formats,
  edit no_fit: NoFitValues,
  edit dice: Dice,
) -> Outcome fails OutOfNumbers {
  proved require draft.record.get(field) == value and not draft.protected.has(field)
  proved require have_no_fit(no_fit, rule, formats)

  claim have_no_fit(no_fit, rule, formats)
  claim if (old dice).is_seeded() { succeeds and dice.is_seeded() }
  claim if succeeds and result is :found(after) {
    can_turn(rule.kind, field, value, after, formats)
      and offers(rule, field, after, draft.record, draft.mistakes, formats)
  }

  claim if succeeds and result is :nothing(_) {
    offers_no_slip(rule, field, draft.record, draft.mistakes, formats)
  }

  if rule.kind is :wrong_choice { return find_choice(rule, field, draft, formats, edit dice) }
  if no_fit.get(field)?.get(value) is some(draws) {
    dice.skip(draws)
    return :nothing(draws)
  }

  format: read Format? = formats.get(field)
  slips = rule.kind.slips(value, format)
  var pool = Pool(slips.size), sieve = Sieve(slips, rule, format), has_fit = false
  while not sieve.stops_all and pool.draw(edit dice) is some(number) {
    decreases pool.size
    invariant if (old dice).is_seeded() { dice.is_seeded() }
    invariant every other: Size { not pool.has(other) or other < slips.size }

    // A slip that's no longer in the pool was stopped, or else it fits but isn't new to the field.
    invariant every tried in 0..slips.size {
      pool.has(tried)
        or is_stopped(rule, slips, tried, format)
        or has_fit
          and if slips.at(tried) returns splice {
            not is_new(field, splice.spelled(), draft.record, draft.mistakes)
          }
    }

    spoiled = sieve.sift(number, left: pool.size) else continue
    prove can_turn(rule.kind, field, value, spoiled, formats)
    if draft.can_set(field, spoiled) { return :found(spoiled) }
    has_fit = true
  }

  draws = draws_to_empty(slips.size)
  if sieve.stops_all {
    dice.skip(draws_to_empty(pool.size))
  } else if not has_fit and format is some(known) and is_worth_remembering(known, slips) {
    no_fit.get_or_insert(field, Map())[value] = draws
  }

  :nothing(draws)
}

// A field's choices come up again and again. Its other values may not, so only a long search
// counts.
fn is_worth_remembering(format: Format, slips: Slips) -> Bool {
  match format.shape {
    :choice(_) => true
    :length(_) => false  // A ruler is about as quick, and the value may be long.
    else => slips.size >= many_slips
  }
}

fn find_choice(rule: Rule, field: Str, draft: Draft, formats: Formats, edit dice: Dice) -> Outcome
    fails OutOfNumbers {
  proved require not draft.protected.has(field)

  claim if (old dice).is_seeded() { succeeds and dice.is_seeded() }
  claim if succeeds and result is :found(after) {
    is_listed(field, after, formats)
      and offers(rule, field, after, draft.record, draft.mistakes, formats)
  }

  claim if succeeds and result is :nothing(_) {
    offers_no_choice(rule, field, draft.record, draft.mistakes, formats)
  }

  format = formats.get(field) else return :nothing(0)
  :choice(choices) = format.shape else return :nothing(0)
  var pool = Pool(choices.size)
  while pool.draw(edit dice) is some(at) {
    decreases pool.size
    invariant every tried in 0..choices.size {
      pool.has(tried)
        or not offers(rule, field, choices.key_at(tried), draft.record, draft.mistakes, formats)
    }

    choice = choices.key_at(at)
    if rule.can_write(field, choice, draft, formats) { return :found(choice) }
  }

  :nothing(draws_to_empty(choices.size))
}
