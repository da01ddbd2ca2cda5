// The mistakes that a caller allows, and how the next one in a record is chosen.

import ./allowed {
  are_allowed, covers, offers_no_choice, is_done, is_exhausted, is_of_kind, keeps_to, may_damage,
  offers, offers_no_slip, offers_swap, suits, weight_after,
}
import ./confusions { Confusions }
import ./dice { Dice, OutOfNumbers }
import ./draft { Draft }
import ./edits { Record }
import ./formats { Format, Formats }
import ./pool { Pool }
import ./targets as targeting { Kept, Slots, Targets, is_worth_keeping, slots_of, take_targets }
import ./typos { Slips }
import ./values { DeadEnds }

pub type Kind =
  | confuse(Confusions)  // "Arne" becomes "Ame".
  | stray(Confusions)    // "Arne" becomes "Arnwe".
  | omit                 // "Arne" becomes "Are".
  | repeat               // "Arne" becomes "Arrne".
  | transpose            // "Arne" becomes "Anre".
  | swap_words           // "Arne Berg" becomes "Berg Arne".
  | blank                // "Arne" becomes "".
  | swap_fields          // Two of the rule's fields exchange their values.
  | swap_day_and_month   // "03/04/2001" becomes "04/03/2001", in a field whose format is a date.
  | wrong_choice         // "M" becomes "F", in a field whose format is a choice.

pub data Rule {
  // What the answer sheet calls this rule's mistakes.
  name: Text,
  kind: Kind,
  // How likely it is, compared with the other rules that could alter the record. 0 means never.
  weight: u32 = 1,
  // The fields that it may damage, or none for all of them. It always leaves protected ones alone.
  // A field that's named more than once is drawn that much more often.
  fields: List<Text>? = none,
  // Narrows those fields by whether an earlier mistake has damaged them.
  field_state: FieldState = :either,
  // Other weights, for a record that has certain mistakes already. The first that applies is used.
  dependencies: List<Dependency> = [],
  // If true, it may write values that don't fit their fields' formats.
  ignores_formats: Bool = false,
}

pub type FieldState = either | clean | damaged

// A rule's weight in a record once the rule named `after` has made a mistake there.
pub data Dependency { after: Text, weight: u32 }

// What's known about a rule, in whichever record it's drawn.
pub data RuleNotes { slots: Slots, dead_ends: DeadEnds }

pub fn notes_on(rules: [Rule]) -> List<RuleNotes> {
  rules.map(rule => RuleNotes { slots: slots_of(rule), dead_ends: Map() })
}

// Makes one mistake, or returns false if no rule can make any. It draws a rule, a field and then a
// place in the value, and sets aside each that turns out to offer nothing. So the weights hold
// among the rules that can apply, and the search ends whatever the dice say.
pub fn add_mistake(
  edit draft: Draft,
  edit kept: Kept,
  rules: [Rule],
  edit notes: [RuleNotes],
  formats: Formats,
  edit dice: Dice,
) -> Bool fails OutOfNumbers {
  claim if succeeds { draft.mistakes.size == old draft.mistakes.size + Int(result) }
  claim draft.has_same_start(old draft)
  claim if (old dice).is_seeded() { succeeds and dice.is_seeded() }
  claim if succeeds and are_allowed(old draft.mistakes, rules, formats) {
    are_allowed(draft.mistakes, rules, formats)
  }

  claim if succeeds and not result {
    identical(draft, old draft)
      and is_exhausted(draft.record, draft.mistakes, rules, draft.protected, formats)
  }

  var weights = rules.map(rule => rule.weight_in(draft))
  while dice.weighted(weights) is some(at) {
    decreases weights.count(weight => weight > 0)
    invariant identical(draft, old draft)
    invariant if (old dice).is_seeded() { dice.is_seeded() }
    invariant weights.size == rules.size
      and every i, weight in weights { weight == 0 or weight_after(draft.mistakes, rules[i]) > 0 }

    invariant every i, rule in rules {
      weights[i] > 0
        or weight_after(draft.mistakes, rule) == 0
        or is_done(rule, draft.record, draft.mistakes, draft.protected, formats)
    }

    rule = rules[at]
    var targets = take_targets(edit kept, at, rule, edit notes[at], draft, formats)
    is_made = if rule.kind is :swap_fields {
      try_swaps(edit draft, rule, targets, formats, edit dice)
    } else if targets.find_edit(rule, draft, formats, edit notes[at].dead_ends, edit dice)
        is some((field, value)) {
      draft.set(rule.name, field, value)
      true
    } else {
      false
    }

    if is_worth_keeping(rule, draft.original) { kept[at] = targets }
    if is_made { return true }
    weights[at] = 0
  }

  false
}

// Draws fields, and partners for each, until two can be swapped.
fn try_swaps(
  edit draft: Draft,
  rule: Rule,
  targets: Targets,
  formats: Formats,
  edit dice: Dice,
) -> Bool fails OutOfNumbers {
  claim if succeeds { draft.mistakes.size == old draft.mistakes.size + Int(result) }
  claim draft.has_same_start(old draft)
  claim if (old dice).is_seeded() { succeeds and dice.is_seeded() }
  claim if succeeds and not result {
    identical(draft, old draft)
      and is_done(rule, draft.record, draft.mistakes, draft.protected, formats)
  }

  claim if succeeds and result {
    identical(draft.mistakes[..draft.mistakes.size - 1], old draft.mistakes)
      and keeps_to(draft.mistakes[draft.mistakes.size - 1], rule, old draft.mistakes, formats)
  }

  var pool = Pool(targets.count())
  while pool.draw(edit dice) is some(at) {
    field = targets.field(at, rule, draft.original)

    // The fields that were drawn before have been tried with this one already.
    var partners = copy pool
    while partners.draw(edit dice) is some(other) {
      partner = targets.field(other, rule, draft.original)
      if rule.may_swap(field, partner, draft.record, formats)
          and draft.try_swap(rule.name, field, partner) {
        return true
      }
    }

    drop_partnerless(edit pool, targets, draft.record[field], draft, rule, formats)
  }

  false
}

// Drops the fields that hold this value and can't swap with any other in the pool. Many may hold
// it, as in a form that's mostly empty, and to draw partners for each in turn would try every pair.
fn drop_partnerless(
  edit pool: Pool,
  targets: Targets,
  value: Str,
  draft: Draft,
  rule: Rule,
  formats: Formats,
) {
  fields = pool.numbers().map(at => targets.field(at, rule, draft.original))
  takers =
    fields.filter(field => draft.can_set(field, value) and rule.may_write(field, value, formats))
  offered = Set.of(takers.map(taker => draft.record[taker]))
  pool.retain(at => {
    field = targets.field(at, rule, draft.original)
    draft.record[field] != value
      or offered.any(offer => draft.can_set(field, offer) and rule.may_write(field, offer, formats))
  })
}

// Whether the formats let this rule write this value in this field.
internal inline fn Rule.may_write(self, field: Str, value: Str, formats: Formats) -> Bool {
  claim result == suits(self, field, value, formats)

  formats.is_empty() or @ignores_formats or (formats.get(field)?.fits(value) else true)
}

// Whether they let it exchange these fields' values. With no formats, those aren't looked up.
fn Rule.may_swap(self, left: Str, right: Str, record: Record, formats: Formats) -> Bool {
  proved require record.has(left) and record.has(right)

  claim result
    == (suits(self, left, record[right], formats) and suits(self, right, record[left], formats))

  formats.is_empty()
    or @may_write(left, record[right], formats) and @may_write(right, record[left], formats)
}

fn Rule.weight_in(self, draft: Draft) -> u32 {
  claim result == weight_after(draft.mistakes, self)

  met = @dependencies.first_where(dependency => draft.has_mistake_by(dependency.after))
  met?.weight else @weight
}

// The ways that this kind of mistake can spoil one value by itself, whether or not they'd fit.
internal fn Kind.slips(self, value: Str, format: read Format?) -> Slips {
  match self {
    :confuse(table) => typos.confusions(value, table)
    :stray(table) => typos.strays(value, table)
    :omit => typos.omissions(value)
    :repeat => typos.repeats(value)
    :transpose => typos.transpositions(value)
    :swap_words => typos.word_swaps(value)
    :blank => typos.blanks(value)
    :swap_day_and_month => if format is some(known) {
      typos.day_month_swaps(value, known)
    } else {
      Slips(value)
    }
    :swap_fields | :wrong_choice => Slips(value)
  }
}
