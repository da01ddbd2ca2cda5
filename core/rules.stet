// The mistakes that a caller allows, and how the next one in a record is chosen.

import ./allowed { are_allowed, is_done, is_exhausted, keeps_to, offers, suits, weight_after }
import ./confusions { Confusions }
import ./dice { Dice, OutOfNumbers }
import ./draft { Draft }
import ./formats { Format, Formats }
import ./targets as targeting {
  Kept, Slots, are_slots_of, is_worth_keeping, slots_of, stays_true, take_targets, were_true_of,
}
import ./typos { Slips }
import ./values { NoFitValues, have_no_fit }

pub type Kind =
  | confuse(Confusions)  // "Arne" becomes "Ame".
  | stray(Confusions)    // "Arne" becomes "Arnwe".
  | omit                 // "Arne" becomes "Are".
  | repeat               // "Arne" becomes "Arrne".
  | transpose            // "Arne" becomes "Anre".
  | swap_words           // "Arne Berg" becomes "Berg Arne".
  | blank                // "Arne" becomes "".
  | swap_fields          // Two of the rule's fields exchange their values.
  | swap_day_and_month   // "03/04/2001" becomes "04/03/2001", in a field whose format is a date.
  | wrong_choice         // "M" becomes "F", in a field whose format is a choice.

pub data Rule {
  // What the answer sheet calls this rule's mistakes.
  name: Text,
  kind: Kind,
  // How likely it is, compared with the other rules that could alter the record. 0 means never.
  weight: u32 = 1,
  // The fields that it may damage, or none for all of them. It always leaves protected ones alone.
  // A field that's named more than once is drawn that much more often.
  fields: List<Text>? = none,
  // Narrows those fields by whether an earlier mistake has damaged them.
  field_state: FieldState = :either,
  // Other weights, for a record that has certain mistakes already. The first that applies is used.
  dependencies: List<Dependency> = [],
  // If true, it may write values that don't fit their fields' formats.
  ignores_formats: Bool = false,
}

pub type FieldState = either | clean | damaged

// A rule's weight in a record once the rule named `after` has made a mistake there.
pub data Dependency { after: Text, weight: u32 }

// What's known about a rule, in whichever record it's drawn.
pub data RuleNotes { slots: Slots, no_fit: NoFitValues }

pub spec fn RuleNotes.are_true_of(self, rule: Rule, formats: Formats) -> Bool {
  are_slots_of(@slots, rule) and have_no_fit(@no_fit, rule, formats)
}

pub spec fn are_all_true(notes: [RuleNotes], rules: [Rule], formats: Formats) -> Bool {
  notes.size == rules.size and every at, rule in rules { notes[at].are_true_of(rule, formats) }
}

pub fn notes_on(rules: [Rule]) -> List<RuleNotes> {
  claim every formats: Formats { are_all_true(result, rules, formats) }

  rules.map(rule => RuleNotes { slots: slots_of(rule), no_fit: Map() })
}

// Makes one mistake, or returns false if no rule can make any. It draws a rule, a field and then a
// place in the value, and sets aside each that turns out to offer nothing. So the weights hold
// among the rules that can apply, and the search ends whatever the dice say.
pub fn add_mistake(
  edit draft: Draft,
  edit kept: Kept,
  rules: [Rule],
  edit notes: [RuleNotes],
  formats: Formats,
  edit dice: Dice,
) -> Bool fails OutOfNumbers {
  proved require are_all_true(notes, rules, formats) and were_true_of(kept, rules, draft, formats)

  claim if succeeds {
    are_all_true(notes, rules, formats) and were_true_of(kept, rules, draft, formats)
  }

  claim if succeeds { draft.mistakes.size == old draft.mistakes.size + Int(result) }
  claim draft.has_same_start(old draft)
  claim if (old dice).is_seeded() { succeeds and dice.is_seeded() }
  claim if succeeds and are_allowed(old draft.mistakes, rules, formats) {
    are_allowed(draft.mistakes, rules, formats)
  }

  claim if succeeds and not result {
    identical(draft, old draft)
      and is_exhausted(draft.record, draft.mistakes, rules, draft.protected, formats)
  }

  var weights = rules.map(rule => rule.weight_in(draft))
  while dice.weighted(weights) is some(at) {
    decreases weights.count(weight => weight > 0)
    invariant identical(draft, old draft)
    invariant if (old dice).is_seeded() { dice.is_seeded() }
    invariant are_all_true(notes, rules, formats) and were_true_of(kept, rules, draft, formats)
    invariant weights.size == rules.size
      and every i, weight in weights { weight == 0 or weight_after(draft.mistakes, rules[i]) > 0 }

    invariant every i, rule in rules {
      weights[i] > 0
        or weight_after(draft.mistakes, rule) == 0
        or is_done(rule, draft.record, draft.mistakes, draft.protected, formats)
    }

    rule = rules[at]
    var targets = take_targets(edit kept, at, rule, edit notes[at], draft, formats)
    found = if rule.kind is :swap_fields {
      targets.find_swap(rule, draft, formats, edit dice)
    } else {
      targets.find_edit(rule, draft, formats, edit notes[at].no_fit, edit dice)
    }

    if is_worth_keeping(rule, draft.record) { kept[at] = targets }
    prove were_true_of(kept, rules, draft, formats)
    match take found {
      :set(field, value) => draft.set(rule.name, field, value)
      :swap(left, right) => draft.swap(rule.name, left, right)
      :nothing => {
        weights[at] = 0
        continue
      }
    }

    prove draft.follows(old draft)
    prove every other, listed in kept { listed.was_true_of(rules[other], draft, formats) } by {
      stays_true(listed, rules[other], old draft, draft, formats)
    }

    prove keeps_to(draft.mistakes[draft.mistakes.size - 1], rule, old draft.mistakes, formats)
    prove identical(draft.mistakes[..draft.mistakes.size - 1], old draft.mistakes)
    return true
  }

  false
}

// Whether this value is new to the field, and the formats let this rule write it there.
internal fn Rule.can_write(self, field: Str, value: Str, draft: Draft, formats: Formats) -> Bool {
  claim result
    == (not draft.protected.has(field)
      and offers(self, field, value, draft.record, draft.mistakes, formats))

  (formats.is_empty() or @accepts(value, formats.get(field))) and draft.can_set(field, value)
}

// Whether a field's format, if it has one, lets this rule write this value.
internal fn Rule.accepts(self, value: Str, format: read Format?) -> Bool {
  claim result == suits(self, value, format)

  @ignores_formats or (format?.fits(value) else true)
}

fn Rule.weight_in(self, draft: Draft) -> u32 {
  claim result == weight_after(draft.mistakes, self)

  met = @dependencies.first_where(dependency => draft.has_mistake_by(dependency.after))
  met?.weight else @weight
}

// The ways that this kind of mistake can spoil one value by itself, whether or not they'd fit.
internal fn Kind.slips(self, value: Str, format: read Format?) -> Slips {
  match self {
    :confuse(table) => typos.confusions(value, table)
    :stray(table) => typos.strays(value, table)
    :omit => typos.omissions(value)
    :repeat => typos.repeats(value)
    :transpose => typos.transpositions(value)
    :swap_words => typos.word_swaps(value)
    :blank => typos.blanks(value)
    :swap_day_and_month => if format is some(known) {
      typos.day_month_swaps(value, known)
    } else {
      Slips(value)
    }
    :swap_fields | :wrong_choice => Slips(value)
  }
}
