// The mistakes that a caller allows.

import ./allowed { offers, suits, weight_after }
import ./confusions { Confusions }
import ./draft { Draft }
import ./formats { Format, Formats }
import ./typos { Slips }

pub type Kind =
  | confuse(Confusions)  // "Arne" becomes "Ame".
  | stray(Confusions)    // "Arne" becomes "Arnwe".
  | omit                 // "Arne" becomes "Are".
  | repeat               // "Arne" becomes "Arrne".
  | transpose            // "Arne" becomes "Anre".
  | swap_words           // "Arne Berg" becomes "Berg Arne".
  | blank                // "Arne" becomes "".
  | swap_fields          // Two of the rule's fields exchange their values.
  | swap_day_and_month   // "03/04/2001" becomes "04/03/2001", in a field whose format is a date.
  | wrong_choice         // "M" becomes "F", in a field whose format is a choice.

pub data Rule {
  // What the answer sheet calls this rule's mistakes.
  name: Text,
  kind: Kind,
  // How likely it is, compared with the other rules that could alter the record. 0 means never.
  weight: u32 = 1,
  // The fields that it may damage, or none for all of them. It always leaves protected ones alone.
  // A field that's named more than once is drawn that much more often.
  fields: List<Text>? = none,
  // Narrows those fields by whether an earlier mistake has damaged them.
  field_state: FieldState = :either,
  // Other weights, for a record that has certain mistakes already. The first that applies is used.
  dependencies: List<Dependency> = [],
  // If true, it may write values that don't fit their fields' formats.
  ignores_formats: Bool = false,
}

pub type FieldState = either | clean | damaged

// A rule's weight in a record once the rule named `after` has made a mistake there.
pub data Dependency { after: Text, weight: u32 }

// Whether this value is new to the field, and the formats let this rule write it there.
internal fn Rule.can_write(self, field: Str, value: Str, draft: Draft, formats: Formats) -> Bool {
  claim result
    == (not draft.protected.has(field)
      and offers(self, field, value, draft.record, draft.mistakes, formats))

  (formats.is_empty() or @accepts(value, formats.get(field))) and draft.can_set(field, value)
}

// Whether a field's format, if it has one, lets this rule write this value.
internal fn Rule.accepts(self, value: Str, format: read Format?) -> Bool {
  claim result == suits(self, value, format)

  @ignores_formats or (format?.fits(value) else true)
}

internal fn Rule.weight_in(self, draft: Draft) -> u32 {
  claim result == weight_after(draft.mistakes, self)

  met = @dependencies.first_where(dependency => draft.has_mistake_by(dependency.after))
  met?.weight else @weight
}

// The ways that this kind of mistake can spoil one value by itself, whether or not they'd fit.
internal fn Kind.slips(self, value: Str, format: read Format?) -> Slips {
  match self {
    :confuse(table) => typos.confusions(value, table)
    :stray(table) => typos.strays(value, table)
    :omit => typos.omissions(value)
    :repeat => typos.repeats(value)
    :transpose => typos.transpositions(value)
    :swap_words => typos.word_swaps(value)
    :blank => typos.blanks(value)
    :swap_day_and_month => if format is some(known) {
      typos.day_month_swaps(value, known)
    } else {
      Slips(value)
    }
    :swap_fields | :wrong_choice => Slips(value)
  }
}
