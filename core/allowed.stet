// What a plan's rules allow, in terms of the answer sheet. It's only for claims. Don't merge it
// with the code that chooses mistakes, or one slip would change both.
//
// It does take the code's word for two things, so those are only tested:
// - The list of a value's slips, from `Kind.slips`. See tests/mistake_model.tests.
// - Which slips are over a length limit, from a `Ruler`. See `is_ruled_out`.

import time { Date }
import unicode
import ./dates { Layout }
import ./edits { Edit, Mistake, Record }
import ./formats { Format, Formats }
import ./lengths { Ruler }
import ./masks { Mask }
import ./rules { Kind, Rule }
import ./typos { Slips }

// Whether each mistake was allowed by a rule, given the ones that came before it in its record.
pub spec fn are_allowed(mistakes: [Mistake], rules: [Rule], formats: Formats) -> Bool {
  every at, mistake in mistakes {
    any rule in rules {
      weight_after(mistakes[..at], rule) > 0 and keeps_to(mistake, rule, mistakes[..at], formats)
    }
  }
}

// Whether a mistake has the rule's name and kind, keeps to its fields, and gives them new values
// that suit their formats.
pub spec fn keeps_to(mistake: Mistake, rule: Rule, earlier: [Mistake], formats: Formats) -> Bool {
  mistake.rule == rule.name
    and is_of_kind(mistake.edits, rule.kind, formats)
    and every change in mistake.edits {
      covers(rule, change.field, earlier)
        and not was_replaced(change.field, change.after, earlier)
        and suits(rule, change.after, formats.get(change.field))
    }
}

// Whether a mistake of this kind could make these edits. It takes the list of a value's slips from
// the code, so that list is only tested, by tests/mistake_model.tests.
pub spec fn is_of_kind(edits: [Edit], kind: Kind, formats: Formats) -> Bool {
  if kind is :swap_fields {
    [left, right] = edits else return false
    return left.field != right.field and left.after == right.before and right.after == left.before
  }

  [change] = edits else return false
  can_turn(kind, change.field, change.before, change.after, formats)
}

// Whether a mistake of this kind, in this field alone, could turn the one value into the other.
pub spec fn can_turn(kind: Kind, field: Str, before: Str, after: Str, formats: Formats) -> Bool {
  if kind is :wrong_choice { return is_listed(field, after, formats) }
  if kind.slips(before, formats.get(field)) returns slips {
    any number in 0..slips.size {
      slips.at(number) returns _ and slips.at(number).spelled() == after
    }
  }
}

// The weight of the first dependency that these mistakes meet, or else the rule's own.
pub spec fn weight_after(mistakes: [Mistake], rule: Rule) -> Int {
  met = rule.dependencies.find_where(
    dependency => mistakes.any(mistake => mistake.rule == dependency.after)
  )

  if met is some(at) { rule.dependencies[at].weight } else { rule.weight }
}

// Whether the rule's `fields` and `field_state` take in this field, after these mistakes.
pub spec fn covers(rule: Rule, field: Str, mistakes: [Mistake]) -> Bool {
  if rule.fields is some(fields) and not fields.has(field) { return false }
  match rule.field_state {
    :either => true
    :clean => not was_edited(field, mistakes)
    :damaged => was_edited(field, mistakes)
  }
}

pub spec fn was_edited(field: Str, mistakes: [Mistake]) -> Bool {
  any mistake in mistakes {
    any change in mistake.edits { change.field == field }
  }
}

// Whether the field had this value before one of these mistakes.
pub spec fn was_replaced(field: Str, value: [u8], mistakes: [Mistake]) -> Bool {
  any mistake in mistakes {
    any change in mistake.edits { change.field == field and change.before == value }
  }
}

// Whether no rule could make another mistake in this dirty record.
pub spec fn is_exhausted(
  dirty: Record,
  mistakes: [Mistake],
  rules: [Rule],
  protected: Set<Text>,
  formats: Formats,
) -> Bool {
  every rule in rules {
    weight_after(mistakes, rule) == 0 or is_done(rule, dirty, mistakes, protected, formats)
  }
}

// Whether this rule couldn't, whatever its weight.
pub spec fn is_done(
  rule: Rule,
  dirty: Record,
  mistakes: [Mistake],
  protected: Set<Text>,
  formats: Formats,
) -> Bool {
  every field: Text {
    if may_damage(rule, field, dirty, mistakes, protected) {
      if rule.kind is :swap_fields {
        every other: Text {
          not (may_damage(rule, other, dirty, mistakes, protected)
            and offers_swap(rule, field, other, dirty, mistakes, formats))
        }
      } else {
        offers_no_slip(rule, field, dirty, mistakes, formats)
      }
    }
  }
}

pub spec fn may_damage(
  rule: Rule,
  field: Str,
  dirty: Record,
  mistakes: [Mistake],
  protected: Set<Text>,
) -> Bool {
  dirty.has(field) and not protected.has(field) and covers(rule, field, mistakes)
}

// Whether no slip would give the field a value that's on offer. This also takes the code's list.
pub spec fn offers_no_slip(
  rule: Rule,
  field: Str,
  dirty: Record,
  mistakes: [Mistake],
  formats: Formats,
) -> Bool {
  value = dirty.get(field) else return true
  if rule.kind is :wrong_choice {
    return offers_no_choice(rule, field, dirty, mistakes, formats)
  }

  if rule.kind.slips(value, formats.get(field)) returns slips {
    every number in 0..slips.size {
      is_ruled_out(rule, slips, number, formats.get(field))
        or if slips.at(number) returns splice {
          not offers(rule, field, splice.spelled(), dirty, mistakes, formats)
        }
    }
  }
}

// Whether the formats keep this rule from writing any of this value's slips in this field.
pub spec fn has_no_fit(rule: Rule, field: Str, value: Str, formats: Formats) -> Bool {
  if rule.kind.slips(value, formats.get(field)) returns slips {
    every number in 0..slips.size {
      if slips.at(number) returns splice { not suits(rule, splice.spelled(), formats.get(field)) }
    }
  }
}

// Whether the rule has to keep to a length, and a ruler says that the slip is too long.
// This takes the ruler's word, so that's only tested, by core/lengths.tests. To prove it would need
// a claim from `unicode` that relates the count of a text's characters to the counts of its parts.
pub spec fn is_ruled_out(rule: Rule, slips: Slips, number: Size, format: read Format?) -> Bool {
  some(:length(limit)) = format?.shape else return false
  not rule.ignores_formats
    and if Ruler(slips, limit) returns ruler {
      ruler.rules_out_all or if ruler.rules_out(number) returns is_out { is_out }
    }
}

pub spec fn offers_no_choice(
  rule: Rule,
  field: Str,
  dirty: Record,
  mistakes: [Mistake],
  formats: Formats,
) -> Bool {
  every choice: Text {
    not (is_listed(field, choice, formats)
      and offers(rule, field, choice, dirty, mistakes, formats))
  }
}

// Whether each of two fields may take the other's value.
pub spec fn offers_swap(
  rule: Rule,
  left: Str,
  right: Str,
  dirty: Record,
  mistakes: [Mistake],
  formats: Formats,
) -> Bool {
  left_value = dirty.get(left) else return false
  right_value = dirty.get(right) else return false
  offers(rule, left, right_value, dirty, mistakes, formats)
    and offers(rule, right, left_value, dirty, mistakes, formats)
}

// Whether this value is new to the field, and suits it.
pub spec fn offers(
  rule: Rule,
  field: Str,
  value: [u8],
  dirty: Record,
  mistakes: [Mistake],
  formats: Formats,
) -> Bool {
  is_new(field, value, dirty, mistakes) and suits(rule, value, formats.get(field))
}

// Whether the record has this field, and it has never held this value.
pub spec fn is_new(field: Str, value: [u8], dirty: Record, mistakes: [Mistake]) -> Bool {
  dirty.get(field) is some(current)
    and current != value
    and not was_replaced(field, value, mistakes)
}

// Whether the field's format is a choice, and has this value in its list.
pub spec fn is_listed(field: Str, value: Str, formats: Formats) -> Bool {
  formats.get(field) is some(format) and format.shape is :choice(choices) and choices.has(value)
}

// Whether this rule may write this value in a field that has this format, or none.
pub spec fn suits(rule: Rule, value: [u8], format: read Format?) -> Bool {
  if not rule.ignores_formats and format is some(known) { conforms(value, known) }
}

// Whether there's such a clean record, and it has this field with a value that doesn't fit.
pub spec fn is_misfit(source: Int, field: Str, clean: [Record], formats: Formats) -> Bool {
  0 <= source < clean.size
    and clean[source].get(field) is some(value)
    and formats.get(field) is some(format)
    and not conforms(value, format)
}

// Whether a value fits a format.
pub spec fn conforms(value: [u8], format: Format) -> Bool {
  opaque

  if value.size == 0 { return not format.is_required }
  match format.shape {
    :masks(masks) => any mask in masks { fills(value, mask) }
    :date(layout, first, last) => is_date(value, layout, first, last)
    :whole_number(lowest, highest) =>
      parsed_int(value) is some(n) and lowest <= n <= highest and value == signed_decimal(n)
    :choice(choices) => any choice in choices { choice == value }
    :length(limit) => value.size <= Size.max_items()
      and is_utf8(value)
      and if unicode.grapheme_count(value) returns count { count <= limit }
    :faulty(_) => false
  }
}

// Whether each of the value's bytes is what the mask asks for there, with none left over.
pub spec fn fills(value: [u8], mask: Mask) -> Bool {
  value.size == mask.slots.size and every at, byte in value {
    match mask.slots[at] {
      :digit => '0' <= byte <= '9'
      :letter => 'A' <= byte <= 'Z' or 'a' <= byte <= 'z'
      :exactly(wanted) => byte == wanted
    }
  }
}

// Whether a value is a real date in this layout, from `first` to `last`.
spec fn is_date(value: [u8], layout: Layout, first: Date, last: Date) -> Bool {
  if not fills(value, layout.mask) { return false }
  year = number_at(value, layout.year_at, 4) else return false
  month = number_at(value, layout.month_at, 2) else return false
  day = number_at(value, layout.day_at, 2) else return false
  1 <= month <= 12
    and 1 <= day <= days_in(year, month)
    and rank(first.year, first.month, first.day)
      <= rank(year, month, day)
      <= rank(last.year, last.month, last.day)
}

spec fn number_at(value: [u8], at: Int, width: Int) -> Int? {
  if 0 <= at <= at + width <= value.size { value[at..at + width].parse_digits(10) } else { none }
}

spec fn days_in(year: Int, month: Int) -> Int {
  match month {
    2 => if year % 4 == 0 and (year % 100 != 0 or year % 400 == 0) { 29 } else { 28 }
    4 | 6 | 9 | 11 => 30
    else => 31
  }
}

// A number that's higher for a later date.
spec fn rank(year: Int, month: Int, day: Int) -> Int { year * 10_000 + month * 100 + day }
