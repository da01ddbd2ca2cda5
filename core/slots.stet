// A search knows a field by its slot: a position in the rule's `fields`, or in the record if that's
// none. A field that the rule names more than once has several.

import ./allowed { was_edited }
import ./edits { Mistake, Record }
import ./rules { Rule }

// With fewer fields than this, a rule's targets aren't worth the memory.
const wide = 32

pub fn slot_count(rule: Rule, record: Record) -> Size { rule.fields?.size else record.size }

pub fn field_in(slot: Size, rule: Rule, record: Record) -> Str {
  claim result == name_in(slot, rule, record)

  if rule.fields is some(fields) { fields[slot] } else { record.key_at(slot) }
}

// The value in a slot whose field the record has. Finding it by name is slow in a wide record.
pub fn value_in(slot: Size, rule: Rule, record: Record) -> Str {
  claim record.get(name_in(slot, rule, record)) == result

  if rule.fields is some(fields) { record[fields[slot]] } else { record.value_at(slot) }
}

// The field in this slot. Unlike `field_in`, it can't panic.
pub spec fn name_in(slot: Int, rule: Rule, record: Record) -> Str {
  if rule.fields is some(fields) {
    return if 0 <= slot < fields.size { fields[slot] } else { "" }
  }

  if 0 <= slot < record.size { record.key_at(slot) } else { "" }
}

// Whether the rule has enough slots in this record for its targets to be kept between mistakes.
pub fn is_worth_keeping(rule: Rule, record: Record) -> Bool {
  record.size >= wide and slot_count(rule, record) >= wide
}

// The slots of each field that a rule names, if it names enough for its targets to be kept.
pub type SlotsByField = Map<Text, List<Size>>

pub fn slots_of(rule: Rule) -> SlotsByField {
  claim are_slots_of(result, rule)

  var slots = SlotsByField()
  if rule.fields is some(fields) and fields.size >= wide {
    for slot, field in fields {
      invariant every _, named in slots {
        every other in named { other < fields.size }
      }

      invariant every other in 0..slot {
        slots.get(fields[other]) is some(named) and named.has(other)
      }

      slots.get_or_insert(field, []).push(slot)
    }
  }

  slots
}

pub spec fn are_slots_of(slots: SlotsByField, rule: Rule) -> Bool {
  if rule.fields is some(fields) and fields.size >= wide {
    (every _, named in slots {
      every slot in named { slot < fields.size }
    }) and every slot, field in fields { slots.get(field) is some(named) and named.has(slot) }
  }
}

pub fn slots_edited_by(
  mistakes: [Mistake],
  rule: Rule,
  slots: SlotsByField,
  record: Record,
) -> List<Size> {
  proved require is_worth_keeping(rule, record) and are_slots_of(slots, rule)

  claim every slot in result { slot < slot_count(rule, record) }
  claim every slot in 0..slot_count(rule, record) {
    result.has(slot) or not was_edited(name_in(slot, rule, record), mistakes)
  }

  var edited = List<Size>()
  for done, mistake in mistakes {
    invariant every slot in 0..slot_count(rule, record) {
      edited.has(slot) or not was_edited(name_in(slot, rule, record), mistakes[..done])
    }

    for at, change in mistake.edits {
      invariant every slot in 0..slot_count(rule, record) {
        edited.has(slot)
          or every other in mistake.edits[..at] { other.field != name_in(slot, rule, record) }
      }

      if rule.fields is none {
        edited.push(record.position(change.field) else panic("a mistake adds no field"))
      } else if slots.get(change.field) is some(named) {
        edited.extend(named)
      }
    }
  }

  edited
}
