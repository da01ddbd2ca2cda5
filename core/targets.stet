// The fields that a rule may damage in one record. Listing them for each mistake would take most of
// the time in a wide record, so there the list is kept, and brought up to date when it's next used.
//
// A field is known by its slot: a position in the rule's `fields`, or in the record if that's none.

import ./draft { Draft }
import ./edits { Record }
import ./rules { Rule }

pub type Targets {
  // The slots that the rule may damage, in rising order.
  open: List<u32>,
  // How many of the record's mistakes that takes into account.
  seen: Size,
}

// A record's lists, by the position of their rule.
pub type Kept = Map<Size, Targets>

// The slots of each field that a rule names.
pub type Slots = Map<Text, List<Size>>

// With fewer fields than this, a list isn't worth the memory.
const wide = 32

pub fn slots_of(rule: Rule) -> Slots {
  var slots = Slots()
  if rule.fields is some(fields) {
    for slot, field in fields { slots.get_or_insert(field, []).push(slot) }
  }

  slots
}

// Takes out the list that was kept for the rule at this position, or makes one.
pub fn take_targets(edit kept: Kept, at: Size, rule: Rule, slots: Slots, draft: Draft) -> Targets {
  var targets = kept.swap_remove(at) else return Targets(rule, draft)
  missed = draft.mistakes[targets.seen..]
  if missed.size > slot_count(rule, draft.original) / 2 { return Targets(rule, draft) }
  for mistake in missed {
    for change in mistake.edits {
      if rule.fields is none {
        slot = draft.original.position(change.field) else panic("a mistake adds no field")
        targets.refresh(slot, rule, draft)
      } else if slots.get(change.field) is some(named) {
        for slot in named { targets.refresh(slot, rule, draft) }
      }
    }
  }

  targets.seen = draft.mistakes.size
  targets
}

pub fn is_worth_keeping(rule: Rule, record: Record) -> Bool {
  record.size >= wide and slot_count(rule, record) >= wide
}

fn Targets.new(rule: Rule, draft: Draft) -> Targets {
  var open = List<u32>()
  for slot in 0..slot_count(rule, draft.original) {
    if is_open(slot, rule, draft) { open.push(u32(slot)) }
  }

  Targets { open, seen: draft.mistakes.size }
}

fn Targets.refresh(edit self, slot: Size, rule: Rule, draft: Draft) {
  at = @open.partition_point(other => other < slot)
  is_listed = @open.get(at) == u32(slot)
  if is_open(slot, rule, draft) == is_listed { return }
  if is_listed { _ = @open.remove(at) } else { @open.insert(at, u32(slot)) }
}

// How many there are. A field counts as often as the rule names it.
pub fn Targets.count(self) -> Size { @open.size }

pub fn Targets.field(self, at: Size, rule: Rule, record: Record) -> Str {
  from rule, record

  field_in(@open[at], rule, record)
}

fn is_open(slot: Size, rule: Rule, draft: Draft) -> Bool {
  field = field_in(slot, rule, draft.original)
  if not draft.record.has(field) or draft.protected.has(field) { return false }
  match rule.field_state {
    :either => true
    :clean => not draft.is_damaged(field)
    :damaged => draft.is_damaged(field)
  }
}

fn slot_count(rule: Rule, record: Record) -> Size { rule.fields?.size else record.size }

fn field_in(slot: Size, rule: Rule, record: Record) -> Str {
  if rule.fields is some(fields) { fields[slot] } else { record.key_at(slot) }
}
