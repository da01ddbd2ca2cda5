// The fields that a rule may damage in one record, and which of them have nothing to offer. Finding
// that out for each mistake would take most of the time in a wide record, so there it's kept, and
// brought up to date when the rule is next drawn.
//
// A field is known by its slot: a position in the rule's `fields`, or in the record if that's none.

import ./dice { Dice, OutOfNumbers }
import ./draft { Draft }
import ./edits { Record }
import ./formats { Formats }
import ./pool { Pool, draws_to_empty }
import ./rules { Rule, RuleNotes }
import ./values { DeadEnds, find_value }

pub type Targets {
  // The slots that the rule may damage, in rising order.
  open: List<u32>,
  // By slot, whether a search found nothing there, and how many random numbers it used. Each list
  // ends at its last entry that matters, which keeps the common case of no slips in the CPU's
  // cache.
  is_dead_end: List<Bool> = [],
  costs: List<Size> = [],
  total_cost: Size = 0,
  // Whether every open slot is a dead end.
  is_barren: Bool = false,
  // How many of the record's mistakes all that takes into account.
  seen: Size,
}

// A mistake that a rule may make: a field's new value, or two fields to exchange.
pub type Found = set(Text, Text) | swap(Text, Text) | nothing

// A record's lists, by the position of their rule.
pub type Kept = Map<Size, Targets>

// The slots of each field that a rule names, if it names enough for its lists to be kept.
pub type Slots = Map<Text, List<Size>>

// With fewer fields than this, a list isn't worth the memory.
const wide = 32

pub fn slots_of(rule: Rule) -> Slots {
  var slots = Slots()
  if rule.fields is some(fields) and fields.size >= wide {
    for slot, field in fields { slots.get_or_insert(field, []).push(slot) }
  }

  slots
}

// Takes out the list that was kept for the rule at this position, or makes one.
pub fn take_targets(
  edit kept: Kept,
  at: Size,
  rule: Rule,
  edit notes: RuleNotes,
  draft: Draft,
  formats: Formats,
) -> Targets {
  if not is_worth_keeping(rule, draft.record) { return Targets(rule, draft) }
  var targets = kept.swap_remove(at) else return Targets(rule, draft)
  missed = draft.mistakes[targets.seen..]
  if missed.size > slot_count(rule, draft.record) / 2 { return Targets(rule, draft) }
  for mistake in missed {
    for change in mistake.edits {
      if rule.fields is none {
        slot = draft.record.position(change.field) else panic("a mistake adds no field")
        targets.refresh(slot, rule, draft, formats, edit notes.dead_ends)
      } else if notes.slots.get(change.field) is some(named) {
        for slot in named {
          targets.refresh(slot, rule, draft, formats, edit notes.dead_ends)
        }
      }
    }
  }

  targets.seen = draft.mistakes.size
  targets
}

pub fn is_worth_keeping(rule: Rule, record: Record) -> Bool {
  record.size >= wide and slot_count(rule, record) >= wide
}

fn Targets.new(rule: Rule, draft: Draft) -> Targets {
  count = slot_count(rule, draft.record)
  var open = List<u32>()
  open.reserve(count)
  for slot in 0..count {
    if is_open(slot, rule, draft) { open.push(u32(slot)) }
  }

  Targets { open, seen: draft.mistakes.size }
}

// Takes in a change to this slot's field.
fn Targets.refresh(
  edit self,
  slot: Size,
  rule: Rule,
  draft: Draft,
  formats: Formats,
  edit dead_ends: DeadEnds,
) {
  if slot < @is_dead_end.size { @is_dead_end[slot] = false }
  if slot < @costs.size { @total_cost -= replace(edit @costs[slot], 0) }

  at = @open.partition_point(other => other < slot)
  was_open = @open.get(at) == u32(slot)
  if not is_open(slot, rule, draft) {
    if was_open { _ = @open.remove(at) }
    return
  }

  if not was_open { @open.insert(at, u32(slot)) }
  if not @is_barren { return }

  // If this field has nothing to offer either, none need be drawn. Any dice will do to find out.
  var dice = Dice.seeded(0)
  field = field_in(slot, rule, draft.record)
  outcome = find_value(
    rule,
    field,
    draft.record[field],
    draft,
    formats,
    edit dead_ends,
    edit dice,
  ) catch _ {
    panic("seeded dice never run out")
  }

  if outcome is :nothing(cost) { @add_dead_end(slot, cost) } else { @is_barren = false }
}

// Draws fields until one can be spoiled by itself.
pub fn Targets.find_edit(
  edit self,
  rule: Rule,
  draft: Draft,
  formats: Formats,
  edit dead_ends: DeadEnds,
  edit dice: Dice,
) -> Found fails OutOfNumbers {
  if @is_barren {
    dice.skip(draws_to_empty(@open.size) + @total_cost)
    return :nothing
  }

  var pool = Pool(@open.size)
  while pool.draw(edit dice) is some(at) {
    slot = @open[at]
    if @is_dead_end.get(slot) == true {
      if slot < @costs.size { dice.skip(@costs[slot]) }
      continue
    }

    field = field_in(slot, rule, draft.record)

    // Looking a field up by its name is slow in a wide record.
    current = if rule.fields is none { draft.record.value_at(slot) } else { draft.record[field] }
    match take find_value(rule, field, current, draft, formats, edit dead_ends, edit dice) {
      :found(value) => return :set(field, value)
      :nothing(cost) => if is_worth_keeping(rule, draft.record) { @add_dead_end(slot, cost) }
    }
  }

  @is_barren = true
  :nothing
}

fn Targets.add_dead_end(edit self, slot: Size, cost: Size) {
  @is_dead_end.grow_to(slot + 1, false)
  @is_dead_end[slot] = true
  if cost == 0 { return }
  @costs.grow_to(slot + 1, 0)
  @costs[slot] = cost
  @total_cost += cost
}

// Draws fields, and partners for each, until two can be swapped.
pub fn Targets.find_swap(self, rule: Rule, draft: Draft, formats: Formats, edit dice: Dice) -> Found
    fails OutOfNumbers {
  var pool = Pool(@open.size)
  while pool.draw(edit dice) is some(at) {
    field = field_in(@open[at], rule, draft.record)
    value = draft.record[field]

    // The fields that were drawn before have been tried with this one already.
    var partners = copy pool
    while partners.draw(edit dice) is some(other) {
      partner = field_in(@open[other], rule, draft.record)
      if rule.can_write(partner, value, draft, formats)
          and rule.can_write(field, draft.record[partner], draft, formats) {
        return :swap(field, partner)
      }
    }

    @drop_partnerless(edit pool, value, rule, draft, formats)
  }

  :nothing
}

// Drops the fields that hold this value and can't swap with any other in the pool. Many may hold
// it, as in a form that's mostly empty, and to draw partners for each in turn would try every pair.
fn Targets.drop_partnerless(
  self,
  edit pool: Pool,
  value: Str,
  rule: Rule,
  draft: Draft,
  formats: Formats,
) {
  var offered = Set<Text>()
  for at in pool.numbers() {
    taker = field_in(@open[at], rule, draft.record)
    if rule.can_write(taker, value, draft, formats) { offered.add(draft.record[taker]) }
  }

  pool.retain(at => {
    field = field_in(@open[at], rule, draft.record)
    draft.record[field] != value
      or offered.any(offer => rule.can_write(field, offer, draft, formats))
  })
}

fn is_open(slot: Size, rule: Rule, draft: Draft) -> Bool {
  field = field_in(slot, rule, draft.record)
  if rule.fields is not none and not draft.record.has(field) { return false }
  if draft.protected.has(field) { return false }
  match rule.field_state {
    :either => true
    :clean => not draft.is_damaged(field)
    :damaged => draft.is_damaged(field)
  }
}

fn slot_count(rule: Rule, record: Record) -> Size { rule.fields?.size else record.size }

fn field_in(slot: Size, rule: Rule, record: Record) -> Str {
  if rule.fields is some(fields) { fields[slot] } else { record.key_at(slot) }
}
