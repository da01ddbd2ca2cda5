// The fields that a rule may damage in one record, and which of them have nothing to offer. Finding
// that out for each mistake would take most of the time in a wide record, so there it's kept, and
// brought up to date when the rule is next drawn.

part proofs/targets

import ./allowed { may_damage, offers_no_slip, was_edited }
import ./barren { BarrenSlots }
import ./dice { Dice, DrawCount }
import ./draft { Draft }
import ./formats { Formats }
import ./rules { Rule }
import ./slots {
  SlotsByField, are_slots_of, field_in, is_worth_keeping, name_in, slot_count, slots_edited_by,
  value_in,
}
import ./values { NoFitValues, have_no_fit, find_value }

pub type Targets {
  // The slots that the rule may damage, in rising order.
  pub readonly open: List<u32>,
  pub readonly barren: BarrenSlots = BarrenSlots(),
  // Whether every open slot is barren.
  pub readonly are_all_barren: Bool = false,
  // How many of the record's mistakes all that takes into account.
  seen: Size,
}
  claim every at in 0..@open.size {
    every earlier in 0..at { @open[earlier] < @open[at] }
  }

pub fn Targets.new(rule: Rule, draft: Draft) -> Targets {
  claim every formats: Formats { result.is_true_of(rule, draft, formats) }

  count = slot_count(rule, draft.record)
  var open = List<u32>()
  open.reserve(count)
  for slot in 0..count {
    invariant every at, other in open {
      other < slot and every earlier in 0..at { open[earlier] < other }
    }

    invariant every other in 0..slot {
      (any listed in open { listed == other }) == is_open(other, rule, draft)
    }

    if is_open(slot, rule, draft) { open.push(u32(slot)) }
  }

  Targets { open, seen: draft.mistakes.size }
}

// Takes in the mistakes that have been made since it was last true.
pub fn Targets.caught_up(
  take self,
  rule: Rule,
  slots: SlotsByField,
  draft: Draft,
  formats: Formats,
  edit no_fit: NoFitValues,
) -> Targets {
  proved require is_worth_keeping(rule, draft.record) and are_slots_of(slots, rule)
  proved require @was_true_of(rule, draft, formats) and have_no_fit(no_fit, rule, formats)

  claim result.is_true_of(rule, draft, formats) and have_no_fit(no_fit, rule, formats)

  // Past this many changes, it's quicker to start again.
  most = slot_count(rule, draft.record) / 2
  missed = draft.mistakes[@seen..]
  if missed.size > most { return Targets(rule, draft) }
  stale = slots_edited_by(missed, rule, slots, draft.record)
  if stale.size > most { return Targets(rule, draft) }
  for done, slot in stale {
    invariant every other in 0..slot_count(rule, draft.record) {
      stale[done..].has(other) or @is_right_about(other, rule, draft, formats)
    }

    @refresh(slot, rule, draft, formats, edit no_fit)
  }

  @seen = draft.mistakes.size
  self
}

// Takes in a change to this slot's field.
fn Targets.refresh(
  edit self,
  slot: Size,
  rule: Rule,
  draft: Draft,
  formats: Formats,
  edit no_fit: NoFitValues,
) {
  proved require slot < slot_count(rule, draft.record) and have_no_fit(no_fit, rule, formats)

  claim have_no_fit(no_fit, rule, formats)
  claim every open in @open { open == slot or (old @open).has(open) }
  claim @is_right_about(slot, rule, draft, formats)
  claim every other in 0..slot_count(rule, draft.record) {
    if (old self).is_right_about(other, rule, draft, formats) {
      @is_right_about(other, rule, draft, formats)
    }
  }

  @barren.remove(slot)
  at = @open.partition_point(other => other < slot)
  was_open = @open.get(at) == u32(slot)
  if not is_open(slot, rule, draft) {
    if was_open { _ = @open.remove(at) }
    return
  }

  if not was_open { @open.insert(at, u32(slot)) }
  if not @are_all_barren { return }

  // If this field has nothing to offer either, none need be drawn. Any dice will do to find out.
  var dice = Dice.seeded(0)
  field = field_in(slot, rule, draft.record)
  outcome = find_value(
    rule,
    field,
    draft.record[field],
    draft,
    formats,
    edit no_fit,
    edit dice,
  ) catch _ {
    panic("seeded dice never run out")
  }

  if outcome is :nothing(draws) { @barren.add(slot, draws) } else { @are_all_barren = false }
}

// Takes in that a search of this slot found nothing.
pub fn Targets.note_barren(edit self, slot: Size, draws: DrawCount) { @barren.add(slot, draws) }

// Takes in that a search of every open slot found nothing.
pub fn Targets.note_all_barren(edit self) { @are_all_barren = true }

pub fn Targets.field_at(self, at: Size, rule: Rule, draft: Draft) -> Str {
  field_in(@open[at], rule, draft.record)
}

pub fn Targets.value_at(self, at: Size, rule: Rule, draft: Draft) -> Str {
  value_in(@open[at], rule, draft.record)
}

fn is_open(slot: Size, rule: Rule, draft: Draft) -> Bool {
  claim result == may_damage(
    rule,
    name_in(slot, rule, draft.record),
    draft.record,
    draft.mistakes,
    draft.protected,
  )

  field = field_in(slot, rule, draft.record)
  if rule.fields is not none and not draft.record.has(field) { return false }
  if draft.protected.has(field) { return false }
  match rule.field_state {
    :either => true
    :clean => not draft.is_damaged(field)
    :damaged => draft.is_damaged(field)
  }
}

// Whether all that it says of this record is true.
pub spec fn Targets.is_true_of(self, rule: Rule, draft: Draft, formats: Formats) -> Bool {
  @seen == draft.mistakes.size and @was_true_of(rule, draft, formats)
}

// Whether it's true of each field that no mistake has edited since.
pub spec fn Targets.was_true_of(self, rule: Rule, draft: Draft, formats: Formats) -> Bool {
  @seen <= draft.mistakes.size
    and (every slot in @open { slot < slot_count(rule, draft.record) })
    and every slot in 0..slot_count(rule, draft.record) {
      was_edited(name_in(slot, rule, draft.record), draft.mistakes[@seen..])
        or @is_right_about(slot, rule, draft, formats)
    }
}

spec fn Targets.is_right_about(
  self,
  slot: Size,
  rule: Rule,
  draft: Draft,
  formats: Formats,
) -> Bool {
  if slot >= slot_count(rule, draft.record) { return false }
  field = name_in(slot, rule, draft.record)
  is_listed = any open in @open { open == slot }
  is_listed == may_damage(rule, field, draft.record, draft.mistakes, draft.protected)
    and if is_listed and (@are_all_barren or @barren.has(slot)) {
      offers_no_slip(rule, field, draft.record, draft.mistakes, formats)
    }
}

// The field at this place in the list. Unlike `field_at`, it can't panic.
pub spec fn Targets.name_at(self, at: Int, rule: Rule, draft: Draft) -> Str {
  if 0 <= at < @open.size { name_in(@open[at], rule, draft.record) } else { "" }
}
