// The fields of one record in which a search by one rule has found nothing. Such a field is barren
// until a mistake changes it.

import ./dice { Dice, DrawCount, OutOfNumbers }

// Each list is by slot, and ends at its last entry that matters. That keeps the common case, of a
// field with no slips and so no draws, in the CPU's cache.
pub type BarrenSlots {
  is_barren: List<Bool> = [],
  draws: List<DrawCount> = [],
  pub readonly total_draws: DrawCount = 0,
}

pub fn BarrenSlots.new() -> BarrenSlots { BarrenSlots {} }

pub fn BarrenSlots.has(self, slot: Size) -> Bool { @is_barren.get(slot) == true }

pub fn BarrenSlots.add(edit self, slot: Size, draws: DrawCount) {
  @is_barren.grow_to(slot + 1, false)
  @is_barren[slot] = true
  if draws == 0 { return }
  @draws.grow_to(slot + 1, 0)
  @draws[slot] = draws
  @total_draws += draws
}

pub fn BarrenSlots.remove(edit self, slot: Size) {
  if slot < @is_barren.size { @is_barren[slot] = false }
  if slot < @draws.size { @total_draws -= replace(edit @draws[slot], 0) }
}

// Uses up the random numbers that another search of this slot would draw.
pub fn BarrenSlots.pass_over(self, slot: Size, edit dice: Dice) fails OutOfNumbers {
  if slot < @draws.size { dice.skip(@draws[slot]) }
}
