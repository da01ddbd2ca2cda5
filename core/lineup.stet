// Which records are duplicated, and the order that all the dirty records come in.

import ./dice { Dice, OutOfNumbers }
import ./plan { Plan }

// Which clean record a dirty one is copied from.
pub data Origin { source: Size, is_duplicate: Bool }

// Lists each of `count` clean records once, and as many of the plan's duplicates as it allows.
pub fn line_up(count: Size, plan: Plan, edit dice: Dice) -> List<Origin> fails OutOfNumbers {
  claim if (old dice).is_seeded() { succeeds and dice.is_seeded() }
  claim if succeeds { count <= result.size <= count + plan.duplicates }
  claim if succeeds { result.all(origin => origin.source < count) }
  claim if succeeds {
    every source in 0..count { result.count_of(Origin { source, is_duplicate: false }) == 1 }
  }

  claim if succeeds and plan.max_duplicates_per_record is some(limit) {
    every source in 0..count {
      result.count_of(Origin { source, is_duplicate: true }) <= limit
    }
  }

  claim if succeeds and result.size < count + plan.duplicates {
    every source in 0..count {
      plan.max_duplicates_per_record is some(limit)
        and result.count_of(Origin { source, is_duplicate: true }) == limit
    }
  }

  var origins = List.filled_by(count, source => Origin { source, is_duplicate: false })
  prove every source in 0..count {
    origins.count_of(Origin { source, is_duplicate: false }) == 1
  }

  sources = choose_duplicates(count, plan, edit dice)
  for at, source in sources {
    invariant every other in 0..count {
      origins.count_of(Origin { source: other, is_duplicate: false }) == 1
        and origins.count_of(Origin { source: other, is_duplicate: true })
          == sources[..at].count_of(other)
    }

    origins.push(Origin { source, is_duplicate: true })
  }

  if plan.is_shuffled {
    spec unshuffled = origins
    for at in reverse 1..origins.size {
      invariant is_permutation(origins, unshuffled)

      origins.swap(at, dice.below(at + 1))
    }
  }

  origins
}

// Returns the source of each duplicate. Every record that's under the limit is equally likely.
fn choose_duplicates(count: Size, plan: Plan, edit dice: Dice) -> List<Size> fails OutOfNumbers {
  claim if (old dice).is_seeded() { succeeds and dice.is_seeded() }
  claim if succeeds {
    result.size <= plan.duplicates and result.all(source => source < count)
  }

  claim if succeeds and plan.max_duplicates_per_record is some(limit) {
    every source in 0..count { result.count_of(source) <= limit }
  }

  claim if succeeds and result.size < plan.duplicates {
    every source in 0..count {
      plan.max_duplicates_per_record is some(limit) and result.count_of(source) == limit
    }
  }

  var open = List<Size>.filled_by(count, source => source), made = List.filled(count, 0)
  var sources = List<Size>()
  while sources.size < plan.duplicates and not open.is_empty() {
    decreases plan.duplicates - sources.size + open.size
    invariant made.size == count
      and every other in 0..count { made[other] == sources.count_of(other) }
    invariant if plan.max_duplicates_per_record is some(limit) {
      every other in 0..count { made[other] <= limit }
    }

    // Only a record that's at its limit is no longer open.
    invariant every other in 0..count {
      open.has(other) or plan.max_duplicates_per_record is some(limit) and made[other] == limit
    }

    pick = dice.below(open.size)
    source = open[pick]
    if plan.max_duplicates_per_record is some(limit) and made[source] >= limit {
      _ = open.swap_remove(pick)
    } else {
      made[source] += 1
      sources.push(source)
    }
  }

  sources
}
