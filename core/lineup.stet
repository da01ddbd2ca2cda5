// Which records are duplicated, and the order that all the dirty records come in.

import ./dice { Dice, OutOfNumbers }
import ./plan { Plan }

// Which clean record a dirty one is copied from.
pub data Origin { source: Size, is_duplicate: Bool }

// Lists each of `count` clean records once, and as many of the plan's duplicates as it allows.
pub fn line_up(count: Size, plan: Plan, edit dice: Dice) -> List<Origin> fails OutOfNumbers {
  claim if succeeds { count <= result.size <= count + plan.duplicates }
  claim if succeeds { result.all(origin => origin.source < count) }
  claim if succeeds {
    every source in 0..count { result.has(Origin { source, is_duplicate: false }) }
  }

  var origins = List.filled_by(count, source => Origin { source, is_duplicate: false })
  for source in choose_duplicates(count, plan, edit dice) {
    origins.push(Origin { source, is_duplicate: true })
  }

  if plan.is_shuffled {
    for at in reverse 1..origins.size { origins.swap(at, dice.below(at + 1)) }
  }

  origins
}

// Returns the source of each duplicate. Every record that's under the limit is equally likely.
fn choose_duplicates(count: Size, plan: Plan, edit dice: Dice) -> List<Size> fails OutOfNumbers {
  claim if succeeds {
    result.size <= plan.duplicates and result.all(source => source < count)
  }

  var open = List<Size>.filled_by(count, source => source), made = List.filled(count, 0)
  var sources = List<Size>()
  while sources.size < plan.duplicates and not open.is_empty() {
    decreases plan.duplicates - sources.size + open.size

    pick = dice.below(open.size)
    source = open[pick]
    if plan.max_duplicates_per_record is some(limit) and made[source] >= limit {
      _ = open.swap_remove(pick)
    } else {
      made[source] += 1
      sources.push(source)
    }
  }

  sources
}
