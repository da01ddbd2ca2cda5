// The caller's random numbers, and the choices that are made with them.

import random
import ./leaps

// Where the random numbers come from.
pub type Dice { source: Source }

type Source = generator(random.Rng) | listed(Deque<u64>)

// How many random numbers a search draws. If it finds nothing, that's the same whatever they are.
pub type DrawCount = Size

// The numbers given to Dice.of_numbers ran out before the work was done.
pub data OutOfNumbers {}

pub OutOfNumbers is Shown {
  fn text(self) -> Text { "the list of random numbers ran out" }
}

pub spec fn Dice.is_seeded(self) -> Bool { @source is :generator(_) }

// Dice that never run out. A seed always gives the same numbers.
pub fn Dice.seeded(seed: i128) -> Dice {
  claim result.is_seeded()

  Dice { source: :generator(random.new(seed)) }
}

// Dice that use these numbers in order, one for each choice. A choice among n things takes its
// number modulo n, so 32-bit numbers do as well as 64-bit ones unless the weights are huge.
pub fn Dice.of_numbers(numbers: [u64]) -> Dice {
  var queue = Deque<u64>()
  for number in numbers { queue.push_back(number) }
  Dice { source: :listed(queue) }
}

// Returns a number from 0 to count - 1. It uses no random number if there's only one answer.
pub fn Dice.below(edit self, count: Int) -> Int fails OutOfNumbers {
  require count >= 1

  claim if succeeds { 0 <= result < count }
  claim if (old self).is_seeded() { succeeds and @is_seeded() }

  if count == 1 { return 0 }
  number = match edit @source {
    :generator(rng) => rng.next()
    :listed(queue) => queue.pop_front() else fail OutOfNumbers {}
  }

  Int(number % u64(count))
}

// Uses up this many numbers. A search that's known to find nothing skips those that it would have
// drawn, so that later choices don't depend on what was known.
pub fn Dice.skip(edit self, count: Size) fails OutOfNumbers {
  claim if (old self).is_seeded() { succeeds and @is_seeded() }

  match edit @source {
    :generator(rng) => leaps.advance(edit rng, count)
    :listed(queue) => for _ in 0..count { _ = queue.pop_front() else fail OutOfNumbers {} }
  }
}

// Removes a random item from the pool and returns it, or returns none if the pool is empty.
// The search uses `Pool` instead. This is the plain model that pool.tests checks it against, so the
// two have to stay apart. It's still `pub`, since a user's program may call it.
pub fn Dice.draw<T>(edit self, edit pool: List<T>) -> T? fails OutOfNumbers {
  claim if succeeds and result is not none { pool.size < old pool.size }
  claim if succeeds and result is some(item) { is_permutation(pool + [item], old pool) }
  claim if succeeds { (result is none) == (old pool).is_empty() }
  claim if (old self).is_seeded() { succeeds and @is_seeded() }

  if pool.is_empty() { return none }
  pool.swap_remove(@below(pool.size))
}

// Picks a position in proportion to its weight, or returns none if every weight is 0.
pub fn Dice.weighted(edit self, weights: [u32]) -> Int? fails OutOfNumbers {
  claim if succeeds and result is some(at) { 0 <= at < weights.size and weights[at] > 0 }
  claim if succeeds and result is none {
    every weight in weights { weight == 0 }
  }

  claim if (old self).is_seeded() { succeeds and @is_seeded() }

  total = weights.sum(weight => Int(weight))
  if total == 0 { return none }
  var rest = @below(total)
  for at, weight in weights {
    if rest < weight { return at }
    rest -= weight
  }

  panic("a number below the total falls within one of the weights")
}
