// Draws numbers without putting them back, and without first listing them all.

import ./dice { Dice, DrawCount, OutOfNumbers }

// The numbers that haven't been drawn yet. They come out just as `Dice.draw` would take them from
// a list, which seeds depend on.
pub type Pool {
  pub readonly size: Size,
  // Until they're listed, each position holds its own number, unless another has moved there. The
  // first move has a field to itself, since most searches end with their first draw.
  first_move: (Size, Size)? = none,
  moved: Map<Size, Size> = Map(),
  listed: List<Size> = [],
}
  claim @listed.is_empty() or @size <= @listed.size
  claim @first_move is not none or @moved.is_empty()

pub spec fn Pool.has(self, number: Int) -> Bool {
  any at in 0..@size { @number_at(at) == number }
}

// A pool of the numbers from 0 to size - 1.
pub fn Pool.new(size: Size) -> Pool {
  claim result.size == size
  claim every number: Size { result.has(number) == (number < size) }

  Pool { size }
}

// A pool of these numbers, in this order.
pub fn Pool.of(take listed: List<Size>) -> Pool {
  claim result.size == (old listed).size
  claim every number: Size { result.has(number) == (old listed).has(number) }

  Pool { size: listed.size, listed }
}

// How many random numbers it takes to draw all of a pool of this size. The last draw takes none.
pub fn draws_to_empty(size: Size) -> DrawCount { max(size - 1, 0) }

// Removes a random number and returns it, or returns none if the pool is empty.
pub inline fn Pool.draw(edit self, edit dice: Dice) -> Size? fails OutOfNumbers {
  claim if (old dice).is_seeded() { succeeds and dice.is_seeded() }
  claim if succeeds { (result is none) == (old @size == 0) }
  claim if succeeds and result is none { identical(self, old self) }
  claim if succeeds and result is some(drawn) {
    @size < old @size
      and every number: Size { (old self).has(number) == (@has(number) or number == drawn) }
  }

  if @size == 0 { return none }
  at = dice.below(@size)
  (drawn, last) = (@number_at(at), @number_at(@size - 1))
  spec before = self
  if at < @listed.size { @listed[at] = last } else { @move_unlisted(at, last) }
  @size -= 1
  prove every other in 0..@size {
    @number_at(other) == if other == at { last } else { before.number_at(other) }
  }

  drawn
}

fn Pool.move_unlisted(edit self, at: Size, number: Size) {
  proved require @listed.is_empty() and at < @size

  claim @size == old @size
  claim every other in 0..@size {
    @number_at(other) == if other == at { number } else { (old self).number_at(other) }
  }

  if @first_move is none {
    @first_move = (at, number)
  } else if @moved.size < @size / 128 {
    @moved[at] = number
  } else {
    // A list is quicker, which pays for making one once a search has gone on this long.
    @listed = @numbers()
    @listed[at] = number
  }
}

pub fn Pool.numbers(self) -> List<Size> {
  claim result.size == @size and every at, number in result { number == @number_at(at) }
  claim every number: Size { result.has(number) == @has(number) }

  if not @listed.is_empty() { return @listed[..@size] }
  var numbers = List<Size>.filled_by(@size, at => at)
  if @first_move is some((at, number)) and at < @size { numbers[at] = number }
  for at, number in @moved {
    invariant numbers.size == @size and every other, held in numbers {
      held
        == if not _rest.has(other) {
          @number_at(other)
        } else if @first_move is some((first_at, first_number)) and first_at == other {
          first_number
        } else {
          other
        }
    }

    if at < @size { numbers[at] = number }
  }

  numbers
}

inline fn Pool.number_at(self, at: Size) -> Size {
  if at < @listed.size { return @listed[at] }
  (first_at, first_number) = @first_move else return at
  @moved.get(at) else if at == first_at { first_number } else { at }
}
