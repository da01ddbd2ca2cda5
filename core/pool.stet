// Draws numbers without putting them back, and without first listing them all.

import ./dice { Dice, OutOfNumbers }

// The numbers that haven't been drawn yet. They come out just as `Dice.draw` would take them from
// a list, which seeds depend on.
pub type Pool {
  pub readonly size: Size,
  // Until they're listed, each position holds its own number, unless another has moved there. The
  // first move has a field to itself, since most searches end with their first draw.
  first_move: (Size, Size)? = none,
  moved: Map<Size, Size> = Map(),
  listed: List<Size> = [],
}

// A pool of the numbers from 0 to size - 1.
pub fn Pool.new(size: Size) -> Pool { Pool { size } }

// How many random numbers it takes to draw all of a pool of this size. The last draw takes none.
pub fn draws_to_empty(size: Size) -> Size { max(size - 1, 0) }

// Removes a random number and returns it, or returns none if the pool is empty.
pub inline fn Pool.draw(edit self, edit dice: Dice) -> Size? fails OutOfNumbers {
  if @size == 0 { return none }
  at = dice.below(@size)
  (drawn, last) = (@number_at(at), @number_at(@size - 1))
  if at < @listed.size { @listed[at] = last } else { @move_unlisted(at, last) }
  @size -= 1
  drawn
}

fn Pool.move_unlisted(edit self, at: Size, number: Size) {
  if @first_move is none {
    @first_move = (at, number)
  } else if @moved.size < @size / 128 {
    @moved[at] = number
  } else {
    // A list is quicker, which pays for making one once a search has gone on this long.
    @listed = @numbers()
    @listed[at] = number
  }
}

// Keeps just the numbers that pass the test, in their order.
pub fn Pool.retain(edit self, is_kept: pure fn(Size) -> Bool) {
  @listed = @numbers().filter(is_kept)
  @size = @listed.size
}

pub fn Pool.numbers(self) -> List<Size> {
  if not @listed.is_empty() { return @listed[..@size] }
  var numbers = List<Size>.filled_by(@size, at => at)
  if @first_move is some((at, number)) and at < @size { numbers[at] = number }
  for at, number in @moved {
    if at < @size { numbers[at] = number }
  }

  numbers
}

inline fn Pool.number_at(self, at: Size) -> Size {
  if at < @listed.size { return @listed[at] }
  (first_at, first_number) = @first_move else return at
  @moved.get(at) else if at == first_at { first_number } else { at }
}
