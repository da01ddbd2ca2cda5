test "a pool gives what a list would, from the same numbers" (seed: Int, thinned_at: u8) {
  size = each(0, 1, 2, 3, 128, 130, 600)
  var pool = Pool(size), list = List<Size>.filled_by(size, at => at)
  var dice = Dice.seeded(seed), same_dice = Dice.seeded(seed)
  for turn in 0..=size {
    expect pool.draw(edit dice) == same_dice.draw(edit list) and pool.numbers() == list
    if turn != thinned_at { continue }
    pool = Pool.of(pool.numbers().filter(number => number % 3 > 0))
    list.retain(number => number % 3 > 0)
  }

  expect dice.below(1 << 60) == same_dice.below(1 << 60)
}

test "a pool that's too large to list can still be drawn from" {
  var pool = Pool(1 << 50), dice = Dice.of_numbers([7, 7, 7])
  expect List.filled_by(3, _ => pool.draw(edit dice)) == [7, (1 << 50) - 1, (1 << 50) - 2]
}
