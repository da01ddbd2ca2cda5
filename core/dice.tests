test "listed numbers are used in order, until they run out" {
  var dice = Dice.of_numbers([3, 14, 0xffff_ffff_ffff_ffff])
  expect dice.below(10) == 3 and dice.below(10) == 4 and dice.below(10) == 5
  expect dice.below(1) == 0
  expect dice.below(2) fails OutOfNumbers {}
}

test "a seed gives its generator's numbers" (seed: Int) {
  var dice = Dice.seeded(seed), rng = random.new(seed)
  for _ in 0..5 { expect dice.below(1000) == Int(rng.next() % 1000) }
}

test "drawing empties the pool, and gives each item once" (seed: Int, items: List<u8>) {
  var dice = Dice.seeded(seed), pool = items, drawn = List<u8>()
  while dice.draw(edit pool) is some(item) { drawn.push(item) }
  expect drawn.sorted() == items.sorted()
}

test "each position gets as many numbers as its weight" {
  var dice = Dice.of_numbers([0, 1, 2, 3, 4])
  for expected in [1, 1, 3, 3, 3] { expect dice.weighted([0, 2, 0, 3, 0]) == expected }
  expect dice.weighted([0, 0]) is none and dice.weighted([]) is none
}

test "the largest weights keep their shares" {
  most = u32.max_value()
  var dice = Dice.of_numbers([0xffff_fffe, 0xffff_ffff, 0x1_ffff_fffd, 0x1_ffff_fffe])
  for expected in [0, 1, 1, 2] { expect dice.weighted([most, most, 1]) == expected }
}

fn next_few(take dice: Dice) -> List<Int> { List.filled_by(5, _ => dice.below(1 << 62)) }

test "skipping numbers leaves seeded dice where drawing them would" (seed: Int, count: u16) {
  var skipped = Dice.seeded(seed), drawn = Dice.seeded(seed)
  steps = each(0, 511, 512) + Int(count)
  skipped.skip(steps)
  for _ in 0..steps { _ = drawn.below(2) }
  expect next_few(skipped) == next_few(drawn)
}

test "a long skip is the same as its two parts" (seed: Int) {
  half = 1 << each(8..30)
  var whole = Dice.seeded(seed), parts = Dice.seeded(seed)
  whole.skip(2 * half)
  parts.skip(half - 1)
  parts.skip(half + 1)
  expect next_few(whole) == next_few(parts)
}

test "skipping uses up a list, and can run out" {
  var dice = Dice.of_numbers([1, 2, 3, 4])
  dice.skip(2)
  expect dice.below(10) == 3
  expect dice.skip(2) fails OutOfNumbers {}
  expect dice.below(10) fails OutOfNumbers {}
}
