const nothing = Plan { rules: [], budget: 0 }

fn sources(count: Size, plan: Plan, seed: Int) -> List<Size> {
  var dice = Dice.seeded(seed)
  line_up(count, plan, edit dice).map(origin => origin.source)
}

test "unshuffled, the originals come first and in order" {
  var dice = Dice.of_numbers([2, 0, 2])
  origins = line_up(3, Plan { ..nothing, duplicates: 3, is_shuffled: false }, edit dice)
  expect origins.map(origin => origin.source) == [0, 1, 2, 2, 0, 2]
  expect origins.map(origin => origin.is_duplicate) == [false, false, false, true, true, true]
}

test "duplicates stop only when every record is at its limit" (seed: Int) {
  plan = Plan { ..nothing, duplicates: 100, max_duplicates_per_record: 2 }
  expect sources(2, plan, seed).sorted() == [0, 0, 0, 1, 1, 1]
  expect sources(2, Plan { ..plan, max_duplicates_per_record: 0 }, seed).sorted() == [0, 1]
  expect sources(2, Plan { ..plan, max_duplicates_per_record: none }, seed).size == 102
  expect sources(0, plan, seed).is_empty()
}

test "each way that the dice can fall gives a different order" {
  var orders = Set<List<Size>>()
  for number in 0..6 {
    var dice = Dice.of_numbers([u64(number / 2), u64(number % 2)])
    orders.add(line_up(3, nothing, edit dice).map(origin => origin.source))
  }

  expect orders.size == 6
}
