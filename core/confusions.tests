test "a pair works one way, and counts once" {
  confusions = Confusions.of_pairs([("rn", "m"), ("rn", "m"), ("é", "e"), ("same", "same")])
  expect confusions.alternatives_to("rn") == ["m"]
  expect confusions.alternatives_to(each("m", "r", "same")).is_empty()
  expect confusions.piece_sizes == [2]
}

test "a group works every way" {
  confusions = Confusions.of_groups(["1 l I", "I T"])
  expect confusions.alternatives_to("l") == ["1", "I"]
  expect confusions.alternatives_to("I") == ["1", "l", "T"]
}

test "a key is mistaken for those that it touches" {
  keyboard = Confusions.of_keyboard(["1234567890", "qwertyuiop", "asdfghjkl", "zxcvbnm"])
  expect keyboard.alternatives_to("s") == ["w", "e", "a", "d", "z", "x"]
  expect keyboard.alternatives_to("Q") == ["1", "2", "W", "A"]
  expect keyboard.alternatives_to("m") == ["j", "k", "n"]
  expect keyboard.alternatives_to("1") == ["2", "q"]
}

test "a keyboard has both cases, whichever its rows are written in" {
  keyboard = Confusions.of_keyboard(each(["qwe", "asø"], ["QWE", "ASØ"]))
  expect keyboard.alternatives_to("s") == ["w", "e", "a", "ø"]
  expect keyboard.alternatives_to("S") == ["W", "E", "A", "Ø"]
}

test "a key keeps an accent that's encoded after its letter" {
  swedish = Confusions.of_keyboard(["qwertyuiopa\u{30a}", "asdfghjklo\u{308}a\u{308}", "zxcvbnm"])
  expect swedish.alternatives_to("o") == ["i", "p", "k", "l"]
  expect swedish.alternatives_to("O\u{308}") == ["P", "A\u{30a}", "L", "A\u{308}"]
}
