import random

test "a pair works one way, and counts once" {
  confusions = Confusions.of_pairs([("rn", "m"), ("rn", "m"), ("é", "e"), ("same", "same")])
  expect confusions.alternatives_to("rn") == ["m"]
  expect confusions.alternatives_to(each("m", "r", "same")).is_empty()
  expect confusions.piece_sizes == [2]
}

test "a group works every way" {
  confusions = Confusions.of_groups(["1 l I", "I T"])
  expect confusions.alternatives_to("l") == ["1", "I"]
  expect confusions.alternatives_to("I") == ["1", "l", "T"]
}

// This takes tens of billions of steps if each alternative is compared with all the earlier ones.
test "a piece can have a whole dictionary of alternatives" {
  var confusions = Confusions()
  for at in 0..300_000 { confusions.add("", "word {at}") }
  confusions.add("", "word 0")
  expect confusions.alternatives_to("").size == 300_000
}

test "a key is mistaken for those that it touches" {
  keyboard = Confusions.of_keyboard(["1234567890", "qwertyuiop", "asdfghjkl", "zxcvbnm"])
  expect keyboard.alternatives_to("s") == ["w", "e", "a", "d", "z", "x"]
  expect keyboard.alternatives_to("Q") == ["1", "2", "W", "A"]
  expect keyboard.alternatives_to("m") == ["j", "k", "n"]
  expect keyboard.alternatives_to("1") == ["2", "q"]
}

test "a keyboard has both cases, whichever its rows are written in" {
  keyboard = Confusions.of_keyboard(each(["qwe", "asø"], ["QWE", "ASØ"]))
  expect keyboard.alternatives_to("s") == ["w", "e", "a", "ø"]
  expect keyboard.alternatives_to("S") == ["W", "E", "A", "Ø"]
}

test "a key keeps an accent that's encoded after its letter" {
  swedish = Confusions.of_keyboard(["qwertyuiopa\u{30a}", "asdfghjklo\u{308}a\u{308}", "zxcvbnm"])
  expect swedish.alternatives_to("o") == ["i", "p", "k", "l"]
  expect swedish.alternatives_to("O\u{308}") == ["P", "A\u{30a}", "L", "A\u{308}"]
}

// Each key, as a small letter and as a capital. On a Thai or Hindi keyboard, a vowel sign or a
// virama is a key of its own, though it joins the letter before it in a row.
const sample_keys: List<(Text, Text)> = [
  ("a", "A"),
  ("é", "É"),
  ("e\u{301}", "E\u{301}"),
  ("ẹ\u{300}", "Ẹ\u{300}"),
  ("ß", "ß"),
  ("か\u{3099}", "か\u{3099}"),
  ("1\u{fe0f}\u{20e3}", "1\u{fe0f}\u{20e3}"),
  ("🇳🇴", "🇳🇴"),
  ("👍🏽", "👍🏽"),
  ("👩\u{200d}🔬", "👩\u{200d}🔬"),
  ("พ", "พ"),
  ("\u{e31}", "\u{e31}"),
  ("\u{e33}", "\u{e33}"),
  ("क", "क"),
  ("ष", "ष"),
  ("\u{94d}", "\u{94d}"),
]

// Keys are 2 units wide, and each row starts 1 further right. Those that touch are within a width.
fn are_touching(first: Int, second: Int, row_size: Int) -> Bool {
  down = second / row_size - first / row_size
  right = 2 * (second % row_size - first % row_size) + down
  first != second and down.abs() <= 1 and right.abs() <= 2
}

test "on any keyboard, a whole key is mistaken for just those that it touches" (seed: Int) {
  var rng = random.new(seed)
  keys = rng.sample(sample_keys, rng.between(1, sample_keys.size))
  row_size = rng.between(1, 6)
  rows = keys.chunks(row_size).map(row => row.map(key => key.0).join(""))
  keyboard = Confusions.of_keyboard(rows.map(row => row[..]))
  for at, (small, capital) in keys {
    near =
      List.filled_by(keys.size, other => other).filter(other => are_touching(at, other, row_size))
    expect keyboard.alternatives_to(small) == near.map(other => keys[other].0)
    if capital != small {
      expect keyboard.alternatives_to(capital) == near.map(other => keys[other].1)
    }
  }
}
