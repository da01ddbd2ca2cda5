fn built(slips: Slips) -> List<Text> { List.filled_by(slips.size, at => slips.at(at).build()) }

const misread = Confusions.of_pairs([("rn", "m"), ("r", "t"), ("e", "c"), ("-", "")])

test "a confusion replaces a piece of any length" {
  expect built(confusions("Arne-r", misread)) == ["Atne-r", "Ame-r", "Arnc-r", "Arner", "Arne-t"]
}

test "a confusion doesn't match part of a character" {
  expect confusions("e\u{301}", misread).size == 0
}

test "an empty piece matches every gap" {
  gaps = Confusions.of_pairs([("", "_")])
  expect built(confusions("ab", gaps)) == ["_ab", "a_b", "ab_"]
}

test "a stray lands on either side of its piece" {
  expect built(strays("be-", misread)) == ["bce-", "bec-"]
}

test "an empty alternative is no stray, wherever it's listed" {
  var alternatives: List<Str> = ["x", "y"]
  alternatives.insert(each(0..3), "")
  table = Confusions.of_pairs(alternatives.map(text => ("a"[..], text)) + [("b"[..], ""[..])])
  expect built(strays("bab", table)) == ["bxab", "baxb", "byab", "bayb"]
}

test "an omission drops a whole character, and never the only one" {
  expect built(omissions("Zoe\u{308}")) == ["oe\u{308}", "Ze\u{308}", "Zo"]
  expect built(omissions("Ann")) == ["nn", "An"]
  expect omissions(each("", "A", "🇳🇴")).size == 0
}

test "a repeat doubles a whole character" {
  expect built(repeats("🇳🇴oo")) == ["🇳🇴🇳🇴oo", "🇳🇴ooo"]
  expect repeats("").size == 0
}

test "a character that would join its own copy isn't repeated" {
  expect built(repeats("जगत्")) == ["जजगत्", "जगगत्"]
  expect repeats(each("\u{301}", "🇳", "👩\u{200d}", "\u{1100}")).size == 0
}

test "only characters that differ are transposed" {
  expect built(transpositions("Annè")) == ["nAnè", "Anèn"]
  expect transpositions(each("", "a", "aaa")).size == 0
}

test "words change places around their white space" {
  expect built(word_swaps(" 12  Elm\u{a0}St")) == [" Elm  12\u{a0}St", " 12  St\u{a0}Elm"]
  expect word_swaps(each("", " Ann ", "Bora Bora")).size == 0
}

test "only a value that's there is blanked" {
  expect built(blanks("Ann")) == [""]
  expect blanks("").size == 0
}

// This takes billions of steps if every size up to the long piece's is looked up.
test "one long piece doesn't slow the search for the others" {
  table = Confusions.of_pairs([("a".repeat(5004), "0"), ("b", "d")])
  value = "a".repeat(5004) + "b"
  for _ in 0..20 {
    expect built(confusions(value, table)) == ["0b", "a".repeat(5004) + "d"]
  }
}
