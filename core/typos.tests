fn results(value: Str, find: fn(Str) -> List<Splice>) -> List<Text> {
  find(value).map(splice => splice.applied_to(value))
}

const misread = Confusions.of_pairs([("rn", "m"), ("r", "t"), ("e", "c"), ("-", "")])

test "a confusion replaces a piece of any length" {
  expect results("Arne-r", value => confusions(value, misread))
    == ["Atne-r", "Ame-r", "Arnc-r", "Arner", "Arne-t"]
}

test "a confusion doesn't match part of a character" {
  expect confusions("e\u{301}", misread).is_empty()
}

test "an empty piece matches every gap" {
  gaps = Confusions.of_pairs([("", "_")])
  expect results("ab", value => confusions(value, gaps)) == ["_ab", "a_b", "ab_"]
}

test "a stray lands on either side of its piece" {
  expect results("be-", value => strays(value, misread)) == ["bce-", "bec-"]
}

test "an omission drops a whole character, and never the only one" {
  expect results("Zoe\u{308}", omissions) == ["oe\u{308}", "Ze\u{308}", "Zo"]
  expect results("Ann", omissions) == ["nn", "An"]
  expect omissions(each("", "A", "🇳🇴")).is_empty()
}

test "a repeat doubles a whole character" {
  expect results("🇳🇴oo", repeats) == ["🇳🇴🇳🇴oo", "🇳🇴ooo"]
  expect repeats("").is_empty()
}

test "only characters that differ are transposed" {
  expect results("Annè", transpositions) == ["nAnè", "Anèn"]
  expect transpositions(each("", "a", "aaa")).is_empty()
}

test "words change places around their white space" {
  expect results(" 12  Elm\u{a0}St", word_swaps) == [" Elm  12\u{a0}St", " 12  St\u{a0}Elm"]
  expect word_swaps(each("", " Ann ", "Bora Bora")).is_empty()
}

test "only a value that's there is blanked" {
  expect results("Ann", blanks) == [""]
  expect blanks("").is_empty()
}
