import random
import ../tests/samples { any_text, parts }
import ./confusions { Confusions }
import ./typos

fn every_kind(value: Str, table: Confusions) -> List<Slips> {
  [
    typos.confusions(value, table),
    typos.strays(value, table),
    typos.omissions(value),
    typos.repeats(value),
    typos.transpositions(value),
    typos.word_swaps(value),
    typos.blanks(value),
  ]
}

// Expects no slip to be ruled out at the lowest limit that it fits. Unless the value has flags,
// each has to be ruled out just below that.
fn check_slips(slips: Slips) {
  for number in 0..slips.size {
    length = unicode.grapheme_count(slips.at(number).build())
    expect not Ruler(slips, length).rules_out(number)
    if length > 0 and not slips.value.contains("🇳") {
      expect Ruler(slips, length - 1).rules_out(number)
    }
  }
}

test "a ruler agrees with a count of the whole value, for any slip" (seed: Int) {
  var rng = random.new(seed)
  for _ in 0..20 {
    alphabet = rng.sample(parts, rng.between(2, 5)) + [" "]
    var table = Confusions()
    for _ in 0..rng.below(5) {
      table.add(any_text(edit rng, alphabet, 2), any_text(edit rng, alphabet, 3))
    }

    value = any_text(edit rng, alphabet, 12)
    for slips in every_kind(value, table) { check_slips(slips) }
  }
}

test "it agrees for every part in every gap of every value of up to three parts" {
  set_time_limit(120s)
  table = Confusions.of_pairs([("", parts[each(0..parts.size)])])
  var values: List<Text> = [""]
  for _ in 0..3 {
    values = [""] + values.flat_map(value => parts.map(last => "{value}{last}"))
  }

  for value in values { check_slips(typos.confusions(value, table)) }
}

test "half a flag can make a long run of them pair up anew" {
  value = "🇳".repeat(each(0..12)) + "a"
  table = Confusions.of_pairs([("", "🇳")])
  for slips in every_kind(value, table) { check_slips(slips) }
}

test "a value's slips are all ruled out, until the table has one that fits" {
  value = each("Anne", "जगत", "한국")
  var table = Confusions.of_pairs([("", "xy"), ("", "z")])
  limit = unicode.grapheme_count(value)
  expect Ruler(typos.strays(value, table), limit).rules_out_all
  table.add("", "\u{301}")
  expect not Ruler(typos.strays(value, table), limit).rules_out_all
}

// The planes that are left out have only Han ideographs and private use, or nothing yet.
test "every plain character joins just what an a would" {
  set_time_limit(120s)
  plane = each(0, 1, 14)
  befores = parts + ["👩\u{200d}", "क्"]
  afters = parts + ["\u{200d}👩", "\u{94d}क"]
  for code in plane * 0x10000..(plane + 1) * 0x10000 {
    plain = Char.of(u32(code)) else continue
    if not is_plain(plain) { continue }
    for at, before in befores {
      expect unicode.grapheme_count("{before}{plain}{afters[at]}")
        == unicode.grapheme_count("{before}a{afters[at]}")
    }
  }
}
