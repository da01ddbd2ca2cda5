import ./confusions { Confusions }
import ./typos

const repeat = Rule { name: "repeat", kind: :repeat }
const careless = Rule { ..repeat, ignores_formats: true }

test "a slip passes if it fits, or if the rule ignores formats" {
  (slips, format) = (typos.repeats("12"), Format.whole_number(0, 120))
  var strict = Sieve(slips, repeat, format), lax = Sieve(slips, careless, format)
  expect strict.sift(0, left: 1) == "112" and strict.sift(1, left: 0) is none
  expect lax.sift(1, left: 1) == "122"
}

test "many slips that are all too large for a mask are stopped before any is built" {
  slips = typos.repeats("12".repeat(many_slips))
  exact = Format.masks(["##".repeat(many_slips)])
  roomy = Format.masks(["##".repeat(many_slips) + "#"])
  expect Sieve(slips, repeat, exact).stops_all
  expect not Sieve(slips, repeat, roomy).stops_all and not Sieve(slips, careless, exact).stops_all
}

test "once a slip is too long, the rest are stopped unless one of them fits" {
  has_accent = each(false, true)
  var table = Confusions.of_pairs([("", "x")])
  if has_accent { table.add("e", "e\u{301}") }
  (slips, format) = (typos.confusions("Anne", table), Format.length(4))
  var sieve = Sieve(slips, repeat, format)
  expect not sieve.stops_all
  expect sieve.sift(0, left: slips.size - 1) is none and sieve.stops_all == not has_accent
}
