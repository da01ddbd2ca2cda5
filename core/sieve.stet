// Keeps back the slips that a field's format would refuse. Building a slip is what takes the time,
// so it goes by a slip's size alone where it can.

import ./allowed { is_ruled_out, suits }
import ./formats { Format }
import ./lengths { Ruler }
import ./rules { Rule }
import ./typos { Slips }

// With fewer slips than this, it's about as quick to try them all as to find that none can fit.
pub const many_slips = 32

// With fewer slips left than this, it's quicker to count each in full than to make a ruler.
const worth_measuring = 4

pub type Sieve {
  pub readonly slips: read Slips,
  pub readonly rule: read Rule,
  pub readonly format: read Format?,
  // For a limit on length. The first slip usually fits, so this is only made once one hasn't.
  ruler: Ruler? = none,
  // Whether it can tell that no slip will pass, so that the rest needn't be tried.
  pub readonly stops_all: Bool,
}
  claim if @ruler is some(known) {
    not @rule.ignores_formats
      and @format?.shape is some(:length(limit))
      and if Ruler(@slips, limit) returns made { identical(known, made) }
  }

  claim if @stops_all {
    every number in 0..@slips.size { is_stopped(@rule, @slips, number, @format) }
  }

// Whether this slip doesn't suit the format, or a ruler says that it's too long.
pub spec fn is_stopped(rule: Rule, slips: Slips, number: Size, format: read Format?) -> Bool {
  is_ruled_out(rule, slips, number, format)
    or if slips.at(number) returns splice { not suits(rule, splice.spelled(), format) }
}

pub fn Sieve.new(slips: read Slips, rule: read Rule, format: read Format?) -> Sieve {
  stops_all = slips.size >= many_slips
    and not rule.ignores_formats
    and format?.most_bytes() is some(most)
    and slips.are_all_over(most)
  Sieve { slips, rule, format, stops_all }
}

// Builds this slip, unless it's stopped. `left` is how many more there are to try.
pub inline fn Sieve.sift(edit self, number: Size, left: Size) -> Text? {
  claim if result is none { is_stopped(@rule, @slips, number, @format) }
  claim if result is some(spoiled) {
    spoiled == @slips.at(number).spelled() and suits(@rule, spoiled, @format)
  }

  if @ruler is some(known) and known.rules_out(number) { return none }
  spoiled = @slips.at(number).build()
  if @rule.accepts(spoiled, @format) { return spoiled }
  if @ruler is none and left >= worth_measuring and @format?.shape is some(:length(limit)) {
    ruler = Ruler(@slips, limit)
    @stops_all = ruler.rules_out_all
    @ruler = ruler
  }

  none
}
