// Finds the slips that are too long for a limit, without counting the whole value for each. That
// rests on how Unicode joins code points, which no proof can see, so lengths.tests checks it.

import unicode
import ./typos { Slips, Splice, Spot, character_bounds }

pub type Ruler {
  slips: read Slips,
  bounds: List<Int>,
  // How many characters the value may gain. It's negative if the value is already too long.
  room: Int,
  pub readonly rules_out_all: Bool = false,
}

pub fn Ruler.new(slips: read Slips, limit: Size) -> Ruler {
  bounds = character_bounds(slips.value)
  var ruler = Ruler { slips, room: limit - (bounds.size - 1), bounds }
  ruler.rules_out_all = slips.spots.all(spot => ruler.rules_out_spot(spot))
  ruler
}

// Whether this slip is sure to be too long. One that it lets through may still be.
pub fn Ruler.rules_out(self, number: Size) -> Bool {
  @rules_out_all or @is_too_long(@slips.at(number))
}

fn Ruler.rules_out_spot(self, spot: Spot) -> Bool {
  if @least_growth(spot) is some(growth) { return growth > @room }
  for nth in 0..spot.size {
    if not @is_too_long(spot.splice(@slips.value, nth)) { return false }
  }

  true
}

// The fewest characters that any of a spot's slips adds, if its table can say.
fn Ruler.least_growth(self, spot: Spot) -> Int? {
  (start, end) = (@characters_before(spot.start), @characters_before(spot.end))
  if not (@is_plain_gap(start) and @is_plain_gap(end)) { return none }
  match spot.change {
    :becomes(_) => none
    :becomes_any(found) =>
      (if found.texts.has("") { 0 } else { try found.shortest }) - (end - start)
    :gains_any(found) => try found.shortest
  }
}

// A slip can join the character before it and the two after it, so it counts those and one more. If
// that one has changed too, as when a run of flags pairs up anew, it can't tell.
fn Ruler.is_too_long(self, splice: Splice) -> Bool {
  value = @slips.value
  count = @bounds.size - 1
  first = max(@characters_before(splice.head.size) - 1, 0)
  end = min(@characters_before(value.size - splice.tail.size) + 3, count)
  after = splice.tail[..splice.tail.size - (value.size - @bounds[end])]
  var made = 0, last_size = 0
  for character in unicode.graphemes("{splice.head[@bounds[first]..]}{splice.middle}{after}") {
    made += 1
    last_size = character.size
  }

  is_rest_the_same = end == count or last_size == @bounds[end] - @bounds[end - 1]
  is_rest_the_same and made - (end - first) > @room
}

fn Ruler.characters_before(self, offset: Int) -> Int {
  @bounds.partition_point(bound => bound < offset)
}

// Whether the characters on both sides of the gap after this many are plain, where there are any.
fn Ruler.is_plain_gap(self, gap: Int) -> Bool {
  @bounds[max(gap - 1, 0)..=gap].all(start => {
    if @slips.value.bytes.decode_char(start) is some((first, _)) { is_plain(first) } else { true }
  })
}

// Whether a character that starts with this joins just what an "a" would.
fn is_plain(first: Char) -> Bool {
  first is ' '..='~'
    or unicode.is_letter(first)
      and unicode.script(first) is :latin | :greek | :cyrillic | :armenian | :hebrew | :arabic
        | :han | :hiragana | :katakana
}
