// The ways to spoil one value. A character here is what a person sees as one, so a letter is never
// parted from its accent.

import unicode
import ./confusions { Alternatives, Confusions }
import ./formats { Format }

// The ways that one kind of mistake can spoil a value, numbered from 0. A table may have a whole
// dictionary for each place in it, so only the places are listed.
pub type Slips {
  pub readonly value: Str,
  pub readonly spots: List<Spot> = [],
  pub readonly size: Size = 0,
}

// The value's bytes from start to end, and what may happen to them. It has `size` slips, which are
// numbered from `first`.
pub data Spot { start: Size, end: Size, change: Change, first: Size, size: Size }

pub type Change =
  | becomes(Text)
  | becomes_any(read Alternatives)
  | gains_any(read Alternatives)  // One that isn't empty goes just before it, or just after.

pub fn Slips.new(value: Str) -> Slips { Slips { value } }

fn Slips.add(edit self, start: Size, end: Size, take change: Change) {
  size = match change {
    :becomes(_) => 1
    :becomes_any(found) => found.texts.size
    :gains_any(found) => 2 * (found.texts.size - Int(found.texts.has("")))
  }

  @spots.push(Spot { start, end, change, first: @size, size })
  @size += size
}

pub fn Slips.at(self, number: Size) -> Splice {
  spot = @spots[@spots.partition_point(each_spot => each_spot.first <= number) - 1]
  spot.splice(@value, number - spot.first)
}

// Whether every slip is sure to have more than this many bytes.
pub fn Slips.are_all_over(self, bytes: Int) -> Bool {
  claim if result {
    every number in 0..@size {
      if @at(number) returns splice { splice.spelled().size > bytes }
    }
  }

  @spots.all(spot => spot.fewest_bytes(@value) > bytes)
}

fn Spot.fewest_bytes(self, value: Str) -> Int {
  match @change {
    :becomes(text) => value.size - (@end - @start) + text.size
    :becomes_any(found) => value.size - (@end - @start) + found.fewest_bytes
    :gains_any(found) => value.size + found.fewest_bytes
  }
}

pub fn Spot.splice(self, value: Str, nth: Size) -> Splice {
  claim result.spelled().size >= @fewest_bytes(value)

  match @change {
    :becomes(text) => Splice(value, @start, @end, text)
    :becomes_any(found) => Splice(value, @start, @end, found.texts.key_at(nth))
    :gains_any(found) => {
      is_past_empty = found.texts.position("") is some(empty) and empty <= nth / 2
      gap = if nth % 2 == 0 { @start } else { @end }
      Splice(value, gap, gap, found.texts.key_at(nth / 2 + Int(is_past_empty)))
    }
  }
}

// A spoiled value that hasn't been built yet. It borrows its three parts.
pub data Splice { head: Str, middle: Str, tail: Str }

// Replaces the value's bytes from start to end.
fn Splice.new(value: Str, start: Int, end: Int, middle: Str) -> Splice {
  Splice { head: value[..start], middle, tail: value[end..] }
}

// The spoiled value, for claims.
pub spec fn Splice.spelled(self) -> [u8] { @head + @middle + @tail }

pub fn Splice.build(self) -> Text {
  claim result == @spelled()

  "{@head}{@middle}{@tail}"
}

// A piece is replaced by one that it's mistaken for.
pub fn confusions(value: Str, table: Confusions) -> Slips { matches(value, table, is_stray: false) }

// A piece stays, and one that it's mistaken for is typed just before or after it.
pub fn strays(value: Str, table: Confusions) -> Slips { matches(value, table, is_stray: true) }

// The slips at each of the table's pieces that the value has.
fn matches(value: Str, table: Confusions, is_stray: Bool) -> Slips {
  bounds = character_bounds(value)
  var is_bound = List.filled(value.size + 1, false)
  for at in bounds { is_bound[at] = true }

  var slips = Slips(value)
  for start in bounds {
    for size in table.piece_sizes {
      end = start + size
      if end > value.size { break }
      if not is_bound[end] { continue }
      found = table.alternatives.get(value[start..end]) else continue
      slips.add(start, end, if is_stray { :gains_any(found) } else { :becomes_any(found) })
    }
  }

  slips
}

// A character is left out. The only one never is, since that would be a blank and not a typo.
pub fn omissions(value: Str) -> Slips {
  var slips = Slips(value)
  for (start, end) in run_starts(value) {
    if end - start < value.size { slips.add(start, end, :becomes("")) }
  }

  slips
}

// A character is typed twice. One that would join its own copy never is, since the next repeat
// would double the pair, and so on until memory ran out.
pub fn repeats(value: Str) -> Slips {
  var slips = Slips(value)
  for (start, end) in run_starts(value) {
    character = value[start..end]
    if not joins_own_copy(character) { slips.add(start, start, :becomes(character)) }
  }

  slips
}

// Whether two of these in a row would be one character, as two loose accents are.
fn joins_own_copy(character: Str) -> Bool {
  not character.is_ascii() and unicode.grapheme_count(character + character) == 1
}

// Two neighboring characters change places.
pub fn transpositions(value: Str) -> Slips {
  bounds = character_bounds(value)
  var pieces = List<(Int, Int)>()
  for at in 1..bounds.size { pieces.push((bounds[at - 1], bounds[at])) }
  exchanges(value, pieces)
}

// Two neighboring words change places, and the white space between them stays where it is.
pub fn word_swaps(value: Str) -> Slips {
  bounds = character_bounds(value)
  var words = List<(Int, Int)>()
  for at in 1..bounds.size {
    (start, end) = (bounds[at - 1], bounds[at])
    if unicode.trim(value[start..end]).is_empty() { continue }
    if edit words.last() is some(word) and word.1 == start {
      word.1 = end
    } else {
      words.push((start, end))
    }
  }

  exchanges(value, words)
}

// The day and the month change places, in a date that fits its format.
pub fn day_month_swaps(value: Str, format: Format) -> Slips {
  :date(layout, _, _) = format.shape else return Slips(value)
  if value.is_empty() or not format.fits(value) { return Slips(value) }
  (first, second) = (min(layout.day_at, layout.month_at), max(layout.day_at, layout.month_at))
  exchanges(value, [(first, first + 2), (second, second + 2)])
}

// The whole value is lost.
pub fn blanks(value: Str) -> Slips {
  var slips = Slips(value)
  if not value.is_empty() { slips.add(0, value.size, :becomes("")) }
  slips
}

// Swaps each piece with the next, unless they're the same.
fn exchanges(value: Str, pieces: [(Int, Int)]) -> Slips {
  var slips = Slips(value)
  for at in 1..pieces.size {
    (start, gap_start) = pieces[at - 1]
    (gap_end, end) = pieces[at]
    (left, gap, right) = (value[start..gap_start], value[gap_start..gap_end], value[gap_end..end])
    if left != right { slips.add(start, end, :becomes("{right}{gap}{left}")) }
  }

  slips
}

// The first character of each run of equal ones. To omit or repeat any other gives the same value.
fn run_starts(value: Str) -> List<(Int, Int)> {
  var starts = List<(Int, Int)>(), at = 0, previous: Str = ""
  for character in unicode.graphemes(value) {
    if character != previous { starts.push((at, at + character.size)) }
    previous = character
    at += character.size
  }

  starts
}

// The offset at which each character starts, and then the value's size.
pub fn character_bounds(value: Str) -> List<Int> {
  var bounds: List<Int> = [0], at = 0
  for character in unicode.graphemes(value) {
    at += character.size
    bounds.push(at)
  }

  bounds
}
