// The ways to spoil one value. A character here is what a person sees as one, so a letter is never
// parted from its accent.

import unicode
import ./confusions { Confusions }
import ./formats { Format }

// A spoiled value that hasn't been built yet, since most never are. It borrows the two ends that
// it keeps.
pub type Splice { head: Str, middle: Text, tail: Str }

// Replaces the value's bytes from start to end.
fn Splice.new(value: Str, start: Int, end: Int, take middle: Text) -> Splice {
  Splice { head: value[..start], middle, tail: value[end..] }
}

// The spoiled value, for claims.
pub spec fn Splice.spelled(self) -> [u8] { @head + @middle + @tail }

pub fn Splice.build(self) -> Text {
  claim result == @spelled()

  "{@head}{@middle}{@tail}"
}

// A piece is replaced by one that it's mistaken for.
pub fn confusions(value: Str, table: Confusions) -> List<Splice> {
  bounds = character_bounds(value)
  var is_bound = List.filled(value.size + 1, false)
  for at in bounds { is_bound[at] = true }

  var splices = List<Splice>()
  for start in bounds {
    for size in table.piece_sizes {
      end = start + size
      if end > value.size { break }
      if not is_bound[end] { continue }
      alternatives = table.alternatives.get(value[start..end]) else continue
      for text in alternatives { splices.push(Splice(value, start, end, text)) }
    }
  }

  splices
}

// A piece stays, and one that it's mistaken for is typed just before or after it.
pub fn strays(value: Str, table: Confusions) -> List<Splice> {
  var splices = List<Splice>()
  for found in confusions(value, table) {
    if found.middle.is_empty() { continue }
    splices.push(Splice { ..found, tail: value[found.head.size..] })
    splices.push(Splice { ..found, head: value[..value.size - found.tail.size] })
  }

  splices
}

// A character is left out. The only one never is, since that would be a blank and not a typo.
pub fn omissions(value: Str) -> List<Splice> {
  var splices = List<Splice>()
  for (start, end) in run_starts(value) {
    if end - start < value.size { splices.push(Splice(value, start, end, "")) }
  }

  splices
}

// A character is typed twice. One that would join its own copy never is, since the next repeat
// would double the pair, and so on until memory ran out.
pub fn repeats(value: Str) -> List<Splice> {
  var splices = List<Splice>()
  for (start, end) in run_starts(value) {
    character = value[start..end]
    if not joins_own_copy(character) { splices.push(Splice(value, start, start, character)) }
  }

  splices
}

// Whether two of these in a row would be one character, as two loose accents are.
fn joins_own_copy(character: Str) -> Bool {
  not character.is_ascii() and unicode.grapheme_count(character + character) == 1
}

// Two neighboring characters change places.
pub fn transpositions(value: Str) -> List<Splice> {
  bounds = character_bounds(value)
  var pieces = List<(Int, Int)>()
  for at in 1..bounds.size { pieces.push((bounds[at - 1], bounds[at])) }
  exchanges(value, pieces)
}

// Two neighboring words change places, and the white space between them stays where it is.
pub fn word_swaps(value: Str) -> List<Splice> {
  bounds = character_bounds(value)
  var words = List<(Int, Int)>()
  for at in 1..bounds.size {
    (start, end) = (bounds[at - 1], bounds[at])
    if unicode.trim(value[start..end]).is_empty() { continue }
    if edit words.last() is some(word) and word.1 == start {
      word.1 = end
    } else {
      words.push((start, end))
    }
  }

  exchanges(value, words)
}

// The day and the month change places, in a date that fits its format.
pub fn day_month_swaps(value: Str, format: Format) -> List<Splice> {
  :date(layout, _, _) = format.shape else return []
  if value.is_empty() or not format.fits(value) { return [] }
  (first, second) = (min(layout.day_at, layout.month_at), max(layout.day_at, layout.month_at))
  exchanges(value, [(first, first + 2), (second, second + 2)])
}

// The whole value is lost.
pub fn blanks(value: Str) -> List<Splice> {
  if value.is_empty() { [] } else { [Splice(value, 0, value.size, "")] }
}

// Swaps each piece with the next, unless they're the same.
fn exchanges(value: Str, pieces: [(Int, Int)]) -> List<Splice> {
  var splices = List<Splice>()
  for at in 1..pieces.size {
    (start, gap_start) = pieces[at - 1]
    (gap_end, end) = pieces[at]
    (left, gap, right) = (value[start..gap_start], value[gap_start..gap_end], value[gap_end..end])
    if left != right {
      splices.push(Splice(value, start, end, "{right}{gap}{left}"))
    }
  }

  splices
}

// The first character of each run of equal ones. To omit or repeat any other gives the same value.
fn run_starts(value: Str) -> List<(Int, Int)> {
  var starts = List<(Int, Int)>(), at = 0, previous: Str = ""
  for character in unicode.graphemes(value) {
    if character != previous { starts.push((at, at + character.size)) }
    previous = character
    at += character.size
  }

  starts
}

// The offset at which each character starts, and then the value's size.
fn character_bounds(value: Str) -> List<Int> {
  var bounds: List<Int> = [0], at = 0
  for character in unicode.graphemes(value) {
    at += character.size
    bounds.push(at)
  }

  bounds
}
