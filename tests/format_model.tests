// A plain model of formats, as README.md describes them, and a test of `Format.fits` against it.
// The model shares no code with the package. mistake_model.tests uses it too.

import random
import smudge { Format }
import unicode
import ./samples { pick }

// A year, a month and a day.
pub type Day = (Int, Int, Int)

pub type Pattern =
  | masks(List<Text>)
  | date(Text, Day, Day)
  | number(Int, Int)
  | choice(List<Text>)
  | length(Size)

// The model of a `Format`.
pub data Form { pattern: Pattern, is_required: Bool }

pub fn Form.format(self) -> Format {
  format = match @pattern {
    :masks(masks) => Format.masks(masks)
    :date(layout, first, last) =>
      Format.date(layout, written("YYYY-MM-DD", first), written("YYYY-MM-DD", last))
    :number(lowest, highest) => Format.whole_number(lowest, highest)
    :choice(choices) => Format.choice(choices)
    :length(limit) => Format.length(limit)
  }

  if @is_required { format.required() } else { format }
}

pub fn Form.accepts(self, value: Str) -> Bool {
  if value == "" { return not @is_required }
  match @pattern {
    :masks(masks) => masks.any(mask => fills_mask(mask.char_list(), value.char_list()))
    :date(layout, first, last) => day_in(layout, value) is some(day) and first <= day <= last
    :number(lowest, highest) =>
      List.filled_by(highest - lowest + 1, at => "{lowest + at}").has(value)
    :choice(choices) => choices.has(value)
    :length(limit) => unicode.graphemes(value).count() <= limit
  }
}

pub fn Form.choices(self) -> List<Text> {
  if @pattern is :choice(choices) { choices } else { [] }
}

// The value with its day and month exchanged, if it's a date that fits.
pub fn Form.day_month_swaps(self, value: Str) -> List<Text> {
  :date(layout, _, _) = @pattern else return []
  (year, month, day) = day_in(layout, value) else return []
  if @accepts(value) { [written(layout, (year, day, month))] } else { [] }
}

fn fills_mask(mask: [Char], value: [Char]) -> Bool {
  if mask.is_empty() or value.is_empty() { return mask.is_empty() and value.is_empty() }
  has_mark = mask.get(1) is some(next) and unicode.category(next).label.starts_with("M")
  if mask[0] == '\\' and not has_mark {
    return mask[1] == value[0] and fills_mask(mask[2..], value[1..])
  }

  is_right = match mask[0] {
    '#' if not has_mark => value[0] is '0'..='9'
    '@' if not has_mark => value[0] is 'a'..='z' | 'A'..='Z'
    else => value[0] == mask[0]
  }

  is_right and fills_mask(mask[1..], value[1..])
}

fn written(layout: Str, day: Day) -> Text {
  layout
    .replace("YYYY", day.0.zero_pad(4))
    .replace("MM", day.1.zero_pad(2))
    .replace("DD", day.2.zero_pad(2))
}

fn day_in(layout: Str, value: Str) -> Day? {
  year = try number_under("YYYY", layout, value)
  month = try number_under("MM", layout, value)
  day = try number_under("DD", layout, value)
  is_leap = year % 400 == 0 or year % 4 == 0 and year % 100 != 0
  last_day = try [31, 28 + Int(is_leap), 31, 30, 31, 30, 31, 31, 30, 31, 30, 31].get(month - 1)
  if year < 1 or day < 1 or day > last_day or written(layout, (year, month, day)) != value {
    return none
  }

  (year, month, day)
}

fn number_under(part: Str, layout: Str, value: Str) -> Int? {
  at = try layout.find_bytes(part)
  (try value.slice(at, at + part.size)).to_int()
}

// What the forms' values are mostly made of.
pub const signs: List<Text> = ["0", "1", "2", "9", "-", "a", "Z", "#", "é"]

// Each part of a mask, and something that fills it.
const mask_parts: List<(Text, Text)> = [
  ("#", "0"),
  ("#", "1"),
  ("@", "a"),
  ("@", "Z"),
  ("-", "-"),
  ("1", "1"),
  ("é", "é"),
  (`\#`, "#"),
  (`\a`, "a"),
  (`\\`, `\`),
  ("\u{200c}", "\u{200c}"),
  ("\u{600}", "\u{600}"),
  ("#\u{301}", "#\u{301}"),
  ("\\\u{301}", "\\\u{301}"),
]

const layouts: List<Text> = [
  "YYYYMMDD",
  "DD-MM-YYYY",
  "MMéDD#YYYY",
  "1YYYY DDMM",
  "\u{600}YYYYMMDD\u{200c}",
]

// These are in order.
const days: List<Day> = [
  (1, 1, 1),
  (1, 2, 10),
  (1900, 2, 1),
  (1920, 2, 29),
  (2000, 2, 29),
  (2001, 1, 2),
  (2001, 2, 1),
  (2001, 12, 9),
  (2010, 1, 31),
  (9999, 12, 31),
]

fn any_word(edit rng: random.Rng) -> Text {
  List.filled_by(rng.below(3), _ => pick(edit rng, signs + ["e\u{301}"])).join("")
}

// A form, and a value that fits it or is close to fitting.
pub fn any_form(edit rng: random.Rng) -> (Form, Text) {
  (pattern, value): (Pattern, Text) = match rng.below(5) {
    0 => {
      masks = List.filled_by(
        rng.between(1, 3),
        _ => List.filled_by(rng.below(4), _ => pick(edit rng, mask_parts)),
      )
      (
        :masks(masks.map(parts => parts.map(part => part.0).join(""))),
        pick(edit rng, masks).map(part => part.1).join(""),
      )
    }
    1 => {
      layout = pick(edit rng, layouts)
      (first, last) = (pick(edit rng, days[..6]), pick(edit rng, days[5..]))
      (:date(layout, first, last), written(layout, pick(edit rng, days)))
    }
    2 => {
      lowest = pick(edit rng, [-21, -1, 0, 1, 10])
      highest = lowest + pick(edit rng, [0, 2, 11, 120])
      (:number(lowest, highest), "{rng.between(lowest - 1, highest + 1)}")
    }
    3 => {
      choices = List.filled_by(rng.between(1, 5), _ => any_word(edit rng))
      (:choice(choices), pick(edit rng, choices + [any_word(edit rng)]))
    }
    else => (:length(rng.below(4)), any_word(edit rng) + any_word(edit rng))
  }

  (Form { pattern, is_required: rng.chance(0.3) }, value)
}

test "a format takes just what the model does, of the values near one" (seed: Int) {
  var rng = random.new(seed)
  for _ in 0..10 {
    (form, value) = any_form(edit rng)
    (format, characters) = (form.format(), value.char_list().map(part => "{part}"))
    for start in 0..=characters.size {
      for end in start..=min(start + 1, characters.size) {
        for middle in signs + ["", "3", "+", " ", "\u{301}"] {
          near = characters[..start].join("") + middle + characters[end..].join("")
          expect format.fits(near) == form.accepts(near)
        }
      }
    }
  }
}
