// The formats that a form or a typed column would hold a field's values to.

import time { Date }
import unicode
import ./allowed { conforms }
import ./dates { Layout }
import ./masks { Mask }

// What a field's values have to look like. One that's made from bad arguments keeps its fault, so
// that the plan's check can name the field.
pub type Format { internal readonly shape: Shape, pub readonly is_required: Bool = false }

// Formats by field name.
pub type Formats = Map<Text, Format>

pub type Shape =
  | masks(List<Mask>)
  | date(Layout, Date, Date)
  | whole_number(Int, Int)
  | choice(Set<Text>)
  | length(Size)
  | faulty(FormatFault)

// Why a format can't be used.
pub table FormatFault | description: Str {
  no_masks            | "has no masks"
  lone_backslash      | "has a mask that ends in a lone backslash"
  bad_layout          | "has a layout that doesn't have YYYY, MM and DD once each, and no other Y, M or D"
  bad_bound           | "has a bound that isn't a real date, written as YYYY-MM-DD"
  no_choices          | "has no choices"
  backwards_range     | "has a range that's backwards"
}

// A match for one of these masks. `#` is a digit, `@` is a letter from A to Z in either case, and
// any other character, or one after a backslash, stands for itself.
pub fn Format.masks(texts: [Text]) -> Format {
  if texts.is_empty() { return Format { shape: :faulty(:no_masks) } }
  var masks = List<Mask>()
  for text in texts {
    mask = Mask.read(text) else return Format { shape: :faulty(:lone_backslash) }
    masks.push(mask)
  }

  Format { shape: :masks(masks) }
}

// A real Gregorian date from `earliest` to `latest`, in a layout such as "DD/MM/YYYY". The bounds
// are written as YYYY-MM-DD, whatever the layout.
pub fn Format.date(
  layout: Str,
  earliest: Str = "0001-01-01",
  latest: Str = "9999-12-31",
) -> Format {
  parts = Layout.read(layout) else return Format { shape: :faulty(:bad_layout) }
  first = read_bound(earliest) else return Format { shape: :faulty(:bad_bound) }
  last = read_bound(latest) else return Format { shape: :faulty(:bad_bound) }
  if first > last { return Format { shape: :faulty(:backwards_range) } }
  Format { shape: :date(parts, first, last) }
}

// Stet's dates have a year 0, but the Gregorian calendar doesn't.
fn read_bound(text: Str) -> Date? {
  date = try Date.parse(text)
  if date.year == 0 { none } else { date }
}

// A number from `lowest` to `highest`, in digits with no leading zero, and with a minus sign only
// if it's negative.
pub fn Format.whole_number(lowest: Int, highest: Int) -> Format {
  if lowest > highest { return Format { shape: :faulty(:backwards_range) } }
  Format { shape: :whole_number(lowest, highest) }
}

// Exactly one of these values.
pub fn Format.choice(values: [Text]) -> Format {
  if values.is_empty() { return Format { shape: :faulty(:no_choices) } }
  Format { shape: :choice(Set.of(values)) }
}

// At most this many characters, as a person counts them.
pub fn Format.length(limit: Size) -> Format { Format { shape: :length(limit) } }

// The same format, except that an empty value doesn't fit it.
pub fn Format.required(take self) -> Format { Format { shape: @shape, is_required: true } }

pub fn Format.fault(self) -> FormatFault? {
  if @shape is :faulty(fault) { fault } else { none }
}

// The most bytes that a value which fits can have, for the formats that make that plain.
pub fn Format.most_bytes(self) -> Int? {
  claim if result is some(most) {
    every value: [u8] { value.size <= most or not conforms(value, self) }
  }

  match @shape {
    :masks(masks) => masks.max_by(mask => mask.slots.size)?.slots.size
    :date(layout, _, _) => layout.mask.slots.size
    :whole_number(lowest, highest) => {
      prove every number in lowest..=highest {
        signed_decimal(number).size
          <= max(signed_decimal(lowest).size, signed_decimal(highest).size)
      } by {
        if number < 0 {
          has_no_more_digits(-number, -lowest)
        } else {
          has_no_more_digits(number, highest)
        }
      }

      max("{lowest}".size, "{highest}".size)
    }
    :choice(_) | :length(_) | :faulty(_) => none
  }
}

pub fn Format.fits(self, value: Str) -> Bool {
  claim result == conforms(value, self)

  if value.is_empty() { return not @is_required }
  match @shape {
    :masks(masks) => masks.any(mask => mask.matches(value))
    :date(layout, first, last) => layout.date_of(value) is some(date) and first <= date <= last
    :whole_number(lowest, highest) =>
      value.to_int() is some(number) and lowest <= number <= highest and value == "{number}"
    :choice(choices) => choices.has(value)
    // Every character has at least one byte, so a short value needn't be counted.
    :length(limit) => value.size <= limit or unicode.grapheme_count(value) <= limit
    :faulty(_) => false
  }
}

proof fn has_no_more_digits(small: Int, large: Int) {
  require 0 <= small <= large

  claim decimal(small).size <= decimal(large).size

  if small >= 10 { has_no_more_digits(small / 10, large / 10) }
}
