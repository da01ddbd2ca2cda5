// Layouts such as "DD/MM/YYYY", and the dates that are written in them.

import time { Date }
import ./masks { Mask, Slot, parts_of }

// Its mask has a digit for each Y, M and D. The positions are in bytes.
pub data Layout { mask: Mask, year_at: Size, month_at: Size, day_at: Size }
  where year_at + 4 <= mask.slots.size
    and month_at + 2 <= mask.slots.size
    and day_at + 2 <= mask.slots.size

// Reads a layout, or returns none unless it has YYYY, MM and DD once each and no other Y, M or D.
pub fn Layout.read(text: Str) -> Layout? {
  var slots = List<Slot>(), places = Map<Text, List<Size>>()
  for (part, is_marked) in parts_of(text) {
    if not is_marked and part is "Y" | "M" | "D" {
      places.get_or_insert(part, []).push(slots.size)
      slots.push(:digit)
    } else {
      for byte in part.bytes { slots.push(:exactly(byte)) }
    }
  }

  year_at = try start_of_run(try places.get("Y"), 4)
  month_at = try start_of_run(try places.get("M"), 2)
  day_at = try start_of_run(try places.get("D"), 2)
  Layout { mask: Mask { slots }, year_at, month_at, day_at }
}

// The first of these places, if there are `count` of them, side by side.
fn start_of_run(places: [Size], count: Int) -> Size? {
  if places.size == count and places[count - 1] - places[0] == count - 1 { places[0] } else { none }
}

// The date that a value spells, or none if it isn't a real one in this layout.
pub fn Layout.date_of(self, value: [u8]) -> Date? {
  if not @mask.matches(value) { return none }
  year = try value[@year_at..@year_at + 4].parse_digits(10)
  month = try value[@month_at..@month_at + 2].parse_digits(10)
  day = try value[@day_at..@day_at + 2].parse_digits(10)
  Date.of(year, month, day)
}
