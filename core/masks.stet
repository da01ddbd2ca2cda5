// Patterns such as "@@-###", which say what has to be at each place in a value.

import unicode
import ./allowed { fills }

// It has a slot for each byte of a value that matches.
pub data Mask { slots: List<Slot> }

pub type Slot = digit | letter | exactly(u8)

// Reads a mask, or returns none if it ends in a lone backslash.
pub fn Mask.read(text: Str) -> Mask? {
  var slots = List<Slot>(), is_escaped = false
  for (part, is_marked) in parts_of(text) {
    is_literal = is_escaped or is_marked
    match part {
      "#" if not is_literal => slots.push(:digit)
      "@" if not is_literal => slots.push(:letter)
      "\\" if not is_literal => {}
      else => for byte in part.bytes { slots.push(:exactly(byte)) }
    }

    is_escaped = part == "\\" and not is_literal
  }

  if is_escaped { none } else { Mask { slots } }
}

// Each code point of a mask or a layout, and whether a combining mark comes straight after it.
// Graphemes won't do here, since they also join a sign to a half-space or an Arabic number sign.
pub fn parts_of(text: Str) -> List<(Str, Bool)> {
  unicode.char_indices(text).map(((start, part)) => {
    end = start + part.utf8_size()
    is_marked = text.bytes.decode_char(end) is some((next, _))
      and unicode.category(next) is :nonspacing_mark | :spacing_mark | :enclosing_mark
    (text[start..end], is_marked)
  })
}

pub fn Mask.matches(self, value: [u8]) -> Bool {
  claim result == fills(value, self)

  if value.size != @slots.size { return false }
  for at, slot in @slots {
    if not slot.takes(value[at]) { return false }
  }

  true
}

fn Slot.takes(self, byte: u8) -> Bool {
  match self {
    :digit => byte.is_digit()
    :letter => byte.is_letter()
    :exactly(wanted) => byte == wanted
  }
}
