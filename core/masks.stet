// Patterns such as "@@-###", which say what has to be at each place in a value.

import unicode
import ./allowed { fills }

// It has a slot for each byte of a value that matches.
pub data Mask { slots: List<Slot> }

pub type Slot = digit | letter | exactly(u8)

// Reads a mask, or returns none if it ends in a lone backslash.
pub fn Mask.read(text: Str) -> Mask? {
  var slots = List<Slot>(), is_escaped = false
  for character in unicode.graphemes(text) {
    match character {
      "#" if not is_escaped => slots.push(:digit)
      "@" if not is_escaped => slots.push(:letter)
      "\\" if not is_escaped => {}
      else => for byte in character.bytes { slots.push(:exactly(byte)) }
    }

    is_escaped = character == "\\" and not is_escaped
  }

  if is_escaped { none } else { Mask { slots } }
}

pub fn Mask.matches(self, value: [u8]) -> Bool {
  claim result == fills(value, self)

  if value.size != @slots.size { return false }
  for at, slot in @slots {
    if not slot.takes(value[at]) { return false }
  }

  true
}

fn Slot.takes(self, byte: u8) -> Bool {
  match self {
    :digit => byte.is_digit()
    :letter => byte.is_letter()
    :exactly(wanted) => byte == wanted
  }
}
