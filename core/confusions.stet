// Tables of text that's easily mistaken for other text.

import unicode

// What each piece of text may be mistaken for. A piece may have any number of characters, as "rn"
// and "m" do. An empty one stands for the gap between two characters, or at either end.
pub type Confusions {
  internal readonly alternatives: Map<Text, Alternatives>,
  // The sizes in bytes that its pieces have, each once and in rising order.
  pub readonly piece_sizes: List<Size>,
}

// What one piece may be mistaken for.
pub type Alternatives {
  pub readonly texts: Set<Text> = Set(),
  pub readonly fewest_bytes: Size = 0,
  // The fewest characters that one of them adds between two letters, leaving out an empty one.
  pub readonly shortest: Int? = none,
}
  claim every text in @texts { text.size >= @fewest_bytes }

fn Alternatives.add(edit self, text: Str) {
  if @texts.is_empty() or text.size < @fewest_bytes { @fewest_bytes = text.size }
  if not @texts.add(text) or text.is_empty() { return }
  length = unicode.grapheme_count("a{text}a") - 2
  @shortest = min(length, @shortest else length)
}

pub fn Confusions.new() -> Confusions { Confusions { alternatives: Map(), piece_sizes: [] } }

// A table in which the first of each pair may be mistaken for the second, but not the reverse.
pub fn Confusions.of_pairs(pairs: [(Str, Str)]) -> Confusions {
  var confusions = Confusions()
  for (piece, alternative) in pairs { confusions.add(piece, alternative) }
  confusions
}

// A table in which each piece may be mistaken for any other in its group. A group's pieces are
// separated by spaces, as in "1 l I".
pub fn Confusions.of_groups(groups: [Str]) -> Confusions {
  var confusions = Confusions()
  for group in groups {
    for piece in group.words() {
      for alternative in group.words() { confusions.add(piece, alternative) }
    }
  }

  confusions
}

// A table in which each key may be mistaken for those that it touches, in lower or upper case. The
// rows go from the top down, and each starts about half a key to the right of the one above it.
pub fn Confusions.of_keyboard(rows: [Str]) -> Confusions {
  keys = rows.map(row => keys_of(row))
  var confusions = Confusions()
  for y, row in keys {
    for x, key in row {
      for (down, right) in [(-1, 0), (-1, 1), (0, -1), (0, 1), (1, -1), (1, 0)] {
        neighbor = keys.get(y + down)?.get(x + right) else continue
        confusions.add(key, neighbor)
        small = unicode.lower_simple(key)
        if small != key { confusions.add(small, unicode.lower_simple(neighbor)) }
        capital = capital_of(key)
        if capital != key { confusions.add(capital, capital_of(neighbor)) }
      }
    }
  }

  confusions
}

// Each character is a key, with its accents. But a sign that belongs to one script, such as a Thai
// or Hindi vowel, has a key of its own, and only looks joined to the key that's written before it.
fn keys_of(row: Str) -> List<Text> {
  var keys = List<Text>()
  for character in unicode.graphemes(row) {
    for at, part in character.char_list() {
      if at == 0 or unicode.script(part) is not (:common | :inherited) { keys.push("") }
      keys[keys.size - 1].push_char(part)
    }
  }

  keys
}

// Unlike unicode.upper, this doesn't turn one key into two, as ß into SS.
fn capital_of(key: Str) -> Text {
  key.char_list().map(part => "{unicode.upper_char(part)}").join("")
}

// Lets a piece be mistaken for an alternative. Nothing is ever mistaken for itself.
pub fn Confusions.add(edit self, piece: Str, alternative: Str) {
  if piece == alternative { return }
  @alternatives.get_or_insert(piece, Alternatives {}).add(alternative)
  at = @piece_sizes.partition_point(size => size < piece.size)
  if @piece_sizes.get(at) != piece.size { @piece_sizes.insert(at, piece.size) }
}

// Returns what a piece may be mistaken for, in the order that they were added.
pub fn Confusions.alternatives_to(self, piece: Str) -> List<Text> {
  if @alternatives.get(piece) is some(found) { found.texts.keys() } else { [] }
}
