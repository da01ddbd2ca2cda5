// Random inputs for tests. This isn't a .tests file, since the scripts in test/ use it too.

import random

pub fn pick<T: Copy>(edit rng: random.Rng, items: [T]) -> T { items[rng.below(items.size)] }

pub fn any_text(edit rng: random.Rng, alphabet: [Text], longest: Size) -> Text {
  List.filled_by(rng.below(longest + 1), _ => pick(edit rng, alphabet)).join("")
}

// Each way that Unicode joins code points into a character has its parts here.
pub const parts: List<Text> = [
  "a",
  "ж",
  "\r",
  "\n",
  "\u{301}",  // An accent joins what's before it.
  "\u{600}",  // An Arabic number sign joins what's after it.
  "🇳",
  "👩",
  "\u{200d}",
  "क",
  "\u{94d}",   // A virama joins two Devanagari consonants.
  "\u{93f}",   // A Devanagari vowel sign.
  "\u{1100}",  // The three parts of a Hangul syllable.
  "\u{1161}",
  "\u{11a8}",
  "가",
]
