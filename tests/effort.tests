// Checks that the search for a mistake stays in proportion to the record. Each step of it uses a
// random number, so a short list of those measures it without a clock.

import random
import ../core/confusions { Confusions }
import ../core/dice { Dice }
import ../core/draft { Draft }
import ../core/edits { Record }
import ../core/rules { FieldState, Kind, Rule }
import ../core/search { add_one }
import ./samples { pick }

const width = 100
const values: List<Text> = ["", "0", "1", "0 1"]
const bits = Confusions.of_groups(["0 1"])

const kinds: List<Kind> = [
  :confuse(bits),
  :stray(bits),
  :omit,
  :repeat,
  :transpose,
  :swap_words,
  :blank,
  :swap_fields,
]

// Its fields hold only a few values, and sometimes nearly all hold the same one.
fn wide_record(edit rng: random.Rng) -> Record {
  usual = pick(edit rng, values)
  variety = pick(edit rng, [0.0, 0.02, 1.0])
  Map.of_pairs(List.filled_by(width, at => {
    ("field {at}", if rng.chance(variety) { pick(edit rng, values) } else { usual })
  }))
}

// It's for all of the fields, or it names a few of them many times.
fn any_rule(edit rng: random.Rng, kind: Kind) -> Rule {
  weighted = List.filled_by(width, _ => "field {rng.below(3)}")
  Rule {
    name: "only",
    kind,
    fields: if rng.chance(0.3) { weighted } else { none },
    field_state: pick(edit rng, [FieldState.either, :either, :clean, :damaged]),
  }
}

test "any rule finds a mistake, or gives up, in a few steps for each field" (seed: Int) {
  var rng = random.new(seed), dice = Dice.seeded(rng.next())
  (clean, protected) = (wide_record(edit rng), Set<Text>())
  var draft = Draft(clean, protected)
  earlier = any_rule(edit rng, pick(edit rng, kinds))
  for _ in 0..pick(edit rng, [0, 1, width - 1, width]) {
    if not add_one(edit draft, [earlier], Map(), edit dice) { break }
  }

  numbers = List.filled_by(10 * width, _ => rng.next())
  for kind in kinds {
    var attempt = copy draft, counted = Dice.of_numbers(numbers)
    expect add_one(edit attempt, [any_rule(edit rng, kind)], Map(), edit counted) succeeds
  }
}
