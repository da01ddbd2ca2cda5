// Moves a generator past many numbers without working them out. Each step of xoshiro256** only
// shifts its state's bits and XORs them together. So the state after any number of steps is the XOR
// of what each of its set bits would have become by itself.

import random { Rng }

type State = (u64, u64, u64, u64)

// What each of the 256 bits becomes after some number of steps.
type Leap = List<State>

// Fewer steps than this are quicker to take one by one.
const shortest = 512

// The first takes the shortest number of steps, and each takes twice as many as the one before.
const leaps: List<Leap> = doubling_leaps(16)

// Leaves the generator as that many calls of `next` would.
pub fn advance(edit rng: Rng, steps: Size) {
  var left: Int = steps
  while left >= shortest {
    level = min((left / shortest).bit_width(), leaps.size) - 1
    rng = generator_at(landing(rng.stand_in(), leaps[level]))
    left -= shortest << level
  }

  for _ in 0..left { _ = rng.next() }
}

fn doubling_leaps(count: Size) -> List<Leap> {
  var leap = List.filled_by(256, bit => {
    var words = [u64(0); 4]
    words[bit / 64] = u64(1) << (bit % 64)
    var rng = generator_at((words[0], words[1], words[2], words[3]))
    for _ in 0..shortest { _ = rng.next() }
    rng.stand_in()
  })

  var found = List<Leap>()
  for _ in 0..count {
    found.push(leap)
    leap = leap.map(state => landing(state, leap))
  }

  found
}

fn landing(state: State, leap: Leap) -> State {
  var sum: State = (0, 0, 0, 0)
  for at, word in [state.0, state.1, state.2, state.3] {
    var bits = word
    for _ in 0..word.count_ones() {
      (a, b, c, d) = leap[64 * at + bits.trailing_zeros()]
      sum = (sum.0 ^ a, sum.1 ^ b, sum.2 ^ c, sum.3 ^ d)
      bits &= bits - 1
    }
  }

  sum
}

fn generator_at(state: State) -> Rng {
  Rng.from_stand_in(state) else panic("only a state of all zeros is refused, and none leads to it")
}
