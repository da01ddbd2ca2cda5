// Runs and times a large plan, for the scripts in test/.

import smudge { Dice, Dirty, Plan, Record }

pub data WrongResult { case: Text }
pub data TooSlow { case: Text, time: Duration }

// Prints how long `corrupt` takes. Fails if that's over the limit, or if a record can't be undone.
pub fn run_timed(case: Str, clean: [Record], plan: Plan, limit: Duration?) -> Dirty {
  var dice = Dice.seeded(1)
  start = Clock.monotonic()
  dirty = smudge.corrupt(clean, plan, edit dice)
  time = Clock.monotonic() - start
  Console.print("{case}: {time}")
  if limit is some(most) and time > most { fail TooSlow { case, time } }
  for at, answer in dirty.answers {
    if smudge.undo(dirty.records[at], answer.mistakes) != clean[answer.source] {
      fail WrongResult { case }
    }
  }

  dirty
}
