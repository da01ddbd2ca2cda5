// The search for a value that a rule may put in one field.

import ./dice { Dice, OutOfNumbers }
import ./draft { Draft }
import ./formats { Format, Formats }
import ./lengths { Ruler }
import ./pool { Pool, draws_to_empty }
import ./rules { Rule }
import ./typos { Slips }

// A search that finds nothing always uses the same count of random numbers, whatever they are.
pub type Outcome = found(Text) | nothing(Size)

// That count, by field and then by value, where none of one rule's slips is among the field's
// choices. Many records hold each choice, so it's only searched once.
pub type DeadEnds = Map<Text, Map<Text, Size>>

// With fewer slips left than this, it's quicker to count each in full than to make a ruler.
const worth_measuring = 4

// Each value that's allowed is as likely as the share of the slips or choices that lead to it.
pub fn find_value(
  rule: Rule,
  field: Str,
  value: Str,
  draft: Draft,
  formats: Formats,
  edit dead_ends: DeadEnds,
  edit dice: Dice,
) -> Outcome fails OutOfNumbers {
  if rule.kind is :wrong_choice { return find_choice(rule, field, draft, formats, edit dice) }
  if dead_ends.get(field)?.get(value) is some(numbers) {
    dice.skip(numbers)
    return :nothing(numbers)
  }

  format: read Format? = formats.get(field)
  slips = rule.kind.slips(value, format)
  var pool = Pool(slips.size), ruler: Ruler? = none, has_fit = false
  while pool.draw(edit dice) is some(number) {
    if ruler is some(known) and known.rules_out(number) { continue }
    spoiled = slips.at(number).build()
    if rule.ignores_formats or (format?.fits(spoiled) else true) {
      if draft.can_set(field, spoiled) { return :found(spoiled) }
      has_fit = true
    } else if ruler is none
        and pool.size >= worth_measuring
        and format?.shape is some(:length(limit)) {
      // The first draw usually fits, so the value isn't measured until one hasn't.
      measured = Ruler(slips, limit)
      if measured.rules_out_all {
        dice.skip(draws_to_empty(pool.size))
        break
      }

      ruler = measured
    }
  }

  numbers = draws_to_empty(slips.size)
  if not has_fit and format?.shape is some(:choice(_)) {
    dead_ends.get_or_insert(field, Map())[value] = numbers
  }

  :nothing(numbers)
}

fn find_choice(rule: Rule, field: Str, draft: Draft, formats: Formats, edit dice: Dice) -> Outcome
    fails OutOfNumbers {
  format = formats.get(field) else return :nothing(0)
  :choice(choices) = format.shape else return :nothing(0)
  var pool = Pool(choices.size)
  while pool.draw(edit dice) is some(at) {
    choice = choices.key_at(at)
    if rule.can_write(field, choice, draft, formats) { return :found(choice) }
  }

  :nothing(draws_to_empty(choices.size))
}
