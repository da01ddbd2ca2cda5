// The search for two fields whose values a rule may exchange.

import ./allowed { may_damage, offers, offers_swap }
import ./dice { Dice, OutOfNumbers }
import ./draft { Draft }
import ./formats { Formats }
import ./pool { Pool }
import ./rules { Rule }
import ./search { Found }
import ./targets as targeting { Targets }

// Draws fields, and partners for each, until two can be swapped.
pub fn find_swap(
  targets: Targets,
  rule: Rule,
  draft: Draft,
  formats: Formats,
  edit dice: Dice,
) -> Found fails OutOfNumbers {
  proved require rule.kind is :swap_fields and targets.is_true_of(rule, draft, formats)

  claim if (old dice).is_seeded() { succeeds and dice.is_seeded() }
  claim if succeeds { result.is_right(rule, draft, formats) }

  proof targets.has_every_target(rule, draft, formats)
  var pool = Pool(targets.open.size)
  while pool.draw(edit dice) is some(at) {
    decreases pool.size

    // Two fields can only be swapped if both are still in the pool.
    invariant every left in 0..targets.open.size {
      every right in 0..targets.open.size {
        pool.has(left) and pool.has(right)
          or not offers_swap_at(targets, left, right, rule, draft, formats)
      }
    }

    field = targets.field_at(at, rule, draft)
    value = targets.value_at(at, rule, draft)

    // The fields that were drawn before have been tried with this one already.
    var partners = copy pool
    while partners.draw(edit dice) is some(other) {
      decreases partners.size
      invariant if (old dice).is_seeded() { dice.is_seeded() }
      invariant every tried in 0..targets.open.size {
        partners.has(tried)
          or not pool.has(tried)
          or not offers_swap_at(targets, at, tried, rule, draft, formats)
      }

      partner = targets.field_at(other, rule, draft)
      if rule.can_write(partner, value, draft, formats)
          and rule.can_write(field, targets.value_at(other, rule, draft), draft, formats) {
        return :swap(field, partner)
      }
    }

    drop_partnerless(targets, edit pool, value, rule, draft, formats)
  }

  :nothing
}

// Drops the fields that hold this value and can't swap with any other in the pool. Many may hold
// it, as in a form that's mostly empty, and to draw partners for each in turn would try every pair.
fn drop_partnerless(
  targets: Targets,
  edit pool: Pool,
  value: Str,
  rule: Rule,
  draft: Draft,
  formats: Formats,
) {
  proved require every at: Size { not pool.has(at) or at < targets.open.size }
  proved require every at in 0..targets.open.size {
    may_damage(
      rule,
      targets.name_at(at, rule, draft),
      draft.record,
      draft.mistakes,
      draft.protected,
    )
  }

  claim pool.size <= old pool.size
  claim every at: Size { not pool.has(at) or (old pool).has(at) }
  claim every left in 0..targets.open.size {
    every right in 0..targets.open.size {
      if (old pool).has(left)
          and (old pool).has(right)
          and offers_swap_at(targets, left, right, rule, draft, formats) {
        pool.has(left)
      }
    }
  }

  var offered = Set<Text>()
  numbers = pool.numbers()
  for done, at in numbers {
    invariant every other in numbers[..done] {
      spec name = targets.name_at(other, rule, draft)
      offered.has(draft.record[name])
        or not offers(rule, name, value, draft.record, draft.mistakes, formats)
    }

    taker = targets.field_at(at, rule, draft)
    if rule.can_write(taker, value, draft, formats) {
      offered.add(targets.value_at(at, rule, draft))
    }
  }

  pool = Pool.of(numbers.filter(at => {
    field = targets.field_at(at, rule, draft)
    targets.value_at(at, rule, draft) != value
      or offered.any(offer => rule.can_write(field, offer, draft, formats))
  }))
}

// `offers_swap`, for the fields at two places in the list of targets.
spec fn offers_swap_at(
  targets: Targets,
  left: Size,
  right: Size,
  rule: Rule,
  draft: Draft,
  formats: Formats,
) -> Bool {
  offers_swap(
    rule,
    targets.name_at(left, rule, draft),
    targets.name_at(right, rule, draft),
    draft.record,
    draft.mistakes,
    formats,
  )
}
