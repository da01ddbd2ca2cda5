// Makes dirty copies of clean records, with an exact answer sheet of what was damaged.

pub module

import json { Json }
import ./core/confusions
import ./core/dice as chance
import ./core/draft { Draft, is_real }
import ./core/edits { undone }
import ./core/plan as plans
import ./core/rules { add_mistake }

pub type Record = edits.Record
pub type Plan = plans.Plan
pub type Rule = rules.Rule
pub type Kind = rules.Kind
pub type Confusions = confusions.Confusions
pub type Dice = chance.Dice
pub type Mistake = edits.Mistake
pub type Edit = edits.Edit

pub type PlanError = plans.PlanError
pub type OutOfNumbers = chance.OutOfNumbers
pub type Mismatch = edits.Mismatch

pub data Dirty is Json {
  // The records to give to the tool that's being tested. The other fields are the answer sheet.
  records: List<Record>,
  // The truth about the dirty record at the same position.
  answers: List<Answer>,
  // The part of the budget that couldn't be spent.
  shortfall: Size,
}

pub data Answer is Json {
  // The position of the clean record that it came from.
  source: Size,
  // In the order that they were made.
  mistakes: List<Mistake>,
}

// Returns dirty copies of the clean records, and the truth about them.
pub fn corrupt(clean: [Record], plan: Plan, edit dice: Dice) -> Dirty
    fails PlanError | OutOfNumbers {
  claim if succeeds { result.answers.size == result.records.size }
  claim if succeeds {
    every at, answer in result.answers {
      answer.source < clean.size
        and is_honest(answer.mistakes, clean[answer.source], result.records[at], plan.protected)
    }
  }

  claim if succeeds {
    result.answers.sum(answer => answer.mistakes.size) + result.shortfall == plan.budget
  }

  plan.check(clean)
  protected = Set.of(plan.protected)
  var drafts = List<Draft>()
  for record in clean { drafts.push(Draft(record, protected)) }
  shortfall = spend_budget(edit drafts, plan, edit dice)

  var records = List<Record>(), answers = List<Answer>()
  for source, each_draft in drafts {
    records.push(each_draft.record)
    answers.push(Answer { source, mistakes: each_draft.mistakes })
  }

  Dirty { records, answers, shortfall }
}

// Returns a dirty record as it was before its mistakes. Fails if they don't lead to this record, as
// happens when they belong to another one.
pub fn undo(record: Record, mistakes: [Mistake]) -> Record fails Mismatch {
  edits.undo(record, mistakes)
}

// Gives each mistake to a random record that can take one, and returns how many are left over.
fn spend_budget(edit drafts: [Draft], plan: Plan, edit dice: Dice) -> Size fails OutOfNumbers {
  claim every at, each_draft in drafts { each_draft.has_same_start((old drafts)[at]) }
  claim if succeeds {
    mistake_count(drafts) + result == mistake_count(old drafts) + plan.budget
  }

  // Only a record's own mistakes affect what it can take, so one that can take no more is done.
  var open = List.filled_by(drafts.size, at => at), unspent = plan.budget
  while unspent > 0 and not open.is_empty() {
    invariant mistake_count(drafts) + unspent == mistake_count(old drafts) + plan.budget

    pick = dice.below(open.size)
    edit chosen = drafts[open[pick]]
    is_full = plan.max_mistakes_per_record is some(limit) and chosen.mistakes.size >= limit
    if not is_full and add_mistake(edit chosen, plan.rules, edit dice) {
      unspent -= 1
    } else {
      _ = open.swap_remove(pick)
    }
  }

  unspent
}

spec fn mistake_count(drafts: [Draft]) -> Int { drafts.sum(each_draft => each_draft.mistakes.size) }

// Whether the mistakes tell the whole truth about a dirty record, and kept off protected fields.
spec fn is_honest(mistakes: [Mistake], original: Record, dirty: Record, protected: [Text]) -> Bool {
  identical(undone(SpecMap.of(dirty), mistakes), some(SpecMap.of(original)))
    and (every field in protected { dirty.get(field) == original.get(field) })
    and every mistake in mistakes { is_real(mistake, original, dirty) }
}
