// Makes dirty copies of clean records, with an exact answer sheet of what was damaged.

pub module

import json { Json }
import ./core/allowed { are_allowed, is_exhausted, is_misfit }
import ./core/confusions
import ./core/dice as chance
import ./core/draft { Draft, is_real }
import ./core/edits { undone }
import ./core/formats
import ./core/lineup { Origin, line_up }
import ./core/memory as remembering { Memory }
import ./core/misfits as unfit { find_misfits }
import ./core/plan as plans
import ./core/rules
import ./core/search { add_mistake }

pub type Record = edits.Record
pub type Plan = plans.Plan
pub type Rule = rules.Rule
pub type Kind = rules.Kind
pub type FieldState = rules.FieldState
pub type Dependency = rules.Dependency
pub type Format = formats.Format
pub type Formats = formats.Formats
pub type Confusions = confusions.Confusions
pub type Dice = chance.Dice
pub type Mistake = edits.Mistake
pub type Edit = edits.Edit
pub type Misfit = unfit.Misfit

pub type PlanError = plans.PlanError
pub type FormatFault = formats.FormatFault
pub type OutOfNumbers = chance.OutOfNumbers
pub type Mismatch = edits.Mismatch

pub data Dirty is Json {
  // The records to give to the tool that's being tested. The other fields are the answer sheet.
  records: List<Record>,
  // The truth about the dirty record at the same position.
  answers: List<Answer>,
  // For each clean record, the positions of the dirty ones that came from it, in rising order.
  groups: List<List<Size>>,
  // The part of the budget that couldn't be spent.
  shortfall: Size,
  // How many of the plan's duplicates couldn't be made.
  duplicate_shortfall: Size,
  // The clean values that don't fit their formats, in order of record and then of its fields. The
  // default lets JSON that was saved before there were formats be read.
  misfits: List<Misfit> = [],
  // The positions of the duplicates that have fewer mistakes than the plan's least, in rising
  // order. This default is for older JSON too.
  duplicates_below_min: List<Size> = [],
}

pub data Answer is Json {
  // The position of the clean record that it came from.
  source: Size,
  // False for one record in each group, and true for the extra copies.
  is_duplicate: Bool,
  // In the order that they were made.
  mistakes: List<Mistake>,
}

// Returns dirty copies of the clean records, and the truth about them.
pub fn corrupt(clean: [Record], plan: Plan, edit dice: Dice) -> Dirty fails PlanError | OutOfNumbers
    uses nothing {
  claim terminates

  // It refuses just the plans that aren't valid, and seeded dice never run out.
  claim (fails PlanError) == not plan.is_valid(clean)
  claim if plan.is_valid(clean) and (old dice).is_seeded() { succeeds }

  claim if succeeds { result.answers.size == result.records.size }
  claim if succeeds {
    every at, answer in result.answers {
      answer.source < clean.size
        and is_honest(answer.mistakes, clean[answer.source], result.records[at], plan.protected)
    }
  }

  // Each mistake keeps to its rule's kind, fields, field state and dependencies, and to the formats
  // unless its rule ignores them.
  claim if succeeds {
    every answer in result.answers { are_allowed(answer.mistakes, plan.rules, plan.formats) }
  }

  claim if succeeds {
    result.answers.sum(answer => answer.mistakes.size) + result.shortfall == plan.budget
  }

  // There's only a shortfall if each record is spared, is at its limit or has no mistake left.
  claim if succeeds and result.shortfall > 0 {
    every at, answer in result.answers {
      can_take_no_more(
        result.records[at],
        answer.mistakes,
        Set.of(plan.protected),
        limit_for(plan, answer.is_duplicate),
        plan,
      )
    }
  }

  // If an original has a mistake, or a duplicate has more than the least, then no duplicate with
  // fewer could be given one.
  claim if succeeds
      and any answer in result.answers { answer.mistakes.size > due(plan, answer.is_duplicate) } {
    every at, answer in result.answers {
      answer.mistakes.size >= due(plan, answer.is_duplicate)
        or can_take_no_more(
          result.records[at],
          answer.mistakes,
          Set.of(plan.protected),
          limit_for(plan, answer.is_duplicate),
          plan,
        )
    }
  }

  // If the budget covers every duplicate's least, one only has fewer if it can take no more.
  claim if succeeds and plan.budget >= total_due(plan, result.answers) {
    every at, answer in result.answers {
      answer.mistakes.size >= due(plan, answer.is_duplicate)
        or can_take_no_more(
          result.records[at],
          answer.mistakes,
          Set.of(plan.protected),
          limit_for(plan, answer.is_duplicate),
          plan,
        )
    }
  }

  // The list has just the duplicates with fewer mistakes than the least, in rising order.
  claim if succeeds {
    result.duplicates_below_min == range_list(0, result.answers.size).filter(at => {
      result.answers[at].is_duplicate
        and result.answers[at].mistakes.size < plan.min_mistakes_per_duplicate
    })
  }

  claim if succeeds and plan.max_mistakes_per_record is some(limit) {
    every answer in result.answers { answer.mistakes.size <= limit }
  }

  // A spared original has no mistakes, and comes back as it was given.
  claim if succeeds and plan.spares_originals {
    every at, answer in result.answers {
      answer.is_duplicate
        or answer.mistakes.is_empty()
          and result.records[at].entry_list() == clean[answer.source].entry_list()
    }
  }

  claim if succeeds {
    result.records.size + result.duplicate_shortfall == clean.size + plan.duplicates
  }

  claim if succeeds { result.groups.size == clean.size }
  claim if succeeds {
    every source, group in result.groups {
      group == range_list(0, result.answers.size).filter(at => result.answers[at].source == source)
    }
  }

  // No record is lost, and each group has exactly one that isn't a duplicate.
  claim if succeeds {
    every source in 0..clean.size { originals_of(source, result.answers) == 1 }
  }

  claim if succeeds and plan.max_duplicates_per_record is some(limit) {
    every source in 0..clean.size { duplicates_of(source, result.answers) <= limit }
  }

  // Duplicates are only short if every record has as many as it may.
  claim if succeeds and result.duplicate_shortfall > 0 {
    every source in 0..clean.size {
      plan.max_duplicates_per_record is some(limit)
        and duplicates_of(source, result.answers) == limit
    }
  }

  // The misfits are just the clean values that don't fit.
  claim if succeeds {
    every misfit: Misfit {
      result.misfits.has(misfit) == is_misfit(misfit.source, misfit.field, clean, plan.formats)
    }
  }

  plan.check(clean)
  protected = Set.of(plan.protected)
  origins = line_up(clean.size, plan, edit dice)
  var drafts = List<Draft>()
  for origin in origins {
    invariant every i, started in drafts {
      identical(started.original, clean[origins[i].source])
        and identical(started.protected, protected)
        and started.mistakes.is_empty()
    }

    drafts.push(Draft(clean[origin.source], protected))
  }

  shortfall = spend_budget(edit drafts, origins, plan, edit dice)
  (records, answers) = separate(drafts, origins)
  prove every source in 0..clean.size {
    originals_of(source, answers) == origins.count_of(Origin { source, is_duplicate: false })
      and duplicates_of(source, answers) == origins.count_of(Origin { source, is_duplicate: true })
  } by {
    same_counts(answers, origins, source)
  }

  groups = groups_of(answers, clean.size)
  duplicate_shortfall = clean.size + plan.duplicates - origins.size
  misfits = find_misfits(clean, plan.formats)
  duplicates_below_min = duplicates_below(plan.min_mistakes_per_duplicate, answers)
  Dirty { records, answers, groups, shortfall, duplicate_shortfall, misfits, duplicates_below_min }
}

// Returns a dirty record as it was before its mistakes. Fails if a field doesn't hold what its
// edit left. Another record's mistakes get through if they left the same values, as blanks do.
pub fn undo(record: Record, mistakes: [Mistake]) -> Record fails Mismatch {
  edits.undo(record, mistakes)
}

// Brings the duplicates up to their least, and then spreads the rest of the budget over all the
// records. Returns how many mistakes are left over.
fn spend_budget(edit drafts: [Draft], origins: [Origin], plan: Plan, edit dice: Dice) -> Size
    fails OutOfNumbers {
  proved require origins.size == drafts.size
  proved require every each_draft in drafts { each_draft.mistakes.is_empty() }

  claim every at, each_draft in drafts { each_draft.has_same_start((old drafts)[at]) }
  claim if (old dice).is_seeded() { succeeds and dice.is_seeded() }
  claim if succeeds {
    mistake_count(drafts) + result == mistake_count(old drafts) + plan.budget
  }

  claim if succeeds {
    every at, each_draft in drafts {
      if limit_for(plan, origins[at].is_duplicate) is some(most) {
        each_draft.mistakes.size <= most
      }
    }
  }

  claim if succeeds {
    every each_draft in drafts { are_allowed(each_draft.mistakes, plan.rules, plan.formats) }
  }

  claim if succeeds and result > 0 {
    every at, each_draft in drafts {
      can_take_no_more(
        each_draft.record,
        each_draft.mistakes,
        each_draft.protected,
        limit_for(plan, origins[at].is_duplicate),
        plan,
      )
    }
  }

  claim if succeeds and any at, each_draft in drafts {
    each_draft.mistakes.size > due(plan, origins[at].is_duplicate)
  } {
    every at, each_draft in drafts {
      each_draft.mistakes.size >= due(plan, origins[at].is_duplicate)
        or can_take_no_more(
          each_draft.record,
          each_draft.mistakes,
          each_draft.protected,
          limit_for(plan, origins[at].is_duplicate),
          plan,
        )
    }
  }

  least = plan.min_mistakes_per_duplicate
  var open = List<Size>.filled_by(drafts.size, at => at), unspent = plan.budget
  if least > 0 {
    duplicates = open.filter(at => origins[at].is_duplicate)
    limit = min(least, plan.max_mistakes_per_record else least)
    unspent = spread(unspent, edit drafts, duplicates, limit, plan, edit dice)

    // If any budget is left, a duplicate that's still short can take no more. Finding that out can
    // be slow, so it isn't tried again.
    open.retain(at => not origins[at].is_duplicate or drafts[at].mistakes.size >= least)
  }

  if plan.spares_originals { open.retain(at => origins[at].is_duplicate) }
  spread(unspent, edit drafts, open, plan.max_mistakes_per_record, plan, edit dice)
}

// Gives each mistake to a random one of the open drafts that's under the limit and can take one,
// and returns how many are left over.
fn spread(
  budget: Size,
  edit drafts: [Draft],
  take open: List<Size>,
  limit: Size?,
  plan: Plan,
  edit dice: Dice,
) -> Size fails OutOfNumbers {
  proved require every at in open { at < drafts.size }

  claim every at, each_draft in drafts { each_draft.has_same_start((old drafts)[at]) }
  claim if (old dice).is_seeded() { succeeds and dice.is_seeded() }
  claim if succeeds {
    mistake_count(drafts) + result == mistake_count(old drafts) + budget
  }

  claim if succeeds { result <= budget }
  claim if succeeds {
    every at, each_draft in drafts {
      identical(each_draft, (old drafts)[at])
        or budget > 0
          and (old open).has(at)
          and (old drafts)[at].mistakes.size < each_draft.mistakes.size
          and each_draft.mistakes.size <= (limit else each_draft.mistakes.size)
    }
  }

  claim if succeeds {
    every at, each_draft in drafts {
      if are_allowed((old drafts)[at].mistakes, plan.rules, plan.formats) {
        are_allowed(each_draft.mistakes, plan.rules, plan.formats)
      }
    }
  }

  claim if succeeds and result > 0 {
    every at in old open {
      can_take_no_more(drafts[at].record, drafts[at].mistakes, drafts[at].protected, limit, plan)
    }
  }

  var memory = Memory(plan.rules, rows: drafts.size)

  // Only a record's own mistakes affect what it can take, so one that can take no more is done.
  var unspent = budget
  while unspent > 0 and not open.is_empty() {
    decreases unspent + open.size

    // Each unit of the budget is either a listed mistake or still unspent.
    invariant mistake_count(drafts) + unspent == mistake_count(old drafts) + budget
    invariant every at in open { (old open).has(at) }
    invariant every at in old open {
      open.has(at)
        or can_take_no_more(
          drafts[at].record,
          drafts[at].mistakes,
          drafts[at].protected,
          limit,
          plan,
        )
    }

    invariant every at, each_draft in drafts {
      memory.is_true_of(at, each_draft, plan.rules, plan.formats)
    }

    pick = dice.below(open.size)
    edit chosen = drafts[open[pick]]
    is_full = limit is some(most) and chosen.mistakes.size >= most
    if not is_full
        and add_mistake(edit chosen, open[pick], plan.rules, plan.formats, edit memory, edit dice) {
      unspent -= 1
    } else {
      _ = open.swap_remove(pick)
    }
  }

  unspent
}

// Parts the dirty records from the truth about them.
fn separate(take drafts: List<Draft>, origins: [Origin]) -> (List<Record>, List<Answer>) {
  require origins.size == drafts.size

  claim result.0.size == origins.size and result.1.size == origins.size
  claim result.1.sum(answer => answer.mistakes.size) == mistake_count(old drafts)
  claim every at, finished in old drafts {
    identical(result.0[at], finished.record) and result.1[at].describes(finished, origins[at])
  }

  var records = List<Record>(), answers = List<Answer>()
  for at, finished in take drafts {
    invariant records.size == at and answers.size == at

    Origin { source, is_duplicate } = origins[at]
    answers.push(Answer { source, is_duplicate, mistakes: finished.mistakes })
    records.push(finished.record)
  }

  (records, answers)
}

// For each of `count` clean records, the positions of the dirty ones that came from it.
fn groups_of(answers: [Answer], count: Size) -> List<List<Size>> {
  claim result.size == count
  claim every source, group in result {
    group == range_list(0, answers.size).filter(at => answers[at].source == source)
  }

  var groups = List.filled(count, List<Size>())
  for at, answer in answers {
    invariant every source, group in groups {
      group == range_list(0, at).filter(earlier => answers[earlier].source == source)
    }

    groups[answer.source].push(at)
  }

  groups
}

// The positions of the duplicates that have fewer mistakes than the least.
fn duplicates_below(least: Size, answers: [Answer]) -> List<Size> {
  claim result == range_list(0, answers.size).filter(at => {
    answers[at].is_duplicate and answers[at].mistakes.size < least
  })

  var positions = List<Size>()
  for at, answer in answers {
    if answer.is_duplicate and answer.mistakes.size < least { positions.push(at) }
  }

  positions
}

spec fn Answer.describes(self, finished: Draft, origin: Origin) -> Bool {
  @source == origin.source
    and @is_duplicate == origin.is_duplicate
    and identical(@mistakes, finished.mistakes)
}

spec fn originals_of(source: Int, answers: [Answer]) -> Int {
  answers.count(answer => answer.source == source and not answer.is_duplicate)
}

spec fn duplicates_of(source: Int, answers: [Answer]) -> Int {
  answers.count(answer => answer.source == source and answer.is_duplicate)
}

proof fn same_counts(answers: [Answer], origins: [Origin], source: Size) {
  require answers.size == origins.size
  require every at, answer in answers {
    answer.source == origins[at].source and answer.is_duplicate == origins[at].is_duplicate
  }

  claim originals_of(source, answers) == origins.count_of(Origin { source, is_duplicate: false })
  claim duplicates_of(source, answers) == origins.count_of(Origin { source, is_duplicate: true })
}

// The most mistakes that the plan lets an original, or a duplicate, have, or none for no limit.
spec fn limit_for(plan: Plan, is_duplicate: Bool) -> Size? {
  if plan.spares_originals and not is_duplicate { 0 } else { plan.max_mistakes_per_record }
}

// How many mistakes an original, or a duplicate, is due before the rest of the budget is spent.
spec fn due(plan: Plan, is_duplicate: Bool) -> Int {
  if is_duplicate { plan.min_mistakes_per_duplicate } else { 0 }
}

spec fn total_due(plan: Plan, answers: [Answer]) -> Int {
  answers.sum(answer => due(plan, answer.is_duplicate))
}

// Whether a dirty record is at this limit, or has no allowed mistake left.
spec fn can_take_no_more(
  dirty: Record,
  mistakes: [Mistake],
  protected: Set<Text>,
  limit: Size?,
  plan: Plan,
) -> Bool {
  limit is some(most) and mistakes.size >= most
    or is_exhausted(dirty, mistakes, plan.rules, protected, plan.formats)
}

spec fn mistake_count(drafts: [Draft]) -> Int { drafts.sum(each_draft => each_draft.mistakes.size) }

// Whether the mistakes tell the whole truth about a dirty record, and kept off protected fields.
spec fn is_honest(mistakes: [Mistake], original: Record, dirty: Record, protected: [Text]) -> Bool {
  identical(undone(SpecMap.of(dirty), mistakes), some(SpecMap.of(original)))
    and (every field in protected { dirty.get(field) == original.get(field) })
    and every mistake in mistakes { is_real(mistake, original, dirty) }
}
