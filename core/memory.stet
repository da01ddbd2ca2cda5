// All that the search remembers from one mistake to the next. It only saves time: a search that's
// passed over uses up the random numbers that it would have drawn, so no result depends on it.

import ./draft { Draft }
import ./formats { Formats }
import ./rules { Rule }
import ./slots { SlotsByField, are_slots_of, is_worth_keeping, slots_of }
import ./targets as targeting { Targets }
import ./values { NoFitValues, have_no_fit }

// It knows a rule by its position in the plan, and a record by its row among the dirty ones.
pub data Memory {
  by_rule: List<RuleMemory>,
  // By row and then by rule, the fields that the rule may damage and those that are barren. Only a
  // wide record has any.
  targets: List<Map<Size, Targets>>,
}

// What holds for a rule in every record.
pub data RuleMemory { slots: SlotsByField, no_fit: NoFitValues }

// A memory for this many records, none of which has been searched.
pub fn Memory.new(rules: [Rule], rows: Size) -> Memory {
  claim every formats: Formats { result.is_true_of_rules(rules, formats) }
  claim result.targets.size == rows and every kept in result.targets { kept.is_empty() }

  Memory {
    by_rule: rules.map(rule => RuleMemory { slots: slots_of(rule), no_fit: Map() }),
    targets: List.filled(rows, Map()),
  }
}

// Takes out the targets that were kept for the rule at this position, and brings them up to date.
// If there are none, it lists them.
pub fn Memory.take_targets(
  edit self,
  row: Size,
  at: Size,
  rules: [Rule],
  draft: Draft,
  formats: Formats,
) -> Targets {
  proved require at < rules.size and @is_true_of(row, draft, rules, formats)

  claim @is_true_of(row, draft, rules, formats) and @has_same_other_rows(old self, row)
  claim result.is_true_of(rules[at], draft, formats)

  rule = rules[at]
  if not is_worth_keeping(rule, draft.record) { return Targets(rule, draft) }
  kept = @targets[row].swap_remove(at) else return Targets(rule, draft)
  edit known = @by_rule[at]
  kept.caught_up(rule, known.slots, draft, formats, edit known.no_fit)
}

// Keeps a rule's targets for its next search of this record, if that's worth the memory.
pub fn Memory.keep_targets(
  edit self,
  row: Size,
  at: Size,
  take targets: Targets,
  rules: [Rule],
  draft: Draft,
) {
  if is_worth_keeping(rules[at], draft.record) { @targets[row][at] = targets }
}

// Whether all that it says of the rules, and of the record in this row, is true.
pub spec fn Memory.is_true_of(
  self,
  row: Int,
  draft: Draft,
  rules: [Rule],
  formats: Formats,
) -> Bool {
  @is_true_of_rules(rules, formats)
    and 0 <= row < @targets.size
    and every at, kept in @targets[row] {
      at < rules.size and kept.was_true_of(rules[at], draft, formats)
    }
}

pub spec fn Memory.is_true_of_rules(self, rules: [Rule], formats: Formats) -> Bool {
  @by_rule.size == rules.size and every at, known in @by_rule {
    are_slots_of(known.slots, rules[at]) and have_no_fit(known.no_fit, rules[at], formats)
  }
}

pub spec fn Memory.has_same_other_rows(self, other: Memory, row: Int) -> Bool {
  @targets.size == other.targets.size and every each_row, kept in @targets {
    each_row == row or identical(kept, other.targets[each_row])
  }
}
