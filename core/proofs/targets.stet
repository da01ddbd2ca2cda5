// The lemmas that the search needs about targets.

part of targets

// Targets are still true of the fields that a mistake leaves alone.
pub proof fn stays_true(
  targets: Targets,
  rule: Rule,
  before: Draft,
  after: Draft,
  formats: Formats,
) {
  require targets.was_true_of(rule, before, formats) and after.follows(before)

  claim targets.was_true_of(rule, after, formats)

  prove every slot in 0..slot_count(rule, after.record) {
    was_edited(name_in(slot, rule, after.record), after.mistakes[targets.seen..])
      or targets.is_right_about(slot, rule, after, formats)
  } by {
    spec field = name_in(slot, rule, after.record)
    if not was_edited(field, after.mistakes[targets.seen..]) {
      prove if offers_no_slip(rule, field, before.record, before.mistakes, formats) {
        offers_no_slip(rule, field, after.record, after.mistakes, formats)
      }
    }
  }
}

// Targets that are true have just the fields that the rule may damage.
pub proof fn Targets.has_every_target(self, rule: Rule, draft: Draft, formats: Formats) {
  require @is_true_of(rule, draft, formats)

  claim every at in 0..@open.size {
    @is_right_about(@open[at], rule, draft, formats)
      and may_damage(rule, @name_at(at, rule, draft), draft.record, draft.mistakes, draft.protected)
  }

  claim every field: Text {
    if may_damage(rule, field, draft.record, draft.mistakes, draft.protected) {
      any at in 0..@open.size { @name_at(at, rule, draft) == field }
    }
  }
}
