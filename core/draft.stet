// A record that's being damaged. Only this module can change one, so the guarantees here hold for
// every kind of mistake, however it's chosen.

import ./allowed { is_new, was_edited }
import ./edits { Edit, Mistake, Record, reverted, undone }

pub type Draft {
  pub readonly original: read Record,
  pub readonly protected: read Set<Text>,
  pub readonly record: Record,
  pub readonly mistakes: List<Mistake>,
}
  claim identical(undone(SpecMap.of(@record), @mistakes), some(SpecMap.of(@original)))
  claim every field in @protected { @record.get(field) == @original.get(field) }

  // A field that differs from the original has an edit that started from its original value.
  claim every field: Text {
    @record.get(field) == @original.get(field)
      or @original.get(field) is some(clean) and has_held(@mistakes, field, clean)
  }

  claim every mistake in @mistakes { is_real(mistake, @original, @record) }

// Whether a mistake altered something, and every field that it altered is still damaged.
pub spec fn is_real(mistake: Mistake, original: Record, dirty: Record) -> Bool {
  mistake.edits.size > 0 and every change in mistake.edits {
    change.before != change.after and dirty.get(change.field) != original.get(change.field)
  }
}

pub spec fn Draft.has_same_start(self, other: Draft) -> Bool {
  identical(@original, other.original) and identical(@protected, other.protected)
}

// Whether it's the other after one more mistake, which left the fields that it doesn't list alone.
pub spec fn Draft.follows(self, other: Draft) -> Bool {
  last = @mistakes.last() else return false
  @has_same_start(other)
    and identical(@mistakes, other.mistakes + [last])
    and @record.size == other.record.size
    and (every at in 0..@record.size { @record.key_at(at) == other.record.key_at(at) })
    and every field: Text {
      @record.get(field) == other.record.get(field)
        or any change in last.edits { change.field == field }
    }
}

pub fn Draft.new(original: read Record, protected: read Set<Text>) -> Draft {
  Draft { original, protected, record: original, mistakes: [] }
}

pub fn Draft.is_damaged(self, field: Str) -> Bool {
  claim result == was_edited(field, @mistakes)

  @record.get(field) != @original.get(field)
}

pub fn Draft.has_mistake_by(self, rule: Str) -> Bool {
  @mistakes.any(mistake => mistake.rule == rule)
}

// Gives a field a new value, and lists that as a mistake.
pub fn Draft.set(edit self, rule: Str, field: Str, take value: Text) {
  require @record.has(field)
  proved require not @protected.has(field) and is_new(field, value, @record, @mistakes)

  claim @follows(old self)
  claim identical(
    @mistakes,
    old @mistakes
      + [Mistake { rule, edits: [Edit { field, before: (old @record)[field], after: old value }] }],
  )

  change = Edit { field, before: @record[field], after: value }
  spec earlier = SpecMap.of(@record)
  apply(edit @record, change)
  prove identical(reverted(SpecMap.of(@record), [change]), some(earlier))
  @mistakes.push(Mistake { rule, edits: [change] })
}

// Exchanges two fields' values, and lists that as one mistake.
pub fn Draft.swap(edit self, rule: Str, left: Str, right: Str) {
  require @record.has(left), @record.has(right)
  proved require not @protected.has(left) and not @protected.has(right)
  proved require @record.get(right) is some(value) and is_new(left, value, @record, @mistakes)
  proved require @record.get(left) is some(value) and is_new(right, value, @record, @mistakes)

  spec was = old @record
  spec swap = Mistake {
    rule,
    edits: [
      Edit { field: left, before: was[left], after: was[right] },
      Edit { field: right, before: was[right], after: was[left] },
    ],
  }

  claim @follows(old self)
  claim identical(@mistakes, old @mistakes + [swap])

  left_value = @record[left]
  right_value = @record[right]
  edits: List<Edit> = [
    Edit { field: left, before: left_value, after: right_value },
    Edit { field: right, before: right_value, after: left_value },
  ]

  spec earlier = SpecMap.of(@record)
  apply(edit @record, edits[0])
  prove identical(reverted(SpecMap.of(@record), edits[..1]), some(earlier))
  apply(edit @record, edits[1])
  prove identical(reverted(SpecMap.of(@record), edits), some(earlier))
  @mistakes.push(Mistake { rule, edits })
  prove identical(@mistakes[..@mistakes.size - 1], old @mistakes)
}

// Sets the edit's field, in a way that setting it back would undo exactly.
fn apply(edit record: Record, change: Edit) {
  proved require record.get(change.field) == change.before

  claim identical(
    SpecMap.of(record).with_entry(change.field, change.before),
    SpecMap.of(old record),
  )

  record[change.field] = change.after
}

// A field never goes back to a value that it has held, or two listed mistakes could cancel out.
pub fn Draft.can_set(self, field: Str, value: Str) -> Bool {
  claim result == (not @protected.has(field) and is_new(field, value, @record, @mistakes))

  current = @record.get(field) else return false
  if @protected.has(field) or value == current { return false }

  // A wide record may have thousands of mistakes, and none of them is in a field that's clean.
  if @mistakes.size > 16 and @original.get(field) == current { return true }
  not has_held(@mistakes, field, value)
}

fn has_held(mistakes: [Mistake], field: Str, value: Str) -> Bool {
  mistakes.any(mistake => {
    mistake.edits.any(change => change.field == field and change.before == value)
  })
}
