import ./edits { Record }

const ann: Record = Map.of_pairs([("id", "7"), ("first", "Ann"), ("last", "Lee")])
const only_id: Set<Text> = Set.of(["id"])

test "a dependency's weight replaces the rule's own" {
  rule = Rule {
    name: "omit",
    kind: :omit,
    weight: 2,
    dependencies: [Dependency { after: "typo", weight: 9 }],
  }

  var draft = Draft(ann, only_id)
  draft.set("other", "first", "Amn")
  expect rule.weight_in(draft) == 2
  draft.set("typo", "first", "Amm")
  expect rule.weight_in(draft) == 9
  draft.set("other", "last", "Le")
  expect rule.weight_in(draft) == 9
}

test "a dependency is only met by the rule with exactly that name" {
  names = ["typo", "typo again", "a typo", "Typo", "typo ", "typ", ""]
  (made_by, after) = (names[each(0..7)], names[each(0..7)])
  rule = Rule { name: "omit", kind: :omit, dependencies: [Dependency { after, weight: 9 }] }
  var draft = Draft(ann, only_id)
  draft.set(made_by, "first", "Amn")
  expect rule.weight_in(draft) == if made_by == after { 9 } else { 1 }
}
