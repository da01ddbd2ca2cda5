const people: List<Record> = [Map.of_pairs([("id", "1")]), Map.of_pairs([("name", "Ann")])]
const blank = Rule { name: "blank", kind: :blank }

test "a field has to be in some record, but not in all" {
  plan = Plan { rules: [Rule { ..blank, fields: ["name"] }], budget: 1, protected: ["id"] }
  expect plan.check(people) succeeds
  expect plan.check(people[..1]) fails :unknown_field("name")
  expect Plan { ..plan, protected: ["ID"] }.check(people) fails :unknown_field("ID")
  expect plan.check([]) succeeds
}

test "two rules can't share a name" {
  expect Plan { rules: [blank, blank], budget: 1 }.check(people) fails :repeated_rule("blank")
}
