import ./rules { Dependency }

const people: List<Record> = [Map.of_pairs([("id", "1")]), Map.of_pairs([("name", "Ann")])]
const blank = Rule { name: "blank", kind: :blank }

test "a field has to be in some record, but not in all" {
  plan = Plan { rules: [Rule { ..blank, fields: ["name"] }], budget: 1, protected: ["id"] }
  expect plan.check(people) succeeds
  expect plan.check(people[..1]) fails :unknown_field("name")
  expect Plan { ..plan, protected: ["ID"] }.check(people) fails :unknown_field("ID")
  expect plan.check([]) succeeds
}

test "two rules can't share a name" {
  expect Plan { rules: [blank, blank], budget: 1 }.check(people) fails :repeated_rule("blank")
}

test "a rule can depend on itself or a later rule, but not on an unknown one" {
  after = [Dependency { after: "blank", weight: 0 }, Dependency { after: "omit", weight: 2 }]
  rule = Rule { ..blank, dependencies: after }
  expect Plan { rules: [rule, Rule { name: "omit", kind: :omit }], budget: 1 }.check(
    people
  ) succeeds
  expect Plan { rules: [rule], budget: 1 }.check(people) fails :unknown_rule("omit")
}

test "a name that's only close to a known one is unknown" {
  close = each("nam", "name 2", "a name", "Name", "name ", "")
  rule = Rule { ..blank, name: "name" }
  plan = Plan { rules: [rule, Rule { ..blank, name: close }], budget: 1 }
  expect plan.check(people) succeeds
  expect Plan { ..plan, protected: [close] }.check(people) fails :unknown_field(_)

  dependent = Rule { ..rule, dependencies: [Dependency { after: close, weight: 1 }] }
  expect Plan { ..plan, rules: [dependent] }.check(people) fails :unknown_rule(_)
}
