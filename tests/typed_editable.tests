import json { Json }
import permitted { Rule, Rules, equals }
import ./support/helpers { tree, verdict }

const frozen: List<Rule> = [:frozen_when("", equals("status", "paid"))]

data Invoice is Json { status: Text, total: Int, note: Text = "none" }

test "a frozen record's editable field takes its default when it's cleared" {
  (rules, stored) =
    (frozen + [Rule.editable("note")], Invoice { status: "paid", total: 5, note: "x" })
  expect Rules.new(rules).apply_to(stored, tree(`{"note":null}`))
    == Invoice { ..stored, note: "none" }
  expect verdict(rules, stored, each(`{"note":"y","total":6}`, `{"note":null,"total":null}`))
    == "total can't change, since the record is frozen"
  expect Rules.new(rules).apply_to(stored, tree(`{"note":1}`)) fails json.Error { path: "note", .. }
}

data Contact { name: Text?, phone: Text? }
data Agent { rank: Int = 0, phone: Text? }
data Line { sku: Text, memo: Text = "" }

data Order {
  status: Text = "paid",
  customer: Contact? = none,
  agent: Agent? = none,
  lines: Set<Line>,
}

Agent is Json { omits_defaults = true }
Order is Json

const order = Order { lines: Set.of([Line { sku: "b", memo: "1" }, Line { sku: "a", memo: "2" }]) }

test "an object can be created for an editable field, unless it would hold a default too" {
  rules = frozen + [Rule.editable("customer.phone"), Rule.editable("agent.phone")]
  created = Rules.new(rules).apply_to(order, tree(`{"customer":{"phone":"1"}}`))
  expect created == Order { ..order, customer: Contact { name: none, phone: "1" } }
  expect Rules.new(rules).apply_to(created, tree(`{"customer":null}`)) == order
  expect verdict(rules, order, `{"agent":{"phone":"1"}}`)
    == "agent can't change, since the record is frozen"
}

test "changing an editable field doesn't reorder a keyed Set" {
  rules = frozen + [Rule.keyed("lines", "sku"), Rule.editable("lines[].memo")]
  update = each(
    `{"lines":{"change":[{"sku":"b","memo":"3"}]}}`,
    `{"lines":[{"sku":"a"},{"sku":"b","memo":"3"}]}`,
  )
  expect Rules.new(rules).apply_to(order, tree(update)).lines
    == Set.of([Line { sku: "a", memo: "2" }, Line { sku: "b", memo: "3" }])
  expect verdict(rules, order, `{"lines":{"remove":["a"]}}`)
    == `lines[sku="a"] can't change, since the record is frozen`
}
