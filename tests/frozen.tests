import json { Json }
import permitted {
  BadRule, Condition, Rule, Rules, all_of, any_of, differs, equals, is_set, is_unset, none_of,
  one_of,
}
import ./support/helpers { applied, violations }

const paid: List<Rule> = [:frozen_when("total", equals("status", "paid"))]

test "a frozen field can't be set, changed or cleared, but can be sent back" {
  stored = `{"status":"paid","total":5}`
  expect applied(paid, stored, each(`{"total":6}`, `{"total":null}`)) == "total is frozen"
  expect applied(paid, `{"status":"paid"}`, `{"total":6}`) == "total is frozen"
  expect applied(paid, stored, `{"total":5}`) == stored
}

test "one update can't unlock a field and edit it, but two can" {
  stored = `{"status":"paid","total":5}`
  expect applied(paid, stored, each(`{"status":"draft","total":6}`, `{"status":null,"total":6}`))
    == "total is frozen"

  unlocked = applied(paid, stored, `{"status":"draft"}`)
  expect applied(paid, unlocked, `{"total":6}`) == `{"status":"draft","total":6}`
}

test "one update can edit a field and lock it" {
  update = `{"status":"paid","total":6}`
  expect applied(paid, `{"status":"draft","total":5}`, update) == update
}

test "the whole record can be frozen" {
  rules: List<Rule> = [:frozen_when("", is_set("closed"))]
  expect applied(rules, `{"closed":1}`, each(`{"closed":null}`, `{"a":1}`)).ends_with("is frozen")
}

// Whether the condition is true of a record with these members.
fn is_met(condition: Condition, members: Str) -> Bool {
  stored = "\{{members}}"
  applied([:keyed("list", "id"), :frozen_when("x", condition)], stored, `{"x":1}`) == "x is frozen"
}

type Status is Json = draft | sent

test "each kind of condition" {
  expect is_met(equals("a.b", 2), `"a":{"b":2.0}`) and not is_met(equals("a", 2), `"a":"2"`)
  expect is_met(equals("a", Status.sent), `"a":"sent"`)
  expect is_met(differs("a", true), each(`"a":false`, ""))
    and not is_met(differs("a", true), `"a":true`)
  expect is_met(one_of("a", ["p", "q"]), `"a":"q"`) and not is_met(one_of("a", ["p", "q"]), "")
  expect is_met(none_of("a", [1, 2]), `"a":3`) and not is_met(none_of("a", [1, 2]), `"a":2`)
  expect is_met(is_set("a"), `"a":false`) and not is_met(is_set("a"), `"a":null`)
  expect is_met(is_unset("a"), `"a":null`) and not is_met(is_unset("a"), `"a":0`)

  both: List<Condition> = [is_set("a"), is_set("b")]
  expect is_met(all_of(both), `"a":1,"b":1`) and not is_met(all_of(both), `"a":1`)
  expect is_met(any_of(both), `"b":1`) and not is_met(any_of(both), "")
}

test "a keyed list can be compared with a value" {
  expect is_met(equals("list", List<Int>()), `"list":[]`)
  expect is_met(differs("list", List<Int>()), `"list":[{"id":1}]`)
}

test "a condition on an item freezes that item alone, and outlasts its removal" {
  rules: List<Rule> = [:keyed("a", "id"), :frozen_when("a[].n", differs("a[].state", "draft"))]
  stored = `{"a": [{"id": 1, "state": "sent", "n": 1}, {"id": 2, "state": "draft", "n": 1}]}`
  expect violations(
    rules,
    stored,
    `{"a": [{"id": 2, "n": 2}, {"id": 1, "state": "draft", "n": 2}]}`,
  ) == ["a[id=1].n: frozen"]
  expect violations(rules, stored, `{}`) == ["a[id=1].n: frozen"]
  expect violations(rules, `{}`, stored) == []
}

test "a condition on the record freezes the fields of new items too" {
  rules: List<Rule> = [:keyed("a", "id"), :frozen_when("a[].n", is_set("paid"))]
  expect applied(rules, `{"paid":1}`, `{"a":[{"id":1,"n":1}]}`) == "a[id=1].n is frozen"
}

test "a condition can't be about an item that it has no way to choose" {
  expect Rules.new([
    :keyed("a", "id"),
    :keyed("b", "id"),
    :frozen_when(each("a", "b[].n"), is_set("a[].n")),
  ]) fails BadRule { path: "a[].n", problem: :other_list }
  expect Rules.new([:frozen_when("a", any_of([is_set("b.")]))]) fails BadRule { path: "b.", .. }
}

test "a condition's value has to have one meaning" {
  repeated = try json.RawJson.read_json(`{"c": 1, "c": 2}`)
  expect Rules.new([:frozen_when("a", equals("b", repeated))]) fails BadRule {
    problem: :bad_value,
    ..,
  }
}
