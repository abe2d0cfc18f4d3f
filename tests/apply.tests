import json
import permitted { Rule, Rules }
import ./support/helpers { applied }

test "an omitted field is kept, and a null one is cleared" {
  stored = `{"a":1,"b":2,"c":{"d":3,"e":4}}`
  expect applied([], stored, `{}`) == stored
  expect applied([], stored, `{"b":null,"f":5}`) == `{"a":1,"c":{"d":3,"e":4},"f":5}`
  expect applied([], stored, `{"c":{"d":null}}`) == `{"a":1,"b":2,"c":{"e":4}}`
  expect applied([], stored, `{"c":{}}`) == stored
}

test "a protected field may be omitted, but not cleared" {
  expect applied([:fixed("id")], `{"id":1}`, `{"name":"a"}`) == `{"id":1,"name":"a"}`
  expect applied([:fixed("id")], `{"id":1}`, `{"id":null}`) == "id is fixed"
  expect applied([:fixed("a.id")], `{"a":{"id":1}}`, `{"a":null}`) == "a.id is fixed"
}

test "a list without a key is replaced whole" {
  expect applied([], `{"a":[{"b":1},2]}`, `{"a":[{"c":null}]}`) == `{"a":[{"c":null}]}`
}

test "a value can be replaced by one of another type" {
  expect applied([], `{"a":1}`, `{"a":{"b":2,"c":null}}`) == `{"a":{"b":2}}`
  expect applied([], `{"a":{"b":2}}`, `{"a":[]}`) == `{"a":[]}`
}

test "clearing an unset field doesn't create its parent" {
  expect applied([:fixed("a")], `{}`, `{"a":{"b":{"c":null}}}`) == `{}`
  expect applied([], `{}`, `{"a":{}}`) == `{"a":{}}`
}

test "a value that's sent again keeps its stored spelling" {
  stored = `{"id":1,"gone":null,"log":[1.50]}`
  expect applied([:fixed("")], stored, `{"id":1.0,"gone":null,"log":[1.5]}`) == stored
  expect applied([], `{"log":[1.50]}`, `{"log":[1.5,2.0]}`) == `{"log":[1.50,2.0]}`
}

test "sending a record back changes nothing" (members: List<(Text, json.Sample)>) {
  stored = json.Sample.object(members).tree()
  expect Rules.new([:fixed("")]).apply(stored, stored) == stored
}

test "each item of a keyed list is merged with the stored one that has its key" {
  stored = `{"a":[{"id":1,"x":1,"y":1},{"id":2,"x":2},{"id":3,"x":3}]}`
  update = `{"a":[{"id":3.0},{"id":4,"x":4,"y":null},{"id":1,"y":null}]}`
  expect applied([:keyed("a", "id")], stored, update)
    == `{"a":[{"id":3,"x":3},{"id":4,"x":4},{"id":1,"x":1}]}`
}

test "a keyed list inside an item is merged too" {
  rules: List<Rule> = [:keyed("a", "id"), :keyed("a[].b", "id"), :fixed("a[].b[].x")]
  stored = `{"a":[{"id":1,"b":[{"id":1,"x":1}]}]}`
  expect applied(rules, stored, `{"a":[{"id":1}]}`) == stored
  expect applied(rules, stored, `{"a":[{"id":1,"b":[{"id":1,"y":2}]}]}`)
    == `{"a":[{"id":1,"b":[{"id":1,"x":1,"y":2}]}]}`
  expect applied(rules, stored, `{"a":[{"id":2}]}`) == "a[id=1].b[id=1].x is fixed"
}
