import json
import permitted { Forbidden, Rule, Rules, is_set }
import ./support/helpers { applied, change_a, tree, violations }

test "each change inside a protected object is listed" {
  expect change_a(
    [:fixed("a")],
    `{"b": 1, "c": {"d": 1, "e": 1}, "f": 1}`,
    `{"c": {"d": 2, "e": 1}, "f": 1, "g.h": 1}`,
  ) == ["a.b: fixed", "a.c.d: fixed", `a.g\.h: fixed`]
}

test "each item that's removed, edited or added is listed, and so is a new order" {
  rules: List<Rule> = [:keyed("a", "id"), :write_once("a")]
  stored = `[{"id": 1}, {"id": 2, "x": 1}, {"id": 3}]`
  expect change_a(rules, stored, `[{"id": 4}, {"id": 2, "x": 2}, {"id": 3}]`)
    == ["a[id=1]: already_set", "a[id=2].x: already_set", "a[id=4]: already_set"]
  expect change_a(rules, stored, `[{"id": 3}, {"id": 1}]`)
    == ["a[id=2]: already_set", "a: already_set"]
}

test "what's rightly appended isn't listed" {
  expect change_a([:append_only("a")], `{"b": 1}`, `{"b": 2, "c": 1}`) == ["a.b: not_appended"]

  rules: List<Rule> = [:keyed("a", "id"), :append_only("a")]
  stored = `[{"id": 1}, {"id": 2}]`
  expect change_a(rules, stored, `[{"id": 2}, {"id": 3}]`) == ["a[id=1]: not_appended"]
  expect change_a(rules, stored, `[{"id": 1}, {"id": 3}, {"id": 2}]`) == ["a: not_appended"]
}

test "a change is listed once for each reason" {
  rules: List<Rule> = [:fixed("a.b"), :fixed("a"), :increasing("a.b")]
  expect change_a(rules, `{"b": 2}`, `{"b": 1}`) == ["a.b: fixed", "a.b: decreased"]
}

test "a message names the parent that's protected" {
  expect applied([:frozen_when("", is_set("closed"))], `{"closed":1}`, `{"a":1}`)
    == "a can't change, since the record is frozen"
}

test "violations can be sent to a client as JSON" {
  _ = Rules.new([:increasing("n")])
      .apply(tree(`{"n": 2}`), tree(`{"n": null}`)) catch Forbidden(e) {
    expect json.encode_deep(e.violations)
      == `[{"path":"n","protected":"n","reason":"cleared","before":2,"after":null}]`
    return
  }

  expect false
}

test "a change under an empty name isn't taken for one beside it" {
  expect violations([:fixed("")], `{"":{"a":1},"a":1}`, `{"":{"a":2},"a":2}`)
    == [`[""].a: fixed`, "a: fixed"]
  expect applied([:fixed("")], `{"":1}`, `{"":2}`) == `[""] can't change, since the record is fixed`
}

test "a long name isn't taken for one that's spelled as its path is" {
  long = "n".repeat(201)
  [listed] = violations([:fixed("")], `{}`, "\{\"{long}\":1}") else panic("one name was added")
  twin = listed.trim_suffix(": fixed")
  expect twin.size < long.size
  expect violations([:fixed("")], `{}`, "\{\"{long}\":1,{json.quote(twin)}:1}").size == 2
}

test "a name is shortened only if it's over 200 bytes" {
  name = "n".repeat(200)
  expect violations([:fixed("")], `{}`, "\{\"{name}\":1}") == ["{name}: fixed"]
  expect violations([:fixed("")], `{}`, "\{\"{name}n\":1}")[0].size < 200
}

// An object that has `leaf` under this many levels of the same name.
fn nested(name: Str, levels: Int, leaf: Str) -> Text {
  "\{{json.quote(name)}:".repeat(levels) + leaf + "}".repeat(levels)
}

fn numbered_members(count: Int) -> Text {
  "\{{List.filled_by(count, at => "\"{at}\":1").join(",")}}"
}

test "a deep object's path isn't repeated in full for each change in it" {
  name = "n".repeat(200)
  (stored, proposed) = (nested(name, 95, `{}`), nested(name, 95, numbered_members(1_000)))
  found = violations([:fixed("")], stored, proposed)
  expect found.size == 1_000
  expect found.sum(line => line.size) < 2_000_000
}

type Levels = Int where 0 <= it <= 90
type NameSize = Int where 0 <= it <= 300

test "at any depth, each change has a path of its own, whose size is limited" (
  levels: Levels,
  size: NameSize,
) {
  // The two branches differ only at their tops. A dot takes two bytes in a path.
  name = each("n", ".", "é").repeat(size)
  (was, now) = (nested(name, levels, `{}`), nested(name, levels, `{"x":1,"y":1}`))
  record = `{"a":BRANCH,"b":BRANCH}`
  found = violations([:fixed("")], record.replace("BRANCH", was), record.replace("BRANCH", now))
  expect Set.of(found).size == 4
  expect found.all(line => line.size <= 1_500)
  expect found[0].ends_with(".x: fixed") and found[3].ends_with(".y: fixed")
}
