import json
import permitted { BadRule, Misshapen, Rule, Rules }
import ./support/helpers { applied, tree, violations }

const rules: List<Rule> = [:keyed("lines", "id"), :fixed("lines[].sku")]
const two_lines = `{"lines": [{"id": 1, "sku": "a"}, {"id": 2, "sku": "b"}]}`

test "items are paired by key, and not by position" {
  expect violations(rules, two_lines, `{"lines": [{"id": 2, "sku": "b"}, {"id": 1, "sku": "a"}]}`)
    == []
  expect violations(rules, two_lines, `{"lines": [{"id": 2, "sku": "a"}, {"id": 1, "sku": "b"}]}`)
    == ["lines[id=1].sku: fixed", "lines[id=2].sku: fixed"]
}

test "a new item can start with any fixed value" {
  expect violations(rules, each(`{}`, `{"lines": []}`), two_lines) == []
}

test "removing an item, or its list, counts as clearing its fields" {
  expect violations(rules, two_lines, `{"lines": [{"id": 2, "sku": "b"}]}`)
    == ["lines[id=1].sku: fixed"]
  expect violations(rules, two_lines, each(`{}`, `{"lines": []}`)).size == 2
  expect violations(rules, `{"lines": [{"id": 1}]}`, `{}`) == []
}

// README.md warns of this.
test "two updates can set an item's unset fixed field, unless its key is fixed too" {
  stored = `{"lines":[{"id":1}]}`
  (removal, update) = (`{"lines":[]}`, `{"lines":[{"id":1,"sku":"a"}]}`)
  expect applied(rules, stored, update) == "lines[id=1].sku is fixed"
  expect applied(rules, applied(rules, stored, removal), update) == update
  expect applied(rules + [Rule.fixed("lines[].id")], stored, removal) == "lines[id=1].id is fixed"
}

test "a key is the same in any spelling, but a string isn't a number" {
  stored = `{"lines": [{"id": 1, "sku": "a"}]}`
  expect violations(rules, stored, `{"lines": [{"id": 1.0, "sku": "a"}]}`) == []
  expect violations(rules, stored, `{"lines": [{"id": "1", "sku": "a"}]}`)
    == ["lines[id=1].sku: fixed"]
}

test "lists can be nested, and declared in any order" {
  nested: List<Rule> = [:write_once("a[].b[].c"), :keyed("a[].b", "name"), :keyed("a", "id")]
  stored = `{"a": [{"id": 1, "b": [{"name": "x", "c": 1}]}, {"id": 2, "b": [{"name": "x"}]}]}`
  expect violations(nested, stored, `{"a": [{"id": 2, "b": [{"name": "x", "c": 1}]}]}`)
    == [`a[id=1].b[name="x"].c: already_set`]
}

test "a fixed list can't be reordered" {
  expect violations(
    [:keyed("a", "id"), :fixed("a")],
    `{"a": [{"id": 1}, {"id": 2}]}`,
    `{"a": [{"id": 2}, {"id": 1}]}`,
  ) == ["a: fixed"]
}

test "items that can't be paired are refused" {
  expect applied(rules, two_lines, `{"lines": [{"id": 1, "sku": "a"}, {"id": 1.0, "sku": "z"}]}`)
    == "lines repeats a key in item 1, in the proposed record"
  expect applied(
    rules,
    two_lines,
    `{"lines": [ITEM]}`.replace("ITEM", each(`{}`, `{"id": null}`, `{"id": [1]}`, `1`)),
  ) == "lines has no string or number as the key of item 0, in the proposed record"
  expect applied(rules, two_lines, `{"lines": {"id": 1}}`)
    == "lines has an edit that isn't remove, change, add or move, in the proposed record"
  expect applied(rules, two_lines, `{"lines": 1}`) == "lines isn't a list, in the proposed record"
}

test "a stored list that can't be paired has to be left as it is" {
  stored = `{"lines":[{"id":1,"sku":"a"},{"id":1,"sku":"b"}]}`
  expect applied(rules, stored, each(`{}`, stored)) == stored
  expect Rules.new(rules)
    .apply(tree(stored), tree(`{"lines": [{"id": 1, "sku": "a"}]}`)) fails Misshapen {
      record: :stored,
      path: "lines",
      problem: :repeated_key(1),
    }
}

test "a rule that was written without [] doesn't let a list's items change" {
  expect applied([:fixed("lines.sku")], two_lines, `{"lines": [{"id": 1, "sku": "z"}]}`)
    == "lines isn't an object, in the proposed record"
}

test "a record and an update have to be objects" {
  expect applied([], `{}`, each(`null`, `[]`, `1`)) == "the proposed record isn't an object"
  expect applied([], each(`null`, `[]`, `1`), `{}`) == "the stored record isn't an object"
}

test "a path has to agree with the keyed lists" {
  expect Rules.new([:fixed("a[].b")]) fails BadRule { path: "a[].b", problem: :wrong_brackets }
  expect Rules.new([:keyed("a", "id"), :fixed("a.b")]) fails BadRule {
    problem: :wrong_brackets,
    ..,
  }

  expect Rules.new([:keyed("a.b", "id"), :keyed("a", "id")]) fails BadRule { path: "a.b", .. }
  expect Rules.new([:keyed("a", "id"), :keyed("a", "name")]) fails BadRule {
    problem: :two_keys,
    ..,
  }

  expect Rules.new([:keyed(each("", "a[]"), "id")]) fails BadRule { problem: :not_a_field, .. }
}

test "long keys that differ only at the end are told apart" {
  start = "k".repeat(1_000)
  stored = `{"lines": [{"id": "K1", "sku": "a"}, {"id": "K2", "sku": "b"}]}`.replace("K", start)
  proposed = `{"lines": [{"id": "K2", "sku": "b"}, {"id": "K3", "sku": "a"}]}`.replace("K", start)
  found = violations(rules, stored, proposed)
  expect found.size == 1 and found[0].starts_with(`lines[id="kkk`) and found[0].size < 200
}

// Whether an item with the second key is taken for a stored one with the first.
fn is_paired(first: Str, second: Str) -> Bool {
  record = `{"lines": [{"id": KEY, "sku": "a"}]}`
  violations(rules, record.replace("KEY", first), record.replace("KEY", second)).is_empty()
}

test "two keys are paired only if they're the same" (a: Text, b: Text, n: Int) {
  other = each<Text>(a, b, "{a} ", " {a}", a.upper_ascii(), "{a}\"")
  expect is_paired(json.quote(a), json.quote(other)) == (a == other)
  expect is_paired("{n}", "{n}.0e0") and not is_paired("{n}", "{n}.00000000000000000001")
}

test "long keys are told apart wherever they differ" {
  size = each(197, 198, 199, 200, 201, 1_000)
  at = each(0, 40, size / 2, size - 1)
  quote = each("", `"`)
  key = "{quote}{"1".repeat(size)}{quote}"
  expect is_paired(key, key)
  expect not is_paired(key, "{quote}{"1".repeat(at)}2{"1".repeat(size - at - 1)}{quote}")
}

test "a path needs [] after a keyed list at any depth" {
  lists: List<Rule> = [:keyed("a.b.c", "id"), :keyed("a.b.c[].d.e", "id")]
  path = each("a.b.c.x", "a.b.c[].d.e.x", "a.b.c.d.e[]", "a.b[].c", "a.b.c[].d[]")
  expect Rules.new(lists + [Rule.fixed(path)]) fails BadRule { problem: :wrong_brackets, .. }
  expect Rules.new(lists + [Rule.fixed("a.b.c[].d.e[].x")]) succeeds
}

expect "{BadRule { path: "a..b", problem: :not_a_path }}" == `"a..b" isn't a path`
