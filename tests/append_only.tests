import permitted { Rule }
import ./support/helpers { applied, change_a, violations }

const refused: List<Text> = ["a: not_appended"]

fn grown(before: Str, after: Str) -> List<Text> { change_a([:append_only("a")], before, after) }

test "a list only grows at its end" {
  expect grown(`[1, 2]`, each(`[1, 2]`, `[1.0, 2, 2]`)) == []
  expect grown(`[1, 2]`, each(`[1]`, `[2, 1]`, `[0, 1, 2]`, `[1, 3, 2]`, `[]`, `null`, `"12"`))
    == refused
  expect grown(`[1, 1]`, `[1]`) == refused
  expect grown(`[{"b": 1}]`, `[{"b": 1, "c": 2}]`) == refused
}

test "a string only grows at its end" {
  expect grown(`"né"`, `"née"`) == []
  expect grown(`"né"`, each(`"n"`, `"ne"`, `"a né"`, `null`)) == refused
}

test "an object only gains members" {
  expect grown(`{"b": 1}`, `{"c": 2, "b": 1}`) == []
  expect grown(`{"b": [1]}`, each(`{}`, `{"b": [1, 2]}`, `{"c": [1]}`)) == ["a.b: not_appended"]
}

test "the first value has to be something that can grow" {
  expect grown(`null`, each(`[]`, `[1]`, `"a"`, `{"b": 1}`)) == []
  expect grown(`null`, each(`1`, `true`)) == refused
}

test "a parent can be removed only if there's nothing to lose" {
  expect violations([:append_only("a.log")], `{"a": {"log": []}}`, `{}`) == []
  expect violations([:append_only("a.log")], `{"a": {"log": [1]}}`, `{}`) == ["a.log: not_appended"]
}

test "a keyed list's old items can be named by key alone, and can't change" {
  rules: List<Rule> = [:keyed("a", "id"), :append_only("a")]
  stored = `{"a":[{"id":1,"x":1},{"id":2}]}`
  expect applied(rules, stored, `{"a":[{"id":1},{"id":2},{"id":0}]}`)
    == `{"a":[{"id":1,"x":1},{"id":2},{"id":0}]}`

  items = each(
    `[{"id":1}]`,
    `[{"id":2},{"id":1}]`,
    `[{"id":0},{"id":1},{"id":2}]`,
    `[{"id":1,"x":2},{"id":2}]`,
  )
  expect applied(rules, stored, `{"a":` + items + "}").ends_with("can only be added to")
}
