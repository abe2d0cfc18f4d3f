import permitted { BadRule, Forbidden, Rule, Rules, Violation }
import ./support/helpers { tree, violations }

test "a fixed field is fixed, cleared or set" {
  rules: List<Rule> = [:fixed("id")]
  expect violations(rules, `{"id": 1}`, each(`{"id": 2}`, `{"id": null}`, `{}`)) == ["id: fixed"]
  expect violations(rules, `{}`, `{"id": 1}`) == ["id: fixed"]
  expect violations(rules, `{"id": 1, "name": "a"}`, `{"id": 1.0, "name": "b"}`) == []
}

test "a write-once field can be set while it's missing or null" {
  expect violations([:write_once("a")], each(`{}`, `{"a": null}`), `{"a": 1}`) == []
}

test "a write-once field stays as it was set, even to an empty value" {
  stored = "\{\"a\": {each(`0`, `false`, `""`, `[]`, `{}`)}}"
  expect violations([:write_once("a")], stored, each(`{"a": 1}`, `{}`)) == ["a: already_set"]
  expect violations([:write_once("a")], stored, stored) == []
}

test "removing or replacing a parent counts as clearing its children" {
  rules: List<Rule> = [:fixed("a.b.id"), :write_once("a.b.signed"), :write_once("a.b.paid")]
  stored = `{"a": {"b": {"id": 1, "signed": true}}}`
  proposed = each(`{}`, `{"a": null}`, `{"a": {}}`, `{"a": {"b": 7}}`, `{"a": "b"}`)
  expect violations(rules, stored, proposed) == ["a.b.id: fixed", "a.b.signed: already_set"]
}

test "a parent can be removed if no protected value goes with it" {
  expect violations([:write_once("a.paid")], `{"a": {"note": "x"}}`, `{}`) == []
}

test "a refusal has each change's values, and its message leaves them out" {
  rules = Rules.new([:fixed("id"), :write_once("owner.name")])
  rules.check(tree(`{"id": 1, "owner": {"name": "Ada"}}`), tree(`{"id": 2}`)) catch Forbidden(e) {
    expect e.violations == [
      Violation {
        path: "id",
        protected: "id",
        reason: :fixed,
        before: tree(`1`),
        after: tree(`2`),
      },
      Violation {
        path: "owner.name",
        protected: "owner.name",
        reason: :already_set,
        before: tree(`"Ada"`),
        after: :null,
      },
    ]
    expect "{e}" == "id is fixed; owner.name is already set"
    return
  }

  expect false
}

expect Rules.new([:fixed("a..b")]) fails BadRule { path: "a..b", problem: :not_a_path }
