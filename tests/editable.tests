import permitted { BadRule, Conflict, Forbidden, Misshapen, Rule, Rules, Violation, equals, is_set }
import ./support/helpers { applied, change_a, tree, violations }

const open: List<Rule> = [
  :editable("note"),
  :editable("customer.phone"),
  :editable("lines[].memo"),
  :keyed("lines", "sku"),
]

const frozen: List<Rule> = open + [Rule.frozen_when("", equals("status", "paid"))]

const customer = `{"name":"A","phone":"1"}`
const lines = `[{"sku":"a","n":1},{"sku":"b","n":2,"memo":"m"}]`

const stored =
  `{"status":"paid","total":5,"note":"x","customer":` + customer + `,"lines":` + lines + "}"

fn refusal(rules: [Rule], record: Str, update: Str) -> List<Violation> {
  _ = Rules.new(rules).apply(tree(record), tree(update)) catch Forbidden(e) { return e.violations }
  []
}

test "a frozen record's editable fields can be changed, cleared or replaced" {
  rules = each(frozen, frozen.reversed())
  (update, expected) = each<(Text, Text)>(
    (
      `{"note":"y","total":5,"customer":{"phone":null}}`,
      stored.replace(`"x"`, `"y"`).replace(customer, `{"name":"A"}`),
    ),
    (`{"note":null}`, stored.replace(`"note":"x",`, "")),
    (`{"note":{"text":"y"}}`, stored.replace(`"x"`, `{"text":"y"}`)),
  )
  expect applied(rules, stored, update) == expected
  expect violations(rules, stored, expected) == []
}

test "every other change to it is listed" {
  update = `{"note":"y","total":6,"customer":{"name":"B","phone":"2"},"extra":1}`
  expect applied(frozen, stored, update)
    == ["total", "customer.name", "extra"]
      .map(path => "{path} can't change, since the record is frozen")
      .join("; ")
}

test "a violation shows the whole of what changed, with its editable fields" {
  expect refusal(frozen, stored, `{"customer":null}`) == [
    Violation {
      path: "customer",
      protected: "",
      reason: :frozen,
      before: tree(customer),
      after: :null,
    },
  ]
  added = refusal(frozen, `{"status":"paid"}`, `{"customer":` + customer + "}")
  expect added.map(found => "{found.path} {found.after.json()}") == ["customer {customer}"]
}

test "an object that holds only editable fields can be created and removed" {
  created = applied(frozen, `{"status":"paid"}`, `{"customer":{"phone":"2"}}`)
  expect created == `{"status":"paid","customer":{"phone":"2"}}`
  expect applied(frozen, created, `{"customer":null}`) == `{"status":"paid"}`
  expect applied(frozen, created, `{"customer":{"phone":null}}`)
    == `{"status":"paid","customer":{}}`
  expect refusal(frozen, created, `{"customer":{"name":"B"}}`).map(found => found.path)
    == ["customer.name"]
  expect refusal(frozen, created, `{"customer":"B"}`).map(found => found.path) == ["customer"]
  expect refusal(frozen, `{"status":"paid","customer":"B"}`, created).map(found => found.path)
    == ["customer"]
}

test "a frozen list's items can have their editable fields changed, and nothing else" {
  expect applied(
    frozen,
    stored,
    `{"lines":{"change":[{"sku":"a","memo":"late"},{"sku":"b","memo":null}]}}`,
  ) == stored.replace(lines, `[{"sku":"a","n":1,"memo":"late"},{"sku":"b","n":2}]`)
  expect applied(frozen, stored, `{"lines":{"remove":["b"],"add":[{"sku":"c","memo":"m"}]}}`)
    == [`lines[sku="b"]`, `lines[sku="c"]`]
      .map(path => "{path} can't change, since the record is frozen")
      .join("; ")
  expect applied(frozen, stored, `{"lines":{"move":[{"key":"a"}]}}`)
    == "lines can't change, since the record is frozen"
}

test "stale edits and misshapen records are still refused" {
  rules = Rules.new(frozen + [Rule.keyed("note", "id")])
  expect rules.apply(
    tree(stored),
    tree(`{"lines":{"change":[{"sku":"z","memo":"m"}]}}`),
  ) fails Conflict { .. }
  expect rules.apply(tree(stored), tree(each(`{"customer":[1]}`, `{"note":[1]}`))) fails Misshapen {
    ..,
  }
}

test "an append-only list's items can have their editable fields changed" {
  rules = open + [Rule.append_only("lines")]
  expect applied(rules, stored, `{"lines":{"change":[{"sku":"b","memo":"k"}],"add":[{"sku":"c"}]}}`)
    == stored.replace(`"m"}`, `"k"},{"sku":"c"}`)
  expect applied(rules, stored, `{"lines":{"change":[{"sku":"a","n":3,"memo":"k"}]}}`)
    == `lines[sku="a"].n can't change, since lines can only be added to`
}

test "editable fields don't fill a place in an append-only object" {
  rules: List<Rule> = [:append_only("a"), :editable("a.b.c")]
  expect change_a(rules, `{"b":{"c":1}}`, each(`null`, `"x"`, `{"b":{"c":2,"d":1}}`, `{"b":1}`))
    == []
  expect change_a(rules, `{"b":{"c":1},"e":1}`, `{"b":{"d":1},"e":2}`) == ["a.e: not_appended"]
  expect change_a(rules, `{"b":{"c":1,"d":1}}`, `{"b":{"c":2}}`) == ["a.b.d: not_appended"]
}

test "editable fields don't use up a write-once rule" {
  rules = open + [Rule.write_once("customer")]
  expect refusal(rules, stored, `{"customer":{"phone":"2"}}`) == []

  update = `{"customer":{"name":"B","phone":"2"}}`
  expect applied(rules, stored, update)
    == "customer.name can't change, since customer is already set"
  expect applied(rules, `{"customer":{"phone":"1"}}`, update)
    == `{"customer":{"phone":"2","name":"B"}}`
}

test "the record itself is always set" {
  expect applied(open + [Rule.write_once("")], `{"note":"x"}`, `{"note":"y","total":1}`)
    == "total can't change, since the record is already set"
}

test "a rule on something inside an editable field still applies" {
  rules = frozen + [Rule.editable("customer"), Rule.fixed("customer.name")]
  expect refusal(rules, stored, `{"customer":{"email":"e"}}`) == []
  expect applied(
    rules,
    stored,
    each(`{"customer":null}`, `{"customer":1}`, `{"customer":{"name":"B"}}`),
  ) == "customer.name is fixed"
}

test "a condition sees editable fields, and one update can't unlock a record and edit it" {
  rules: List<Rule> = [:frozen_when("", is_set("lock")), :editable("lock.by")]
  expect applied(rules, `{"lock":{"by":"A"}}`, `{"lock":null}`) == `{}`
  expect applied(rules, `{"lock":{"by":"A"}}`, `{"lock":null,"a":1}`)
    == "a can't change, since the record is frozen"
}

test "only a field that isn't a key can be editable" {
  lists: List<Rule> = [:keyed("lines", "sku"), :keyed("lines[].parts", "id")]
  (path, message) = each<(Text, Text)>(
    ("", "has to end in a field's name to be editable"),
    ("lines[]", "has to end in a field's name to be editable"),
    ("lines[].sku", "is the key of a list's items, so it can't be editable"),
    ("lines[].parts[].id", "is the key of a list's items, so it can't be editable"),
    ("lines.memo", "needs [] after each keyed list that it goes into, and nowhere else"),
    ("note[].memo", "needs [] after each keyed list that it goes into, and nowhere else"),
    ("note.", "isn't a path"),
  )
  rules = lists + [Rule.editable(path)]
  expect applied(each(rules, rules.reversed()), `{}`, `{}`) == "\"{path}\" {message}"

  other = each("sku", "lines", "lines[].id", "lines[].maker.sku", "lines[].parts[].sku")
  expect applied(lists + [Rule.editable(other), Rule.editable(other)], `{}`, `{}`) == `{}`
}

test "a field can't be both editable and protected" {
  path = each("note", "lines[].memo")
  protection = each<Rule>(
    :fixed(path),
    :write_once(path),
    :increasing(path),
    :append_only(path),
    :frozen_when(path, is_set("a")),
  )
  rules = open + [protection]
  expect Rules.new(each(rules, rules.reversed())) fails BadRule { problem: :also_protected, .. }
}
