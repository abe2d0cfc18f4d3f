// Short ways to call the package. Nothing in this folder has tests of its own.
import json { Json, RawJson, Tree }
import permitted { Forbidden, Rule, Rules }
import ./holder { holder_of, holding }

pub fn tree(text: Str) -> Tree { json.parse(text).tree() }

pub fn raw(text: Str) -> RawJson { RawJson.read_json(text) else panic("it's JSON") }

// Lists each forbidden change as "path: reason".
pub fn violations(rules: [Rule], stored: Str, proposed: Str) -> List<Text> {
  Rules.new(rules).check(tree(stored), tree(proposed)) catch Forbidden(forbidden) {
    return forbidden.violations.map(violation => "{violation.path}: {violation.reason.name}")
  }

  []
}

// Returns the new record's JSON, or else the message that the update is refused with.
pub fn applied(rules: [Rule], stored: Str, update: Str) -> Text {
  Rules.new(rules).apply(tree(stored), tree(update)).json() catch e { "{e}" }
}

// Lists the forbidden changes when the field "a" goes from one value to another.
pub fn change_a(rules: [Rule], before: Str, after: Str) -> List<Text> {
  violations(rules, `{"a": ` + before + "}", `{"a": ` + after + "}")
}

// Returns "accepted", or else the message that `apply_to` refuses the update with.
pub fn verdict<T: Json + Owned + Equal>(rules: [Rule], stored: T, update: Str) -> Text {
  _ = Rules.new(rules).apply_to(stored, tree(update)) catch e { return "{e}" }
  "accepted"
}

// Returns the JSON of a T after `apply_to` sends one value for another, with no rules.
pub fn held_after<T: Json + Owned + Equal>(stored: Str, sent: Str) -> Text {
  record = Rules.new([]).apply_to(holder_of<T>(stored), tree(holding(sent)))
  json.encode(record).trim_prefix(`{"held":`).trim_suffix(`,"mark":0}`)
}
