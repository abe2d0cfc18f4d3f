import json { Tree }
import permitted { Forbidden, Rule, Rules }

pub fn tree(text: Str) -> Tree { json.parse(text).tree() }

// Lists each forbidden change as "path: reason".
pub fn violations(rules: [Rule], stored: Str, proposed: Str) -> List<Text> {
  Rules.new(rules).check(tree(stored), tree(proposed)) catch Forbidden(forbidden) {
    return forbidden.violations.map(violation => "{violation.path}: {violation.reason.name}")
  }

  []
}
