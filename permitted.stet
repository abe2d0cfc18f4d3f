// Decides whether a stored record may be changed in the way that an update asks.

pub module

import json { Tree }
import ./src/merge { merged }
import ./src/path { Path }
import ./src/protection { Kind, Protection, find_breaches }
import ./src/report
import ./src/value { Value }

// Each rule begins with the path of the field that it's about, such as "owner.email". A field is
// unset if it's missing or null.
pub type Rule =
  // The field never changes, even if it's unset.
  | fixed(Text)
  // The field can be set while it's unset, and never changes after that.
  | write_once(Text)

pub type Violation = report.Violation
pub type Reason = protection.Reason

// The update breaks the rules. This has every forbidden change, in the order of the rules.
pub data Forbidden { violations: List<Violation> }

pub Forbidden is Shown {
  fn text(self) -> Text { @violations.map(violation => "{violation}").join("; ") }
}

// A rule can't be used as it's written.
pub data BadRule { path: Text, problem: RuleProblem }

pub table RuleProblem | message: Str {
  not_a_path          | "isn't a path"
}

pub BadRule is Shown {
  fn text(self) -> Text { "\"{@path}\" {@problem.message}" }
}

// The rules for one kind of record. Make them once, and use them for any number of updates.
pub type Rules { protections: List<Protection> }

pub fn Rules.new(rules: [Rule]) -> Rules fails BadRule {
  var protections = List<Protection>()
  for rule in rules {
    protections.push(match rule {
      :fixed(path) => protect(path, :fixed)
      :write_once(path) => protect(path, :write_once)
    })
  }

  Rules { protections }
}

fn protect(path: Str, take kind: Kind) -> Protection {
  Protection { path: Path.parse(path) else fail BadRule { path, problem: :not_a_path }, kind }
}

// Returns the record as it is after a partial update, or fails with every forbidden change. A field
// that the update leaves out keeps its value, and one that it sends as null is cleared.
pub fn Rules.apply(self, stored: Tree, update: Tree) -> Tree fails Forbidden | TooDeep {
  proposed = merged(stored, update)
  @check(stored, proposed)
  proposed
}

// Fails unless the whole record `proposed` may replace `stored`.
pub fn Rules.check(self, stored: Tree, proposed: Tree) fails Forbidden | TooDeep {
  before = Value.of(stored)
  after = Value.of(proposed)
  breaches = find_breaches(@protections, before, after)
  if not breaches.is_empty() {
    fail Forbidden { violations: report.describe(breaches, before, after) }
  }
}
