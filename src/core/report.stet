// Describes forbidden changes to whoever asked for them.
import json { Json, Tree }
import ./changes { Change, differences, differs_at, has_path, whole_change }
import ./editable { Editable }
import ./protection { Breach, Protection, Reason }
import ./value { Key, Value }

// One forbidden change, at `path`. `protected` is the field that the rule is on, which is the same
// or a parent of it. `before` and `after` are null where the field is unset.
pub data Violation { path: Text, protected: Text, reason: Reason, before: Tree, after: Tree }

pub Violation is Json

// The values are left out, since a message may end up in a log.
pub Violation is Shown {
  fn text(self) -> Text {
    cause = "{if @protected.is_empty() { "the record" } else { @protected[..] }} {@reason.message}"
    if @path == @protected { cause } else { "{@path} can't change, since {cause}" }
  }
}

// A violation's path and reason.
type Entry = (Text, Reason)

// A change that several rules forbid for the same reason is listed once.
pub fn describe(breaches: [Breach], stored: Value, proposed: Value) -> List<Violation> {
  proved require every breach in breaches { breach.is_real(stored, proposed) }

  claim result.is_empty() == breaches.is_empty()
  claim every violation in result {
    any breach in breaches { is_about(violation, breach.protection, breach.keys) }
  }

  claim every entry: Entry {
    lists(result, entry) == any breach in breaches { calls_for(breach, entry, stored, proposed) }
  }

  var violations = List<Violation>(), seen = Set<Entry>()
  for at, breach in breaches {
    invariant violations.is_empty() == (at == 0)
    invariant every entry: Entry {
      seen.has(entry) == any done in breaches[..at] { calls_for(done, entry, stored, proposed) }
    }

    Breach { protection, keys, reason } = breach
    protected = protection.path.address(keys)
    before = protection.path.value_in(stored, keys)
    after = protection.path.value_in(proposed, keys)
    changes = forbidden_changes(reason, protected, before, after, protection.editable)
    spec all = changes
    spec earlier = seen
    prove every path: Text {
      has_path(all, path) == is_changed_at(path, protection, keys, stored, proposed)
    }

    for index, change in take changes {
      invariant violations.is_empty() == (at == 0 and index == 0)
      invariant every violation in violations {
        any other in breaches { is_about(violation, other.protection, other.keys) }
      }

      invariant every entry: Entry { seen.has(entry) == lists(violations, entry) }
      invariant every entry: Entry {
        seen.has(entry)
          == (earlier.has(entry) or (entry.1 == reason and has_path(all[..index], entry.0)))
      }

      Change { path, was, now } = take change
      if seen.add((path, reason)) {
        violations.push(Violation { path, protected, reason, before: was, after: now })
      }
    }
  }

  violations
}

fn forbidden_changes(
  reason: Reason,
  path: Str,
  before: Value,
  after: Value,
  editable: Editable,
) -> List<Change> {
  match reason {
    :fixed | :already_set | :frozen => differences(path, before, after, editable)
    :not_appended => differences(path, before, after, editable, may_append: true)
    :cleared | :decreased | :not_comparable => [whole_change(path, before, after)]
  }
}

// Whether the violations are all of the changes that the rules forbid, and no others.
pub spec fn lists_exactly(
  violations: [Violation],
  rules: [Protection],
  stored: Value,
  proposed: Value,
) -> Bool {
  every entry: Entry {
    lists(violations, entry) == any rule in rules {
      any keys: List<Key> {
        rule.forbids(stored, proposed, keys)
          and is_changed_at(entry.0, rule, keys, stored, proposed)
          and entry.1 == rule.reason_at(stored, proposed, keys)
      }
    }
  }
}

// Whether the violation names this rule's field, at these keys, as the one that's protected.
pub spec fn is_about(violation: Violation, rule: Protection, keys: [Key]) -> Bool {
  keys.size == rule.path.lists.size and violation.protected == rule.path.address(keys)
}

spec fn lists(violations: [Violation], entry: Entry) -> Bool {
  any violation in violations { violation.path == entry.0 and violation.reason == entry.1 }
}

spec fn calls_for(breach: Breach, entry: Entry, stored: Value, proposed: Value) -> Bool {
  is_changed_at(entry.0, breach.protection, breach.keys, stored, proposed)
    and entry.1 == breach.reason
}

// Whether `target` is the address of a change that a rule objects to, if it's broken at `keys`.
spec fn is_changed_at(
  target: Str,
  rule: Protection,
  keys: [Key],
  stored: Value,
  proposed: Value,
) -> Bool {
  before = rule.path.value_at(stored, keys)
  after = rule.path.value_at(proposed, keys)
  keys.size == rule.path.lists.size
    and if rule.kind is :increasing {
      target == rule.path.address(keys)
    } else {
      differs_at(
        target,
        rule.path.address(keys),
        before,
        after,
        rule.editable,
        rule.kind is :append_only,
      )
    }
}
