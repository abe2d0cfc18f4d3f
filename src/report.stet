// Describes forbidden changes to whoever asked for them.
import json { Json, Tree }
import ./path { item_address, member_address }
import ./protection { Breach, Reason }
import ./value { Key, KeyedList, Value }

// One forbidden change, at `path`. `protected` is the field that the rule is on, which is the same
// or a parent of it. `before` and `after` are null where the field is unset.
pub data Violation { path: Text, protected: Text, reason: Reason, before: Tree, after: Tree }

pub Violation is Json

// The values are left out, since a message may end up in a log.
pub Violation is Shown {
  fn text(self) -> Text {
    cause = "{if @protected.is_empty() { "the record" } else { @protected[..] }} {@reason.message}"
    if @path == @protected { cause } else { "{@path} can't change, since {cause}" }
  }
}

// A change that several rules forbid for the same reason is listed once.
pub fn describe(breaches: [Breach], stored: Value, proposed: Value) -> List<Violation> {
  var violations = List<Violation>(), seen = Set<(Text, Reason)>()
  for breach in breaches {
    Breach { protection, keys, reason } = breach
    protected = protection.path.address(keys)
    before = protection.path.value_in(stored, keys)
    after = protection.path.value_in(proposed, keys)
    for change in take forbidden_changes(reason, protected, before, after) {
      Change { path, was, now } = take change
      if seen.add((path, reason)) {
        violations.push(Violation { path, protected, reason, before: was, after: now })
      }
    }
  }

  violations
}

data Change { path: Text, was: Tree, now: Tree }

fn whole_change(path: Str, before: Value, after: Value) -> Change {
  Change { path, was: before.tree(), now: after.tree() }
}

fn forbidden_changes(reason: Reason, path: Str, before: Value, after: Value) -> List<Change> {
  match reason {
    :fixed | :already_set | :frozen => differences(path, before, after)
    :not_appended => differences(path, before, after, may_append: true)
    :cleared | :decreased | :not_comparable => [whole_change(path, before, after)]
  }
}

const unset: Value = :unset

// Goes as deep as both values are objects or keyed lists. With `may_append`, it leaves out what's
// added at the top level.
fn differences(path: Str, before: Value, after: Value, may_append: Bool = false) -> List<Change> {
  if before is :object(was) and after is :object(now) {
    return names_in(was, now, may_append).flat_map(name => {
      // allow(may-not-terminate): each call goes one level down into two Values.
      differences(member_address(path, name), before.field(name), after.field(name))
    })
  }

  if before is :keyed(was) and after is :keyed(now) {
    var changes = names_in(was.items, now.items, may_append).flat_map(key => {
      differences(item_address(path, key), before.item(key) else unset, after.item(key) else unset)
    })

    if is_reordered(was, now, may_append) { changes.push(whole_change(path, before, after)) }
    return changes
  }

  if before.is_same_as(after) { [] } else { [whole_change(path, before, after)] }
}

fn names_in(was: Map<Text, Value>, now: Map<Text, Value>, may_append: Bool) -> List<Text> {
  if may_append { was.keys() } else { was.keys() + now.keys().filter(name => not was.has(name)) }
}

// Whether the items that stay have changed places, or a new one was put before them when it could
// only be appended.
fn is_reordered(was: KeyedList, now: KeyedList, may_append: Bool) -> Bool {
  kept = was.order.filter(key => now.items.has(key))
  if may_append { return now.order.first_items(kept.size) != kept }
  now.order.filter(key => was.items.has(key)) != kept
}
