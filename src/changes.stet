// Finds each place where two values differ.
import json { Tree }
import ./growth { is_growth }
import ./path { item_address, member_address }
import ./value { KeyedList, Value }

pub data Change { path: Text, was: Tree, now: Tree }

pub fn whole_change(path: Str, before: Value, after: Value) -> Change {
  Change { path, was: before.tree(), now: after.tree() }
}

const unset: Value = :unset

// Goes as deep as both values are objects or keyed lists. With `may_append`, it leaves out what's
// added at the top level.
pub fn differences(
  path: Str,
  before: Value,
  after: Value,
  may_append: Bool = false,
) -> List<Change> {
  claim every target: Text {
    has_path(result, target) == differs_at(target, path, before, after, may_append)
  }

  claim if result.is_empty() {
    before.means(after) or (may_append and is_growth(before, after))
  }

  var changes = List<Change>()
  add_differences(edit changes, path, before, after, may_append)
  changes
}

// All levels add to one list, since a list from each would move every change once for each level.
fn add_differences(
  edit changes: List<Change>,
  path: Str,
  before: Value,
  after: Value,
  may_append: Bool,
) {
  claim every target: Text {
    has_path(changes, target)
      == (has_path(old changes, target) or differs_at(target, path, before, after, may_append))
  }

  claim changes.size >= (old changes).size
  claim if changes.size == (old changes).size {
    before.means(after) or (may_append and is_growth(before, after))
  }

  if before is :object(was) and after is :object(now) {
    add_differences_among(edit changes, :member, path, was, now, may_append)
  } else if before is :keyed(was) and after is :keyed(now) {
    add_differences_among(edit changes, :item, path, was.items, now.items, may_append)
    if is_reordered(was, now, may_append) { changes.push(whole_change(path, before, after)) }
  } else if not before.is_same_as(after) {
    changes.push(whole_change(path, before, after))
  }
}

// Whether a Map holds an object's members or a keyed list's items.
type Child = member | item

fn Child.address(self, parent: Str, name: Str) -> Text {
  if self is :member { member_address(parent, name) } else { item_address(parent, name) }
}

fn add_differences_among(
  edit changes: List<Change>,
  child: Child,
  path: Str,
  was: Map<Text, Value>,
  now: Map<Text, Value>,
  may_append: Bool,
) {
  claim every target: Text {
    has_path(changes, target)
      == (has_path(old changes, target) or differs_among(target, child, path, was, now, may_append))
  }

  claim changes.size >= (old changes).size
  claim if changes.size == (old changes).size {
    (every name, before in was { now.get(name) is some(after) and before.means(after) })
      and (may_append or every name, _ in now { was.has(name) })
  }

  for name, before in was {
    invariant every target: Text {
      has_path(changes, target)
        == (has_path(old changes, target) or any done, value in was {
          not _rest.has(done)
            and differs_under(target, child.address(path, done), value, now.get(done))
        })
    }

    invariant if changes.size == (old changes).size {
      every done, value in was {
        _rest.has(done) or (now.get(done) is some(after) and value.means(after))
      }
    }

    address = child.address(path, name)
    if now.get(name) is some(after) {
      add_differences(edit changes, address, before, after, may_append: false)
    } else {
      changes.push(whole_change(address, before, unset))
    }
  }

  if may_append { return }
  spec earlier = changes
  for name, after in now {
    invariant every target: Text {
      has_path(changes, target)
        == (has_path(earlier, target) or any done, _ in now {
          not _rest.has(done) and not was.has(done) and child.address(path, done) == target
        })
    }

    if not was.has(name) {
      changes.push(whole_change(child.address(path, name), unset, after))
    }
  }
}

// Whether the items that stay have changed places, or a new one was put before them when it could
// only be appended.
fn is_reordered(was: KeyedList, now: KeyedList, may_append: Bool) -> Bool {
  kept = was.order.filter(key => now.items.has(key))
  if may_append { return now.order.first_items(kept.size) != kept }
  now.order.filter(key => was.items.has(key)) != kept
}

// What a change is, for claims.

pub spec fn has_path(changes: [Change], target: Str) -> Bool {
  any change in changes { change.path == target }
}

// Whether `target` is the address of a change between two values that are at `path`.
pub spec fn differs_at(
  target: Str,
  path: Str,
  before: Value,
  after: Value,
  may_append: Bool,
) -> Bool {
  if before is :object(was) and after is :object(now) {
    differs_among(target, :member, path, was, now, may_append)
  } else if before is :keyed(was) and after is :keyed(now) {
    differs_among(target, :item, path, was.items, now.items, may_append)
      or (target == path and has_moved(was, now, may_append))
  } else {
    target == path and not before.means(after)
  }
}

spec fn differs_among(
  target: Str,
  child: Child,
  path: Str,
  was: Map<Text, Value>,
  now: Map<Text, Value>,
  may_append: Bool,
) -> Bool {
  (any name, before in was {
    differs_under(target, child.address(path, name), before, now.get(name))
  })
    or (not may_append
      and any name, _ in now { not was.has(name) and child.address(path, name) == target })
}

spec fn differs_under(target: Str, path: Str, before: Value, after: Value?) -> Bool {
  if after is some(now) { differs_at(target, path, before, now, false) } else { target == path }
}

spec fn has_moved(was: KeyedList, now: KeyedList, may_append: Bool) -> Bool {
  kept = was.order.filter(key => now.items.has(key))
  if may_append {
    not kept.is_prefix_of(now.order)
  } else {
    kept != now.order.filter(key => was.items.has(key))
  }
}
