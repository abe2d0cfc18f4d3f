// Finds each place where two values differ, apart from what's editable.
import json { Tree }
import ./editable { Editable, is_all_editable, is_unchanged }
import ./growth { is_growth }
import ./path { item_address, member_address }
import ./value { KeyedList, Value, unset, weight_of }

pub data Change { path: Text, was: Tree, now: Tree }

pub fn whole_change(path: Str, before: Value, after: Value) -> Change {
  Change { path, was: before.tree(), now: after.tree() }
}

// Goes as deep as both values are objects or keyed lists. With `may_append`, it leaves out what's
// added at the top level.
pub fn differences(
  path: Str,
  before: Value,
  after: Value,
  editable: Editable,
  may_append: Bool = false,
) -> List<Change> {
  claim every target: Text {
    has_path(result, target) == differs_at(target, path, before, after, editable, may_append)
  }

  claim if result.is_empty() {
    is_unchanged(before, after, editable) or (may_append and is_growth(before, after, editable))
  }

  var changes = List<Change>()
  add_differences(edit changes, path, before, after, editable, may_append)
  changes
}

// All levels add to one list, since a list from each would move every change once for each level.
fn add_differences(
  edit changes: List<Change>,
  path: Str,
  before: Value,
  after: Value,
  editable: Editable,
  may_append: Bool,
) {
  claim every target: Text {
    has_path(changes, target)
      == (has_path(old changes, target)
        or differs_at(target, path, before, after, editable, may_append))
  }

  claim changes.size >= (old changes).size
  claim if changes.size == (old changes).size {
    is_unchanged(before, after, editable) or (may_append and is_growth(before, after, editable))
  }

  if editable.is_whole { return }

  if before is :object(was) and after is :object(now) {
    add_differences_among(edit changes, :member, path, was, now, editable, may_append)
  } else if before is :keyed(was) and after is :keyed(now) {
    add_differences_among(edit changes, :item, path, was.items, now.items, editable, may_append)
    if is_reordered(was, now, may_append) { changes.push(whole_change(path, before, after)) }
    prove if changes.size == (old changes).size {
      every key, item in was.items {
        now.items.get(key) is some(kept)
          and is_unchanged(item, kept, editable.part(:item))
          and (not editable.is_nothing() or item.means(kept))
      }
    }

    prove if changes.size == (old changes).size and not may_append { was.order == now.order }
  } else if not editable.sees_no_change(before, after) {
    changes.push(whole_change(path, before, after))
  }
}

// Whether a Map holds an object's members or a keyed list's items.
type Child = member | item

fn Child.address(self, parent: Str, name: Str) -> Text {
  if self is :member { member_address(parent, name) } else { item_address(parent, name) }
}

fn Child.editable_in(self, parent: Editable, name: Str) -> read Editable {
  from parent

  if self is :member { parent.member(name) } else { parent.part(:item) }
}

// An item always counts, whatever it holds.
fn Child.finds_unset(self, parent: Editable, name: Str, value: Value) -> Bool {
  self is :member and parent.member(name).covers(value)
}

fn add_differences_among(
  edit changes: List<Change>,
  child: Child,
  path: Str,
  was: Map<Text, Value>,
  now: Map<Text, Value>,
  editable: Editable,
  may_append: Bool,
) {
  claim every target: Text {
    has_path(changes, target)
      == (has_path(old changes, target)
        or differs_among(target, child, path, was, now, editable, may_append))
  }

  claim changes.size >= (old changes).size
  claim if changes.size == (old changes).size {
    (every name, before in was {
      is_kept(child, name, before, now.get(name), editable, may_append)
    })
      and (may_append or every name, after in now {
        was.has(name) or child.counts_as_unset(editable, name, after)
      })
  }

  for name, before in was {
    invariant every target: Text {
      has_path(changes, target)
        == (has_path(old changes, target) or any done, value in was {
          not _rest.has(done)
            and differs_under(target, child, path, done, value, now.get(done), editable, may_append)
        })
    }

    invariant if changes.size == (old changes).size {
      every done, value in was {
        _rest.has(done) or is_kept(child, done, value, now.get(done), editable, may_append)
      }
    }

    // What counts as unset may be removed, or may be filled in where members can be added.
    if (may_append or not now.has(name)) and child.finds_unset(editable, name, before) { continue }

    // A member that holds none may be filled in too, but has to stay.
    if may_append and child is :member and before is :unset and now.has(name) { continue }

    address = child.address(path, name)
    if now.get(name) is some(after) {
      inner = child.editable_in(editable, name)
      add_differences(edit changes, address, before, after, inner, may_append: false)
    } else {
      changes.push(whole_change(address, before, unset))
    }
  }

  if may_append { return }
  spec earlier = changes
  for name, after in now {
    invariant every target: Text {
      has_path(changes, target)
        == (has_path(earlier, target) or any done, value in now {
          not _rest.has(done)
            and not was.has(done)
            and not child.counts_as_unset(editable, done, value)
            and child.address(path, done) == target
        })
    }

    if not was.has(name) and not child.finds_unset(editable, name, after) {
      changes.push(whole_change(child.address(path, name), unset, after))
    }
  }
}

// Whether the items that stay have changed places, or a new one was put before them when it could
// only be appended.
fn is_reordered(was: KeyedList, now: KeyedList, may_append: Bool) -> Bool {
  kept = was.order.filter(key => now.items.has(key))
  if may_append { return now.order.first_items(kept.size) != kept }
  now.order.filter(key => was.items.has(key)) != kept
}

// What a change is, for claims.

pub spec fn has_path(changes: [Change], target: Str) -> Bool {
  any change in changes { change.path == target }
}

// Whether `target` is the address of a change between two values that are at `path`.
pub spec fn differs_at(
  target: Str,
  path: Str,
  before: Value,
  after: Value,
  editable: Editable,
  may_append: Bool,
) -> Bool {
  decreases (before.weight(), 0)

  if editable.is_whole { return false }

  if before is :object(was) and after is :object(now) {
    differs_among(target, :member, path, was, now, editable, may_append)
  } else if before is :keyed(was) and after is :keyed(now) {
    differs_among(target, :item, path, was.items, now.items, editable, may_append)
      or (target == path and has_moved(was, now, may_append))
  } else {
    target == path and not is_unchanged(before, after, editable)
  }
}

spec fn differs_among(
  target: Str,
  child: Child,
  path: Str,
  was: Map<Text, Value>,
  now: Map<Text, Value>,
  editable: Editable,
  may_append: Bool,
) -> Bool {
  decreases (weight_of(was), 2)

  (any name, before in was {
    differs_under(target, child, path, name, before, now.get(name), editable, may_append)
  })
    or (not may_append and any name, after in now {
      not was.has(name)
        and not child.counts_as_unset(editable, name, after)
        and child.address(path, name) == target
    })
}

spec fn differs_under(
  target: Str,
  child: Child,
  path: Str,
  name: Text,
  before: Value,
  after: Value?,
  editable: Editable,
  may_append: Bool,
) -> Bool {
  decreases (before.weight(), 1)

  if (may_append or after is none) and child.counts_as_unset(editable, name, before) {
    return false
  }

  address = child.address(path, name)
  now = after else return target == address
  if child.may_fill(before, may_append) { return false }
  differs_at(target, address, before, now, child.editable_in(editable, name), false)
}

spec fn is_kept(
  child: Child,
  name: Text,
  before: Value,
  after: Value?,
  editable: Editable,
  may_append: Bool,
) -> Bool {
  ((may_append or after is none) and child.counts_as_unset(editable, name, before))
    or (after is not none and child.may_fill(before, may_append))
    or (after is some(now) and is_unchanged(before, now, child.editable_in(editable, name)))
}

spec fn Child.may_fill(self, value: Value, may_append: Bool) -> Bool {
  may_append and self is :member and value is :unset
}

spec fn Child.counts_as_unset(self, parent: Editable, name: Text, value: Value) -> Bool {
  self is :member and is_all_editable(value, parent.member(name))
}

spec fn has_moved(was: KeyedList, now: KeyedList, may_append: Bool) -> Bool {
  kept = was.order.filter(key => now.items.has(key))
  if may_append {
    not kept.is_prefix_of(now.order)
  } else {
    kept != now.order.filter(key => was.items.has(key))
  }
}
