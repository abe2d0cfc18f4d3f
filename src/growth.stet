// What it means for an append-only field to grow.
import ./value { Value }

// Whether `after` has all that `before` does, unchanged and in its place, with anything new at the
// end. An unset field counts as empty, so an empty one can be cleared.
pub fn has_only_grown(before: Value, after: Value) -> Bool {
  // Nothing that was there is lost, moved or edited.
  claim if result and before is :list(was) {
    every at, item in was { after is :list(now) and at < now.size and now[at] == item }
  }

  claim if result and before is :text(was) and not was.is_empty() {
    after is :text(now) and was.bytes.is_prefix_of(now.bytes)
  }

  claim if result and before is :keyed(was) {
    every key, item in was.items {
      after is :keyed(now)
        and was.order.is_prefix_of(now.order)
        and now.items.get(key) is some(kept)
        and kept == item
    }
  }

  claim if result and before is :object(was) {
    every name, member in was {
      after is :object(now) and now.get(name) is some(kept) and kept == member
    }
  }

  match (before, after) {
    (_, :unset) => is_empty(before)
    (:unset, :text(_) | :list(_) | :keyed(_) | :object(_)) => true
    (:text(was), :text(now)) => now.starts_with(was)
    (:list(was), :list(now)) => now.first_items(was.size) == was
    (:keyed(was), :keyed(now)) =>
      now.order.first_items(was.order.size) == was.order and keeps_all(was.items, now.items)
    (:object(was), :object(now)) => keeps_all(was, now)
    else => false
  }
}

pub fn is_empty(value: Value) -> Bool {
  match value {
    :unset => true
    :bool(_) | :number(_) => false
    :text(text) => text.is_empty()
    :list(items) => items.is_empty()
    :keyed(list) => list.items.is_empty()
    :object(members) => members.is_empty()
  }
}

fn keeps_all(was: Map<Text, Value>, now: Map<Text, Value>) -> Bool {
  was.all((name, value) => now.get(name) is some(kept) and kept == value)
}
