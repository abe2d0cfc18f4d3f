// What it means for an append-only field to grow.
import ./editable { Editable, is_all_editable, is_unchanged }
import ./value { Value, starts_with }

// Whether `after` has all that `before` does, unchanged and in its place, with anything new at the
// end. An unset field counts as empty, so an empty one can be cleared. What's `editable` doesn't
// count, and a member that's there but unset may be filled in.
pub fn has_only_grown(before: Value, after: Value, editable: Editable) -> Bool {
  claim result == is_growth(before, after, editable)

  spec is_enforced = result and not editable.is_whole

  // Nothing that was there is lost, moved or edited, unless it's editable.
  claim if is_enforced and before is :list(was) {
    every at, item in was {
      after is :list(now) and at < now.size and item.means(now[at])
    }
  }

  claim if is_enforced and before is :text(was) and not was.is_empty() {
    after is :text(now) and was.bytes.is_prefix_of(now.bytes)
  }

  claim if is_enforced and before is :keyed(was) {
    every key, item in was.items {
      after is :keyed(now)
        and was.order.is_prefix_of(now.order)
        and now.items.get(key) is some(kept)
        and is_unchanged(item, kept, editable.part(:item))
    }
  }

  claim if is_enforced and before is :object(was) {
    every name, member in was {
      is_all_editable(member, editable.member(name))
        or (after is :object(now)
          and now.get(name) is some(kept)
          and (member is :unset or is_unchanged(member, kept, editable.member(name))))
    }
  }

  if editable.covers(before) { return after is not :bool(_) | :number(_) }
  if is_empty(before) and editable.covers(after) { return true }

  match (before, after) {
    (_, :unset) => is_empty(before)
    (:unset, :text(_) | :list(_) | :keyed(_) | :object(_)) => true
    (:text(was), :text(now)) => now.starts_with(was)
    (:list(was), :list(now)) => starts_with(now, was)
    (:keyed(was), :keyed(now)) => now.order.first_items(was.order.size) == was.order
      and editable.keeps_items(was.items, now.items)
    (:object(was), :object(now)) => was.all((name, member) => {
      inner = editable.member(name)
      inner.covers(member)
        or (now.get(name) is some(kept)
          and (member is :unset or inner.sees_no_change(member, kept)))
    })
    else => false
  }
}

fn is_empty(value: Value) -> Bool {
  match value {
    :unset => true
    :bool(_) | :number(_) => false
    :text(text) => text.is_empty()
    :list(items) => items.is_empty()
    :keyed(list) => list.items.is_empty()
    :object(members) => members.is_empty()
  }
}

// The rule itself, which shares nothing with the code above.
pub spec fn is_growth(before: Value, after: Value, editable: Editable) -> Bool {
  if is_all_editable(before, editable) { return after is not :bool(_) | :number(_) }
  if is_all_editable(after, editable) and holds_nothing(before) { return true }
  if after is :unset { return holds_nothing(before) }
  match before {
    :unset => after is not :bool(_) | :number(_)
    :bool(_) | :number(_) => false
    :text(was) => after is :text(now) and was.bytes.is_prefix_of(now.bytes)
    :list(was) => after is :list(now)
      and every at, item in was { at < now.size and item.means(now[at]) }
    :keyed(was) => after is :keyed(now)
      and was.order.is_prefix_of(now.order)
      and every key, item in was.items {
        now.items.get(key) is some(kept) and is_unchanged(item, kept, editable.part(:item))
      }
    :object(was) => after is :object(now) and every name, member in was {
      is_all_editable(member, editable.member(name))
        or (now.get(name) is some(kept)
          and (member is :unset or is_unchanged(member, kept, editable.member(name))))
    }
  }
}

pub spec fn holds_nothing(value: Value) -> Bool {
  value is :unset | :text("") | :list([])
    or (value is :keyed(list) and list.items.size == 0)
    or (value is :object(members) and members.size == 0)
}
