// Shows that a field which an update leaves alone has the same value afterward. Only proofs use
// this.
import json { Tree }
import ../core/merge { is_merge, is_merged_member }
import ../core/pairing { is_paired, item_with }
import ../core/shape { Shape, key_of }
import ../core/value { is_alike, is_like_itself, member_of }
import ./places { have_same_keys }
import ./steps { Step, can_follow, child, merges_child, part_at, sends, shape_after }

// Whether the update sends the field's current value, in any spelling, or leaves out the field or
// a member that it's in. It may do anything to the rest of the record.
pub spec fn leaves_alone(update: Tree, stored: Tree, shape: Shape, steps: [Step]) -> Bool {
  step = steps.first() else return is_alike(stored, update)
  if not sends(update, shape, step) { return update is :object(_) and step is :member(_) }
  leaves_alone(
    child(update, shape, step),
    child(stored, shape, step),
    shape_after(shape, step),
    steps[1..],
  )
}

pub proof fn stays_if_left_alone(
  after: Tree,
  stored: Tree,
  sent: Tree,
  shape: Shape,
  steps: [Step],
) {
  require is_merge(after, stored, sent, shape)
  require can_follow(stored, shape, steps) and leaves_alone(sent, stored, shape, steps)
  decreases steps.size

  claim can_follow(after, shape, steps)
  claim is_alike(part_at(stored, shape, steps), part_at(after, shape, steps))

  if steps.is_empty() {
    stays_if_resent(after, stored, sent, shape)
  } else if sends(sent, shape, steps[0]) {
    spec step = steps[0]
    merges_child(after, stored, sent, shape, step)
    stays_if_left_alone(
      child(after, shape, step),
      child(stored, shape, step),
      child(sent, shape, step),
      shape_after(shape, step),
      steps[1..],
    )
  } else if steps[0] is :member(name) {
    prove is_merged_member(after.member_named(name), name, stored, sent, shape)
    prove identical(member_of(after, name), member_of(stored, name))
    is_like_itself(part_at(stored, shape, steps))
  }
}

proof fn stays_if_resent(after: Tree, stored: Tree, sent: Tree, shape: Shape) {
  require is_merge(after, stored, sent, shape) and is_alike(stored, sent)
  decreases sent.weight()

  claim is_alike(stored, after)

  is_like_itself(stored)
  if sent is :object(_) {
    prove every name: Text { is_alike(member_of(stored, name), member_of(after, name)) } by {
      prove is_merged_member(after.member_named(name), name, stored, sent, shape)
      is_like_itself(member_of(stored, name))
      if sent.member_named(name) is some(value) {
        stays_if_resent(member_of(after, name), member_of(stored, name), value, shape.field(name))
      }
    }
  }

  if sent is :list(items)
      and is_paired(stored, items, shape)
      and shape.key is some(key_field)
      and stored is :list(was)
      and after is :list(now) {
    have_same_keys(was, items, key_field)
    prove every at in 0..was.size { is_alike(was[at], now[at]) } by {
      prove identical(item_with(stored, key_field, key_of(items[at], key_field)), was[at])
      stays_if_resent(now[at], was[at], items[at], shape)
    }
  }
}
