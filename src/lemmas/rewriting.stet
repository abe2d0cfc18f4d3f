// Shows that rewriting an update's edits as whole lists doesn't disturb the rest of it. Only proofs
// use this.
import json { Tree }
import ../core/expansion {
  are_expanded_items, has_expanded_fields, is_expanded_member, is_expansion,
}
import ../core/pairing { is_paired, item_with }
import ../core/shape { Shape, key_of }
import ../core/value { is_alike, member_of }
import ./places { have_same_keys }
import ./resending { leaves_alone }
import ./steps { Step, can_follow, can_take, child, is_sent, part_at, sends, shape_after, shape_at }

// A field that's sent, however deep, is still sent, and is rewritten for what's stored there.
pub proof fn expands_in_place(whole: Tree, stored: Tree, sent: Tree, shape: Shape, steps: [Step]) {
  require is_expansion(whole, stored, sent, shape)
  require can_follow(stored, shape, steps) and is_sent(sent, shape, steps)
  decreases steps.size

  claim is_sent(whole, shape, steps)
  claim is_expansion(
    part_at(whole, shape, steps),
    part_at(stored, shape, steps),
    part_at(sent, shape, steps),
    shape_at(shape, steps),
  )

  if steps.first() is some(step) {
    expands_child(whole, stored, sent, shape, step)
    expands_in_place(
      child(whole, shape, step),
      child(stored, shape, step),
      child(sent, shape, step),
      shape_after(shape, step),
      steps[1..],
    )
  }
}

proof fn expands_child(whole: Tree, stored: Tree, sent: Tree, shape: Shape, step: Step) {
  require is_expansion(whole, stored, sent, shape)
  require can_take(stored, shape, step) and sends(sent, shape, step)

  claim sends(whole, shape, step)
  claim is_expansion(
    child(whole, shape, step),
    child(stored, shape, step),
    child(sent, shape, step),
    shape_after(shape, step),
  )

  if step is :member(name) and shape.has_edits(sent) {
    prove is_expanded_member(whole.member_named(name), name, stored, sent, shape)
  }

  if step is :item(key)
      and shape.key is some(key_field)
      and sent is :list(items)
      and whole is :list(now)
      and items.find_where(item => key_of(item, key_field) == key) is some(at) {
    prove identical(child(sent, shape, step), items[at])
    if shape.has_edits(sent) or not identical(whole, sent) {
      keeps_keys(now, stored, items, shape)
      prove identical(child(whole, shape, step), now[at])
      prove has_expanded_fields(now[at], child(stored, shape, step), items[at], shape)
      expands_item(now[at], child(stored, shape, step), items[at], shape)
    } else {
      prove not shape.has_edits_in_fields(items[at])
      prove not shape.of_items().has_edits_in_fields(items[at])
    }
  }
}

proof fn expands_item(whole: Tree, stored: Tree, sent: Tree, shape: Shape) {
  require has_expanded_fields(whole, stored, sent, shape)

  claim is_expansion(whole, stored, sent, shape.of_items())
}

proof fn keeps_keys(whole: [Tree], stored: Tree, sent: [Tree], shape: Shape) {
  require is_paired(stored, sent, shape) and are_expanded_items(whole, stored, sent, shape)

  claim shape.key is some(key_field)
    and every at, item in sent { key_of(whole[at], key_field) == key_of(item, key_field) }
}

pub proof fn still_leaves_alone(
  whole: Tree,
  stored: Tree,
  sent: Tree,
  shape: Shape,
  steps: [Step],
) {
  require is_expansion(whole, stored, sent, shape)
  require can_follow(stored, shape, steps) and leaves_alone(sent, stored, shape, steps)
  decreases steps.size

  claim leaves_alone(whole, stored, shape, steps)

  if steps.is_empty() {
    is_still_resent(whole, stored, sent, shape)
  } else if sends(sent, shape, steps[0]) {
    spec step = steps[0]
    expands_child(whole, stored, sent, shape, step)
    still_leaves_alone(
      child(whole, shape, step),
      child(stored, shape, step),
      child(sent, shape, step),
      shape_after(shape, step),
      steps[1..],
    )
  }
}

proof fn is_still_resent(whole: Tree, stored: Tree, sent: Tree, shape: Shape) {
  require is_expansion(whole, stored, sent, shape) and is_alike(stored, sent)
  decreases sent.weight()

  claim is_alike(stored, whole)

  if identical(whole, sent) { return }
  if shape.key is none {
    prove every name: Text { is_alike(member_of(stored, name), member_of(whole, name)) } by {
      if sent.member_named(name) is some(value) {
        is_still_resent(member_of(whole, name), member_of(stored, name), value, shape.field(name))
      }
    }
  } else if shape.key is some(key_field)
      and stored is :list(was)
      and sent is :list(items)
      and whole is :list(now) {
    have_same_keys(was, items, key_field)
    prove every at in 0..was.size { is_alike(was[at], now[at]) } by {
      expands_item(now[at], was[at], items[at], shape)
      is_still_resent(now[at], was[at], items[at], shape.of_items())
    }
  }
}
