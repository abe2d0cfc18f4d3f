// Follows one field down through the JSON of a record or an update. Only proofs use this.
import json { Tree }
import ../core/merge { are_merged_items, is_merge, is_merged_member }
import ../core/pairing { is_paired, item_with }
import ../core/shape { Shape, can_pair, key_of }
import ../core/value { Key, is_alike, member_of }

// A member of an object, or an item of a keyed list.
pub type Step = member(Text) | item(Key)

// What the JSON has at the end of the steps, or null if it has nothing there.
pub spec fn part_at(tree: Tree, shape: Shape, steps: [Step]) -> Tree {
  step = steps.first() else return tree
  part_at(child(tree, shape, step), shape_after(shape, step), steps[1..])
}

pub spec fn child(tree: Tree, shape: Shape, step: Step) -> Tree {
  match step {
    :member(name) => member_of(tree, name)
    :item(key) => if shape.key is some(key_field) { item_with(tree, key_field, key) } else { :null }
  }
}

pub spec fn shape_after(shape: Shape, step: Step) -> Shape {
  if step is :member(name) { shape.field(name) } else { shape.of_items() }
}

pub spec fn shape_at(shape: Shape, steps: [Step]) -> Shape {
  step = steps.first() else return shape
  shape_at(shape_after(shape, step), steps[1..])
}

// Whether the steps go into an item at each keyed list, and no such list is misshapen.
pub spec fn can_follow(tree: Tree, shape: Shape, steps: [Step]) -> Bool {
  step = steps.first() else return true
  can_take(tree, shape, step)
    and can_follow(child(tree, shape, step), shape_after(shape, step), steps[1..])
}

pub spec fn can_take(tree: Tree, shape: Shape, step: Step) -> Bool {
  key_field = shape.key else return step is :member(_)
  step is :item(_) and (tree is :null or (tree is :list(items) and can_pair(items, key_field)))
}

// Whether an update has something at the end of the steps, even if that's a null.
pub spec fn is_sent(update: Tree, shape: Shape, steps: [Step]) -> Bool {
  step = steps.first() else return true
  sends(update, shape, step)
    and is_sent(child(update, shape, step), shape_after(shape, step), steps[1..])
}

pub spec fn sends(update: Tree, shape: Shape, step: Step) -> Bool {
  can_take(update, shape, step) and match step {
    :member(name) => update.member_named(name) is not none
    :item(_) => child(update, shape, step) is not :null
  }
}

// What's sent for a field, however deep, is merged with what was stored in that same field.
pub proof fn merges_in_place(after: Tree, stored: Tree, sent: Tree, shape: Shape, steps: [Step]) {
  require is_merge(after, stored, sent, shape)
  require can_follow(stored, shape, steps) and is_sent(sent, shape, steps)
  decreases steps.size

  claim can_follow(after, shape, steps)
  claim is_merge(
    part_at(after, shape, steps),
    part_at(stored, shape, steps),
    part_at(sent, shape, steps),
    shape_at(shape, steps),
  )

  if steps.first() is some(step) {
    merges_child(after, stored, sent, shape, step)
    merges_in_place(
      child(after, shape, step),
      child(stored, shape, step),
      child(sent, shape, step),
      shape_after(shape, step),
      steps[1..],
    )
  }
}

pub proof fn merges_child(after: Tree, stored: Tree, sent: Tree, shape: Shape, step: Step) {
  require is_merge(after, stored, sent, shape)
  require can_take(stored, shape, step) and sends(sent, shape, step)

  claim can_take(after, shape, step)
  claim is_merge(
    child(after, shape, step),
    child(stored, shape, step),
    child(sent, shape, step),
    shape_after(shape, step),
  )

  if step is :item(key)
      and shape.key is some(key_field)
      and sent is :list(items)
      and after is :list(now) {
    keys_are_kept(now, stored, items, shape)
    if items.find_where(item => key_of(item, key_field) == key) is some(at) {
      prove identical(child(sent, shape, step), items[at])
      prove identical(child(after, shape, step), now[at])
      prove is_merge(now[at], child(stored, shape, step), items[at], shape)
      prove items[at] is :object(_)
    }
  }
}

pub proof fn keys_are_kept(after: [Tree], stored: Tree, sent: [Tree], shape: Shape) {
  require is_paired(stored, sent, shape) and are_merged_items(after, stored, sent, shape)

  claim shape.key is some(key_field)
    and every at, item in sent { key_of(after[at], key_field) == key_of(item, key_field) }
}
