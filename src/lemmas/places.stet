// Ties the place that a rule is about to the JSON that the record was read from. Only proofs use
// this.
import json { Tree }
import ../core/path { Path, field_at, item_at }
import ../core/shape { Shape, can_pair, key_of }
import ../core/value { Key, Value, is_alike, member_of, same_if_alike }
import ./steps { Step, can_follow, can_take, child, part_at, shape_after, shape_at }

// The steps to the place that a path and its keys pick out.
pub spec fn steps_to(path: Path, keys: [Key]) -> [Step] {
  steps_to_item(path.lists, keys) + member_steps(path.fields)
}

spec fn steps_to_item(lists: [List<Text>], keys: [Key]) -> [Step] {
  if lists.is_empty() or keys.is_empty() { return [] }
  member_steps(lists[0]) + [Step.item(keys[0])] + steps_to_item(lists[1..], keys[1..])
}

spec fn member_steps(names: [Text]) -> [Step] {
  name = names.last() else return []
  member_steps(names[..names.size - 1]) + [Step.member(name)]
}

// A rule sees a change at its place exactly when the JSON there has a different value.
pub proof fn changes_as_json_does(
  shape: Shape,
  stored: Tree,
  was: Value,
  proposed: Tree,
  now: Value,
  path: Path,
  keys: [Key],
) {
  spec steps = steps_to(path, keys)

  require keys.size == path.lists.size
  require shape.reads(stored, was, :missing) and can_follow(stored, shape, steps)
  require shape.reads(proposed, now, :missing) and can_follow(proposed, shape, steps)

  claim path.value_at(was, keys).means(path.value_at(now, keys))
    == is_alike(part_at(stored, shape, steps), part_at(proposed, shape, steps))

  claim (path.value_at(was, keys) is :unset) == (part_at(stored, shape, steps) is :null)

  // In each record, the rule's place holds what was read from the JSON at the same steps.
  follows_path(was, path, keys)
  reads_in_place(shape, stored, was, steps)
  follows_path(now, path, keys)  // The prover finds these two by itself, but a reader may not.
  reads_in_place(shape, proposed, now, steps)  // As above.
  read_the_same(
    shape_at(shape, steps),
    part_at(stored, shape, steps),
    value_at(was, steps),
    part_at(proposed, shape, steps),
    value_at(now, steps),
  )
}

pub spec fn value_at(start: Value, steps: [Step]) -> Value {
  step = steps.first() else return start
  value_at(value_after(start, step), steps[1..])
}

pub spec fn value_after(start: Value, step: Step) -> Value {
  match (start, step) {
    (:object(members), :member(name)) => members.get(name) else :unset
    (:keyed(list), :item(key)) => list.items.get(key) else :unset
    else => :unset
  }
}

pub proof fn follows_path(record: Value, path: Path, keys: [Key]) {
  require keys.size == path.lists.size

  claim identical(path.value_at(record, keys), value_at(record, steps_to(path, keys)))

  follows_lists(record, path.lists, keys)
  follows_both(record, steps_to_item(path.lists, keys), member_steps(path.fields))
  follows_names(item_at(record, path.lists, keys) else :unset, path.fields)
  stays_unset(member_steps(path.fields))
}

proof fn follows_lists(start: Value, lists: [List<Text>], keys: [Key]) {
  require keys.size == lists.size
  decreases lists.size

  claim identical(
    item_at(start, lists, keys) else :unset,
    value_at(start, steps_to_item(lists, keys)),
  )

  if lists.size > 0 {
    spec step = Step.item(keys[0])
    spec rest = steps_to_item(lists[1..], keys[1..])
    follows_names(start, lists[0])
    follows_both(start, member_steps(lists[0]), [step])
    follows_both(start, member_steps(lists[0]) + [step], rest)
    follows_lists(value_after(field_at(start, lists[0]), step), lists[1..], keys[1..])
    stays_unset(rest)
  }
}

proof fn follows_names(start: Value, names: [Text]) {
  decreases names.size

  claim identical(field_at(start, names), value_at(start, member_steps(names)))

  if names.last() is some(name) {
    follows_names(start, names[..names.size - 1])
    follows_both(start, member_steps(names[..names.size - 1]), [Step.member(name)])
  }
}

pub proof fn follows_both(start: Value, first: [Step], second: [Step]) {
  decreases first.size

  claim identical(value_at(start, first + second), value_at(value_at(start, first), second))

  if first.size > 0 {
    follows_both(value_after(start, first[0]), first[1..], second)
  }
}

proof fn stays_unset(steps: [Step]) { claim value_at(:unset, steps) is :unset }

pub proof fn reads_in_place(shape: Shape, tree: Tree, value: Value, steps: [Step]) {
  require shape.reads(tree, value, :missing) and can_follow(tree, shape, steps)
  decreases steps.size

  claim shape_at(shape, steps).reads(part_at(tree, shape, steps), value_at(value, steps), :missing)

  if steps.first() is some(step) {
    reads_child(shape, tree, value, step)
    reads_in_place(
      shape_after(shape, step),
      child(tree, shape, step),
      value_after(value, step),
      steps[1..],
    )
  }
}

proof fn reads_child(shape: Shape, tree: Tree, value: Value, step: Step) {
  require shape.reads(tree, value, :missing) and can_take(tree, shape, step)

  claim shape_after(shape, step).reads(child(tree, shape, step), value_after(value, step), :missing)

  if step is :item(key)
      and shape.key is some(key_field)
      and tree is :list(items)
      and value is :keyed(list) {
    if items.find_where(item => key_of(item, key_field) == key) is some(at) {
      prove items[at] is :object(_)
        and shape.reads_fields(items[at], value_after(value, step), :missing)
    }
  }
}

pub proof fn read_the_same(shape: Shape, a: Tree, first: Value, b: Tree, second: Value) {
  require shape.reads(a, first, :missing) and shape.reads(b, second, :missing)
  decreases a.weight()

  claim first.means(second) == is_alike(a, b)

  if shape.key is none and a is :object(_) and b is :object(_) {
    prove every name: Text {
      value_after(first, :member(name)).means(value_after(second, :member(name)))
        == is_alike(member_of(a, name), member_of(b, name))
    } by {
      reads_child(shape, a, first, :member(name))
      reads_child(shape, b, second, :member(name))
      read_the_same(
        shape.field(name),
        member_of(a, name),
        value_after(first, :member(name)),
        member_of(b, name),
        value_after(second, :member(name)),
      )
    }
  } else if first is :keyed(p) and second is :keyed(q) and a is :list(x) and b is :list(y) {
    if x.size == y.size {
      prove every at in 0..x.size {
        p.items.entry_list()[at].value.means(q.items.entry_list()[at].value)
          == is_alike(x[at], y[at])
      } by {
        prove x[at] is :object(_) and y[at] is :object(_)
        read_the_same(
          shape.of_items(),
          x[at],
          p.items.entry_list()[at].value,
          y[at],
          q.items.entry_list()[at].value,
        )
      }
    }

    prove is_alike(a, b)
      == (p.order == q.order
        and x.size == y.size
        and every at in 0..x.size { is_alike(x[at], y[at]) })
  } else if first.is_read_from(a, :missing) and second.is_read_from(b, :missing) {
    same_if_alike(a, first, b, second)
  } else if shape.key is some(key_field) and a is :list(x) and b is :list(y) and is_alike(a, b) {
    have_same_keys(x, y, key_field)
  }
}

pub proof fn have_same_keys(a: [Tree], b: [Tree], key_field: Text) {
  require a.size == b.size and every at, item in a { is_alike(item, b[at]) }

  claim every at, item in a { key_of(item, key_field) == key_of(b[at], key_field) }
  claim can_pair(a, key_field) == can_pair(b, key_field)
}
