// Shows that if a value is unchanged apart from what's editable, so is each part of it. Only proofs
// use this.
import json { Tree }
import ../core/editable { Editable, is_unchanged }
import ../core/protection { Protection }
import ../core/shape { Shape }
import ../core/value { Key, Value, is_alike }
import ./places {
  follows_both, follows_path, read_the_same, reads_in_place, steps_to, value_after, value_at,
}
import ./steps { Step, can_follow, part_at, shape_at }

// What's editable at the end of the steps, which is all of it if they go into an editable field.
pub spec fn editable_below(editable: Editable, steps: [Step]) -> Editable {
  decreases steps.size

  step = steps.first() else return editable
  editable_below(editable_after(editable, step), steps[1..])
}

spec fn editable_after(editable: Editable, step: Step) -> Editable {
  if editable.is_whole { return editable }
  if step is :member(name) { editable.member(name) } else { editable.part(:item) }
}

pub proof fn stays_below(before: Value, after: Value, editable: Editable, steps: [Step]) {
  require is_unchanged(before, after, editable)
  decreases steps.size

  claim is_unchanged(
    value_at(before, steps),
    value_at(after, steps),
    editable_below(editable, steps),
  )

  if steps.first() is some(step) {
    stays_below(
      value_after(before, step),
      value_after(after, step),
      editable_after(editable, step),
      steps[1..],
    )
  }
}

pub proof fn json_stays_below(
  shape: Shape,
  stored: Tree,
  was: Value,
  proposed: Tree,
  now: Value,
  rule: Protection,
  keys: [Key],
  inside: [Step],
) {
  spec steps = steps_to(rule.path, keys) + inside
  spec before = rule.path.value_at(was, keys)
  spec after = rule.path.value_at(now, keys)

  require keys.size == rule.path.lists.size
  require shape.reads(stored, was, :missing) and can_follow(stored, shape, steps)
  require shape.reads(proposed, now, :missing) and can_follow(proposed, shape, steps)
  require is_unchanged(before, after, rule.editable)
  require editable_below(rule.editable, inside).is_nothing()

  claim is_alike(part_at(stored, shape, steps), part_at(proposed, shape, steps))

  stays_below(before, after, rule.editable, inside)
  follows_path(was, rule.path, keys)
  follows_both(was, steps_to(rule.path, keys), inside)
  reads_in_place(shape, stored, was, steps)
  follows_path(now, rule.path, keys)
  follows_both(now, steps_to(rule.path, keys), inside)
  reads_in_place(shape, proposed, now, steps)  // For the reader, as the prover finds it.
  read_the_same(
    shape_at(shape, steps),
    part_at(stored, shape, steps),
    value_at(was, steps),
    part_at(proposed, shape, steps),
    value_at(now, steps),
  )
}
