// Writes a typed record, or a condition's value, as the rules see it. Two values then have the same
// JSON just if they're equal.
import format { Layout, Written, version_member }
import json { Tree }
import ../core/shape { Shape }
import ../core/trees { absent, has_null_member }
import ./contents { Contents }
import ./defaults { with_defaults }
import ./record_type { RecordType }
import ./unordered { ordered }
import ./walk { is_leaf, rewritten }

// `record` has its defaults, as `tree_of` gives it. `stored` is how the rules see the stored
// record, or null if this is that record.
pub fn as_seen(take record: Tree, stored: Tree, shape: Shape, type: RecordType) -> Tree {
  claim if type.nulls is :missing and not type.has_unordered {
    succeeds and identical(result, old record)
  }

  // A null or a version is all that it can hide from the rules.
  claim if succeeds and not type.has_unordered { keeps_values(result, old record) }

  adjusted(record, :record, stored, shape, type.layout.root, type)
}

// The same, for a value that a condition compares with a field that's `written` in this way.
pub fn constant_as_seen(value: Tree, shape: Shape, written: Written, type: RecordType) -> Tree {
  adjusted(value, :condition, absent, shape, written, type)
}

// A record's defaults and versions were dealt with before the update was merged with it. A
// condition's value is just as its author wrote it.
type Origin = record | condition

// Every adjustment belongs here, so that a record and a condition's value get the same ones. Each
// is skipped where it has nothing to do.
fn adjusted(
  take value: Tree,
  origin: Origin,
  stored: Tree,
  shape: Shape,
  written: Written,
  type: RecordType,
) -> Tree {
  if origin is :condition { value = with_defaults(value, written, type) }
  if origin is :condition or (type.nulls is :held and has_null_member(value)) {
    value = stripped(value, written, type.layout)
  }

  if type.has_unordered { value = ordered(value, stored, shape, written, type) }
  value
}

// Leaves out versions, and each null that's the same as a missing member.
fn stripped(tree: Tree, written: Written, layout: Layout) -> Tree {
  claim keeps_values(result, tree)

  if is_leaf(tree, written) { return tree }

  contents = Contents.of(tree, written, layout)
  seen = rewritten(tree, contents, element => {
    if element.name is some(name) {
      if name == version_member and contents.version is not none { return none }
      if element.tree is :null and not contents.holds_null(name, layout) { return none }
    }

    stripped(element.tree, element.written(), layout)
  })

  prove if tree is :object(_) {
    every name: Text {
      if seen.member_named(name) is some(kept) {
        tree.member_named(name) is some(value) and keeps_values(kept, value)
      }
    }
  }

  prove if tree is :object(_) {
    every name: Text {
      if seen.member_named(name) is none {
        tree.member_named(name) is none | some(:null) or name == version_member
      }
    }
  }

  seen
}

// Whether `seen` is `tree`, less some of its null members and versions.
pub spec fn keeps_values(seen: Tree, tree: Tree) -> Bool {
  decreases tree.weight()

  identical(seen, tree) or match tree {
    :list(items) => seen is :list(kept)
      and kept.size == items.size
      and every at, item in items { keeps_values(kept[at], item) }
    :object(_) => seen is :object(_) and every name: Text {
      match (seen.member_named(name), tree.member_named(name)) {
        (some(kept), some(value)) => keeps_values(kept, value)
        (none, some(value)) => value is :null or name == version_member
        (kept, none) => kept is none
      }
    }
    :null | :bool(_) | :number(_) | :text(_) => false
  }
}
