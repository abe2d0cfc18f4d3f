// Looks inside JSON, where whatever isn't there is null or empty.
import json { Tree }
import ./value { max_levels }

// A null that can be returned as a borrow.
pub const absent: Tree = :null

pub fn member(tree: Tree, name: Str) -> read Tree {
  from tree

  tree.get(name) else absent
}

pub fn items_of(tree: Tree) -> [Tree] {
  if tree is :list(items) { items } else { [] }
}

pub fn names_of(tree: Tree) -> [Text] {
  if tree is :object(fields) { fields.names } else { [] }
}

// These two search an object at any depth. They'd be one function with a closure, but a claim can't
// call a recursive function that's given one, and those on `apply_to` reach both.

pub fn has_null_member(tree: Tree) -> Bool {
  max_depth max_levels

  match tree {
    :list(items) => items.any(has_null_member)
    :object(fields) => fields.values.any(value => value is :null or has_null_member(value))
    :null | :bool(_) | :number(_) | :text(_) => false
  }
}

pub fn has_member_named(tree: Tree, wanted: Str) -> Bool {
  max_depth max_levels

  match tree {
    :list(items) => items.any(item => has_member_named(item, wanted))
    :object(fields) => any at, name in fields.names {
      name == wanted or has_member_named(fields.values[at], wanted)
    }
    :null | :bool(_) | :number(_) | :text(_) => false
  }
}
