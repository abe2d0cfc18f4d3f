// Finds the stored item that an item of a list stands for, in a typed record's JSON.
import json { Tree }
import ./contents { ListKind }
import ./shape { Shape, index_by_key }
import ./value { Key, Value }

const unset: Tree = :null

pub fn member(tree: Tree, name: Str) -> read Tree {
  from tree

  tree.get(name) else unset
}

pub fn items_of(tree: Tree) -> [Tree] {
  if tree is :list(items) { items } else { [] }
}

// Returns each item's position by its key, which is empty unless the list is keyed and can be
// paired.
pub fn positions_by_key(items: [Tree], shape: Shape) -> Map<Key, Size> {
  key_field = shape.key else return Map()
  index_by_key(items, key_field) catch _ { Map() }
}

// Returns the stored item that has each item's key, or else null.
pub fn stored_items(stored: Tree, items: [Tree], shape: Shape) -> List<read Tree> {
  from stored

  var found = List<read Tree>()
  positions = positions_by_key(items_of(stored), shape)
  for key, _ in positions_by_key(items, shape) {
    found.push(if positions.get(key) is some(at) { items_of(stored)[at] } else { unset })
  }

  while found.size < items.size { found.push(unset) }
  found
}

// Returns what tells each item from the others, which is its key if it has one, and otherwise its
// value.
pub fn identities(items: [Tree], shape: Shape, kind: ListKind) -> List<Text> {
  positions = positions_by_key(items, shape)
  if not positions.is_empty() { return positions.keys() }
  items.map(item => spelling(if kind is :pairs and item is :list([key, _]) { key } else { item }))
}

// Two trees have the same spelling if the rules take them for the same value.
fn spelling(tree: Tree) -> Text { json.normalize(Value.of(tree).tree().json()) }
