// Finds the stored item that an item of a list stands for, in a typed record's JSON.
import json { Tree }
import ../typed/contents { ListKind }
import ./shape { Shape, index_by_key }
import ./trees { absent, items_of }
import ./value { Key, Nulls, Value }

// Returns each item's position by its key, which is empty unless the list is keyed and can be
// paired.
pub fn positions_by_key(items: [Tree], shape: Shape) -> Map<Key, Size> {
  key_field = shape.key else return Map()
  index_by_key(items, key_field) catch _ { Map() }
}

// Returns the stored item that has each item's key, or else null.
pub fn stored_items(stored: Tree, items: [Tree], shape: Shape) -> List<read Tree> {
  from stored

  var found = List<read Tree>()
  positions = positions_by_key(items_of(stored), shape)
  for key, _ in positions_by_key(items, shape) {
    found.push(if positions.get(key) is some(at) { items_of(stored)[at] } else { absent })
  }

  while found.size < items.size { found.push(absent) }
  found
}

// The same, but returns none unless both lists are keyed and can be paired, as merging requires.
pub fn paired_items(stored: Tree, items: [Tree], shape: Shape) -> List<read Tree>? {
  from stored

  key_field = try shape.key
  if stored is not :list(_) | :null { return none }
  positions = index_by_key(items_of(stored), key_field) catch _ { return none }
  keys = index_by_key(items, key_field) catch _ { return none }
  var found = List<read Tree>()
  for key, _ in keys {
    found.push(if positions.get(key) is some(at) { items_of(stored)[at] } else { absent })
  }

  found
}

// Returns the position of the stored item that has each item's identity, or else of the one that it
// takes the place of. No position is returned twice.
pub fn stored_positions(
  stored: [Tree],
  items: [Tree],
  shape: Shape,
  kind: ListKind,
) -> List<Size?> {
  var found = List<Size?>.filled(items.size, none)
  if shape.key is not none or kind is not :positions {
    (were, ids) = (identities(stored, shape, kind, :held), identities(items, shape, kind, :held))
    var moved = Map<Text, List<Size>>()
    for at, id in reverse were {
      if ids.get(at) == id { found[at] = at } else { moved.get_or_insert(id, []).push(at) }
    }

    for at, id in ids {
      if found[at] is none and edit moved.get(id) is some(positions) { found[at] = positions.pop() }
    }
  }

  taken = Set.of(found)
  for at in 0..min(stored.size, items.size) {
    if found[at] is none and not taken.has(at) { found[at] = at }
  }

  found
}

// Returns what tells each item from the others, which is its key if it has one, and otherwise its
// value.
pub fn identities(items: [Tree], shape: Shape, kind: ListKind, nulls: Nulls) -> List<Text> {
  positions = positions_by_key(items, shape)
  if not positions.is_empty() { return positions.keys() }
  items.map(
    item => spelling(if kind is :pairs and item is :list([key, _]) { key } else { item }, nulls)
  )
}

// Two trees have the same spelling if the rules take them for the same value.
fn spelling(tree: Tree, nulls: Nulls) -> Text {
  json.normalize(Value.of(tree, nulls).tree().json())
}
