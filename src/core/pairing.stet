// Finds the stored item that each item of a keyed list stands for.
import json { Tree }
import ./shape { Shape, ShapeProblem, can_pair, index_by_key, key_of }
import ./trees { absent, items_of }
import ./value { Key }

// Returns each item's position by its key. An unset list has no items.
pub fn index_of(list: Tree, key_field: Str) -> Map<Key, Size> fails ShapeProblem {
  if list is not :list(_) | :null { fail :not_a_list }
  index_by_key(items_of(list), key_field)
}

// Returns the item that has this key, or else null. `index` is the list's `index_of`.
pub fn item_by_key(list: Tree, index: Map<Key, Size>, key: Key) -> read Tree {
  from list

  if index.get(key) is some(at) { items_of(list)[at] } else { absent }
}

// Returns the stored item that has each item's key, or null for one that's new. Returns none if the
// list isn't keyed, or if either side can't be paired.
pub fn paired_items(stored: Tree, items: [Tree], shape: Shape) -> List<read Tree>? {
  from stored
  claim (result is not none) == is_paired(stored, items, shape)
  claim if result is some(found) and shape.key is some(key_field) {
    found.size == items.size and every at, item in items {
      identical(found[at], item_with(stored, key_field, key_of(item, key_field)))
    }
  }

  key_field = try shape.key
  index = index_of(stored, key_field) catch _ { return none }
  positions = index_by_key(items, key_field) catch _ { return none }
  var found = List<read Tree>()
  for key, at in positions {
    prove at == found.size and key_of(items[at], key_field) == key
    prove identical(item_by_key(stored, index, key), item_with(stored, key_field, key))
    found.push(item_by_key(stored, index, key))
  }

  found
}

// The same, but every item is new in a list that can't be paired.
pub fn paired_or_new(stored: Tree, items: [Tree], shape: Shape) -> List<read Tree> {
  from stored

  paired_items(stored, items, shape) else List<read Tree>.filled(items.size, absent)
}

// Returns each item's position by its key, which is empty unless the list is keyed and can be
// paired.
pub fn positions_by_key(items: [Tree], shape: Shape) -> Map<Key, Size> {
  key_field = shape.key else return Map()
  index_by_key(items, key_field) catch _ { Map() }
}

// What pairing gives, for claims.

pub spec fn is_paired(stored: Tree, sent: [Tree], shape: Shape) -> Bool {
  shape.key is some(key_field)
    and can_pair(sent, key_field)
    and (stored is :null or (stored is :list(items) and can_pair(items, key_field)))
}

// The item of a list that has this key, or else null.
pub spec fn item_with(list: Tree, key_field: Str, key: Text?) -> Tree {
  :list(items) = list else return :null
  items.first_where(item => key_of(item, key_field) == key) else :null
}
