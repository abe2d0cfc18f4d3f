// Tells a typed list's items apart, even if it has no key, as a Set or a Map of pairs hasn't.
import json { Tree }
import ../core/pairing { positions_by_key }
import ../core/shape { Shape }
import ../core/value { Nulls, Value }
import ./contents { ListKind }

// Returns the position of the stored item that has each item's identity, or else of the one that it
// takes the place of. No position is returned twice.
pub fn stored_positions(
  stored: [Tree],
  items: [Tree],
  shape: Shape,
  kind: ListKind,
) -> List<Size?> {
  var found = List<Size?>.filled(items.size, none)
  if shape.key is not none or kind is not :positions {
    (were, ids) = (identities(stored, shape, kind, :held), identities(items, shape, kind, :held))
    var moved = Map<Text, List<Size>>()
    for at, id in reverse were {
      if ids.get(at) == id { found[at] = at } else { moved.get_or_insert(id, []).push(at) }
    }

    for at, id in ids {
      if found[at] is none and edit moved.get(id) is some(positions) { found[at] = positions.pop() }
    }
  }

  taken = Set.of(found)
  for at in 0..min(stored.size, items.size) {
    if found[at] is none and not taken.has(at) { found[at] = at }
  }

  found
}

// Returns what tells each item from the others, which is its key if it has one, and otherwise its
// value.
pub fn identities(items: [Tree], shape: Shape, kind: ListKind, nulls: Nulls) -> List<Text> {
  positions = positions_by_key(items, shape)
  if not positions.is_empty() { return positions.keys() }
  items.map(
    item => spelling(if kind is :pairs and item is :list([key, _]) { key } else { item }, nulls)
  )
}

// Two trees have the same spelling if the rules take them for the same value.
fn spelling(tree: Tree, nulls: Nulls) -> Text {
  json.normalize(Value.of(tree, nulls).tree().json())
}
