// Edits take an item as new if no stored key is spelled as its key is. Reading the caller's type
// may then give it a stored key after all, which a stand-in or a removal of that key would hide.
import json { Tree }
import ../core/pairing { positions_by_key }
import ../core/path { field_address, item_address }
import ../core/shape { Shape }
import ../core/trees { items_of, member }

// Returns the address of a list in which that happened. `made` is the JSON of what was read.
pub fn respelled_in(stored: Tree, sent: Tree, made: Tree, shape: Shape, address: Str) -> Text? {
  claim if not shape.has_edits(sent) { result is none }

  if not shape.finds_edits(sent) { return none }

  // allow(may-not-terminate): it stops where there are no edits, so no deeper than a rule's path.
  if shape.key is none {
    return respelled_in_fields(stored, sent, made, shape, address)
  }

  were = positions_by_key(items_of(stored), shape)
  are = positions_by_key(items_of(made), shape)

  // If the list that was read can't be paired, checking it will report that.
  if were.is_empty() or are.is_empty() { return none }

  items = items_of(sent) + items_of(member(sent, "change")) + items_of(member(sent, "add"))
  asked = positions_by_key(items, shape)
  has_too_few =
    are.count((key, _) => not were.has(key)) < asked.count((key, _) => not were.has(key))
  for key, at in asked {
    match (were.get(key), are.get(key)) {
      (some(was), some(now)) => {
        (before, after) = (items_of(stored)[was], items_of(made)[now])
        found = respelled_in_fields(before, items[at], after, shape, item_address(address, key))
        if found is not none { return found }
      }
      // In a whole list, it only matters for an item that has edits in it.
      (none, none) if has_too_few => if sent is :object(_)
          or shape.finds_edits_in_fields(items[at]) {
        return address
      }
      else => {}
    }
  }

  none
}

fn respelled_in_fields(stored: Tree, sent: Tree, made: Tree, shape: Shape, address: Str) -> Text? {
  :object(fields) = sent else return none
  for at, name in fields.names {
    (before, after, path) = (member(stored, name), member(made, name), field_address(address, name))
    found = respelled_in(before, fields.values[at], after, shape.field(name), path)
    if found is not none { return found }
  }

  none
}
