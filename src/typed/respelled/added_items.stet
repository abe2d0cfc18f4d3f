// Finds an item that edits add under another spelling of a stored key. They take it as new, and
// reading the caller's type then gives it the stored key after all, which a stand-in or a removal
// of that key would hide.
import json { Tree }
import ../../core/pairing { positions_by_key }
import ../../core/path { field_address, item_address }
import ../../core/shape { Shape }
import ../../core/trees { items_of, member }

// Returns the address of a list in which that happened. `after` is the JSON of what was read.
pub fn find_respelled_addition(
  stored: Tree,
  sent: Tree,
  after: Tree,
  shape: Shape,
  address: Str,
) -> Text? {
  claim if not shape.has_edits(sent) { result is none }

  if not shape.finds_edits(sent) { return none }

  // allow(may-not-terminate): it stops where there are no edits, so no deeper than a rule's path.
  if shape.key is none { return find_in_fields(stored, sent, after, shape, address) }

  were = positions_by_key(items_of(stored), shape)
  are = positions_by_key(items_of(after), shape)

  // If the list that was read can't be paired, checking it will report that.
  if were.is_empty() or are.is_empty() { return none }

  items = items_of(sent) + items_of(member(sent, "change")) + items_of(member(sent, "add"))
  asked = positions_by_key(items, shape)
  has_too_few =
    are.count((key, _) => not were.has(key)) < asked.count((key, _) => not were.has(key))
  for key, at in asked {
    match (were.get(key), are.get(key)) {
      (some(was), some(now)) => {
        (before, item) = (items_of(stored)[was], items_of(after)[now])
        found = find_in_fields(before, items[at], item, shape, item_address(address, key))
        if found is not none { return found }
      }
      // In a whole list, it only matters for an item that has edits in it.
      (none, none) if has_too_few => if sent is :object(_)
          or shape.finds_edits_in_fields(items[at]) {
        return address
      }
      else => {}
    }
  }

  none
}

fn find_in_fields(stored: Tree, sent: Tree, after: Tree, shape: Shape, address: Str) -> Text? {
  :object(fields) = sent else return none
  for at, name in fields.names {
    (was, now, path) = (member(stored, name), member(after, name), field_address(address, name))
    found = find_respelled_addition(was, fields.values[at], now, shape.field(name), path)
    if found is not none { return found }
  }

  none
}
