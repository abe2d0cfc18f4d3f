// Refuses an item that's sent under another spelling of a stored key. Reading the caller's type
// gives it that key, though it wasn't merged with the stored item, which would then lose every
// field that the update leaves out.
import json { Tree }
import ../../../permitted { Misshapen, refuse_changed_misfits }
import ../../core/path { Path, field_at, item_at }
import ../../core/shape { Shape }
import ../../core/value { Key, Nulls, Value }

// `items` has the path of each keyed list's items. `before` and `after` are the stored record and
// the one that `asked` was read as, as the rules see them.
pub fn refuse_respelled_items(
  items: [Path],
  shape: Shape,
  nulls: Nulls,
  before: Tree,
  asked: Tree,
  after: Tree,
) {
  claim if shape.read(before, nulls) succeeds
      and shape.read(asked) returns sent
      and shape.read(after, nulls) returns now {
    succeeds or has_changed_key(items, sent.value, now.value)
  }

  if items.is_empty() { return }

  (was, sent, now) = (shape.read(before, nulls), shape.read(asked), shape.read(after, nulls))
  for path in items {
    names = path.lists.last() else panic("an item is in a list")
    list = Path { lists: path.lists[..path.lists.size - 1], fields: names }
    for keys in path.places_in(now.value) {
      // A list that's cleared takes its default, whose items nobody sent.
      if list.value_in(sent.value, keys) is :unset { continue }

      item = path.item_in(was.value, keys) else continue
      is_merged = path.item_in(sent.value, keys) is not none
      if is_merged or item.is_same_as(path.value_in(now.value, keys)) { continue }

      // The cause may be another item, since nothing is merged in a list that can't be paired.
      refuse_changed_misfits(sent, :proposed, shape.read(before))
      fail Misshapen { record: :proposed, path: path.address(keys), problem: :respelled_key }
    }
  }
}

pub spec fn has_changed_key(items: [Path], asked: Value, converted: Value) -> Bool {
  any path in items {
    any keys: List<Key> { is_changed_key(path.lists, keys, asked, converted) }
  }
}

// Whether the list was asked for, and converting it gave an item a key that picked out none before.
spec fn is_changed_key(lists: [List<Text>], keys: [Key], asked: Value, converted: Value) -> Bool {
  lists.last() is some(names)
    and item_at(asked, lists[..lists.size - 1], keys) is some(parent)
    and field_at(parent, names) is not :unset
    and item_at(asked, lists, keys) is none
    and item_at(converted, lists, keys) is not none
}
