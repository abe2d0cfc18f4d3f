// What it means for none of an update's edits to be stale. Only claims use this.
import json { Tree }
import ../core/edits { entries_for, is_named_by, is_named_in }
import ../core/pairing { is_paired, item_with }
import ../core/shape { Shape, Verb, key_of }
import ../core/value { Key, member_of }

// This says nothing about the inside of a list that can't be paired.
pub spec fn is_fresh(stored: Tree, sent: Tree, shape: Shape) -> Bool {
  decreases (sent.weight(), 1)

  if not shape.has_edits(sent) { return true }
  key_field = shape.key else return has_fresh_fields(stored, sent, shape)
  if sent is :list(items) {
    return not is_paired(stored, items, shape) or every item in items {
      has_fresh_fields(item_with(stored, key_field, key_of(item, key_field)), item, shape)
    }
  }

  not is_paired(stored, [], shape) or every verb: Verb {
    every entry in entries_for(sent, verb) {
      every key: Key {
        if is_named_by(entry, verb, key_field, key) {
          is_as_expected(stored, sent, verb, key_field, key)
            and (verb is :remove | :move
              or has_fresh_fields(item_with(stored, key_field, key), entry, shape))
        }
      }
    }
  }
}

pub spec fn has_fresh_fields(stored: Tree, sent: Tree, shape: Shape) -> Bool {
  decreases (sent.weight(), 0)

  every name: Text {
    if sent.member_named(name) is some(value) {
      is_fresh(member_of(stored, name), value, shape.field(name))
    }
  }
}

pub spec fn is_as_expected(
  stored: Tree,
  edits: Tree,
  verb: Verb,
  key_field: Str,
  key: Key,
) -> Bool {
  is_stored = stored is :list(items) and any item in items { key_of(item, key_field) == key }
  match verb {
    :remove | :change => is_stored
    :add => not is_stored
    :move => is_named_in(edits, :add, key_field, key)
      or (is_stored and not is_named_in(edits, :remove, key_field, key))
  }
}
