// When an update doesn't fit the type, there's no record to show what became of the values that it
// removes. This works that out from the type, as far as that can be done.
import format { Layout, Written }
import json { Tree }
import ../core/pairing { paired_or_new, positions_by_key }
import ../core/shape { Shape }
import ../core/trees { items_of, member }
import ./contents { Contents }
import ./defaults { known_default }
import ./record_type { is_exact }
import ./walk { is_leaf, rewritten_beside }

// What's assumed of a removed value that reading the type might bring back, as a default that isn't
// known, by a conversion, or under another spelling of its key.
pub type Guess = gone | kept

// Returns what `asked` would be read as, in which each missing field has any default that's known.
pub fn guessed(guess: Guess, asked: Tree, stored: Tree, shape: Shape, layout: Layout) -> Tree {
  Guesser { guess, layout }.value(asked, stored, shape, layout.root)
}

type Guesser { guess: Guess, layout: read Layout }

fn Guesser.value(self, tree: Tree, stored: Tree, shape: Shape, written: Written) -> Tree {
  if @guess is :kept and has_conversion(written, @layout) { return stored }
  if is_leaf(tree, written) { return tree }

  contents = Contents.of(tree, written, @layout)
  var value = rewritten_beside(tree, stored, shape, contents, (element, was, its_shape) => {
    @value(element.tree, was, its_shape, element.written())
  })

  if tree is :list(items) {
    if @guess is :kept { @restore_items(edit value, items, stored, shape, contents) }
    return value
  }

  for field in contents.fields {
    if tree.get(field.name) is none and known_default(field, @layout) is some(default) {
      _ = value.put(field.name, default)
    }
  }

  if @guess is :kept { restore_members(edit value, stored, contents) }
  value
}

// Puts back the stored items that aren't among those `sent`, if a new key may respell one of
// theirs.
fn Guesser.restore_items(
  self,
  edit list: Tree,
  sent: [Tree],
  stored: Tree,
  shape: Shape,
  contents: Contents,
) {
  key_field = shape.key else return
  may_be_respelled = any at, was in paired_or_new(stored, sent, shape) {
    was is :null
      and not has_one_spelling(Contents.of(sent[at], contents.item(at), @layout).member(key_field))
  }

  if not may_be_respelled { return }
  positions = positions_by_key(sent, shape)
  for key, at in positions_by_key(items_of(stored), shape) {
    if not positions.has(key) { _ = list.push(items_of(stored)[at]) }
  }
}

fn has_one_spelling(key: Written) -> Bool { key is :text | :int | :within(_, _) }

fn restore_members(edit object: Tree, stored: Tree, contents: Contents) {
  :object(were) = stored else return
  may_be_respelled = object is :object(fields)
    and fields.names.any(name => contents.is_parsed_key(name) and stored.get(name) is none)

  for at, name in were.names {
    may_return =
      contents.may_have_default(name) or (may_be_respelled and contents.is_parsed_key(name))
    if may_return and object.get(name) is none { _ = object.put(name, were.values[at]) }
  }
}

// Whether the caller's own code reads the type.
fn has_conversion(written: Written, layout: Layout) -> Bool {
  match written {
    // allow(may-not-terminate): json refuses a type that's written as itself.
    :optional(inner) | :boxed(inner) | :frozen(inner) => has_conversion(inner, layout)
    :named(at) => match layout.types[at].laid {
      :wrapper(inner, _, _) => has_conversion(inner, layout)
      :stand_in(_, _) | :by_hand => not is_exact(layout.types[at].full_name)
      else => false
    }
    else => false
  }
}
