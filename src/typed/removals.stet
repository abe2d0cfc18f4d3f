// When an update doesn't fit the type, there's no record to show what became of the values that it
// removes. This works that out from the type, as far as that can be done.
import format { Layout, Written }
import json { Tree }
import ../core/pairing { positions_by_key, paired_or_new }
import ../core/shape { Shape }
import ../core/trees { items_of, member }
import ./contents { Contents }
import ./defaults { known_default }
import ./record_type { is_exact }

// What's assumed of a removed value that reading the type might bring back, as a default that isn't
// known, by a conversion, or under another spelling of its key.
pub type Guess = gone | kept

// Returns what `asked` would be read as, in which each missing field has any default that's known.
pub fn guessed(guess: Guess, asked: Tree, stored: Tree, shape: Shape, layout: Layout) -> Tree {
  Guesser { guess, layout }.value(asked, stored, shape, layout.root)
}

type Guesser { guess: Guess, layout: read Layout }

fn Guesser.value(self, tree: Tree, stored: Tree, shape: Shape, written: Written) -> Tree {
  if written is :anything { return tree }
  if @guess is :kept and has_conversion(written, @layout) { return stored }

  match tree {
    :list(items) => @list(items, stored, shape, Contents.of(tree, written, @layout))
    :object(fields) => {
      contents = Contents.of(tree, written, @layout)
      var members = List<(Str, Tree)>()
      for at, name in fields.names {
        (part, was) = (fields.values[at], member(stored, name))
        members.push((name, @value(part, was, shape.field(name), contents.member(name))))
      }

      var object = json.from_members(members)
      for field in contents.fields {
        if tree.get(field.name) is none and known_default(field, @layout) is some(default) {
          _ = object.put(field.name, default)
        }
      }

      if @guess is :kept { restore_members(edit object, stored, contents) }
      object
    }
    :null | :bool(_) | :number(_) | :text(_) => tree
  }
}

fn Guesser.list(self, items: [Tree], stored: Tree, shape: Shape, contents: Contents) -> Tree {
  were = paired_or_new(stored, items, shape)
  var list = List.filled_by(items.size, at => @value(items[at], were[at], shape, contents.item(at)))
  key_field = shape.key else return :list(list)
  may_be_respelled = any at in 0..items.size {
    were[at] is :null
      and Contents.of(items[at], contents.item(at), @layout).member(key_field) is not :text
        | :int
        | :within(_, _)
  }

  sent = positions_by_key(items, shape)
  if @guess is :kept and may_be_respelled {
    for key, at in positions_by_key(items_of(stored), shape) {
      if not sent.has(key) { list.push(items_of(stored)[at]) }
    }
  }

  :list(list)
}

fn restore_members(edit object: Tree, stored: Tree, contents: Contents) {
  :object(were) = stored else return
  may_be_respelled = object is :object(fields)
    and fields.names.any(name => contents.is_parsed_key(name) and stored.get(name) is none)

  for at, name in were.names {
    may_return =
      contents.may_have_default(name) or (may_be_respelled and contents.is_parsed_key(name))
    if may_return and object.get(name) is none { _ = object.put(name, were.values[at]) }
  }
}

// Whether the caller's own code reads the type.
fn has_conversion(written: Written, layout: Layout) -> Bool {
  match written {
    // allow(may-not-terminate): json refuses a type that's written as itself.
    :optional(inner) | :boxed(inner) | :frozen(inner) => has_conversion(inner, layout)
    :named(at) => match layout.types[at].laid {
      :wrapper(inner, _, _) => has_conversion(inner, layout)
      :stand_in(_, _) | :by_hand => not is_exact(layout.types[at].full_name)
      else => false
    }
    else => false
  }
}
