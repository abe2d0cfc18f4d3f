// A RawJson or a json.Unknown holds its text, which a Tree doesn't keep. So whatever an update
// doesn't change is written with the text that it has in the stored record.
import format { Layout, Written }
import json { Json, Tree }
import ../core/shape { Shape }
import ../core/trees { member }
import ../core/value { max_levels }
import ./contents { Contents, is_raw }
import ./defaults { with_defaults }
import ./identities { stored_positions }
import ./record_type { type_of }
import ./spans { Span }
import ./versions { encoded }

// A record's JSON, with all its defaults and no versions.
pub fn tree_of<T: Json>(record: T) -> Tree {
  with_defaults(parsed(encoded(record)), type_of<T>.layout.root, type_of<T>)
}

// A raw value may repeat a name.
pub fn parsed(text: Str) -> Tree {
  json.parse_with(text, json.Options { max_depth: max_levels, allow_duplicates: true }).tree()
}

// Returns the text of `tree`, in the stored record's spelling. `was` is that record's `tree_of`.
pub fn text_of<T: Json>(tree: Tree, stored: T, was: Tree, shape: Shape) -> Text {
  if not type_of<T>.keeps_text { return tree.json() }

  layout = type_of<T>.layout
  var text = encoded(stored)

  // What's copied has to have its defaults, since a variant's new case may have others.
  if type_of<T>.omits_defaults {
    text = in_stored_spelling(was, text, parsed(text), shape, layout)
  }

  in_stored_spelling(tree, text, was, shape, layout)
}

// `source` is the text of `stored`.
fn in_stored_spelling(tree: Tree, source: Str, stored: Tree, shape: Shape, layout: Layout) -> Text {
  var writer = Writer { source, layout }
  writer.add(tree, stored, Span.of(source), shape, layout.root)
  writer.out
}

type Writer { source: Str, layout: read Layout, out: Text = "" }

fn Writer.add(edit self, tree: Tree, stored: Tree, span: Span, shape: Shape, written: Written) {
  is_unchanged = tree == stored
    or (is_raw(written, @layout) and json.normalize(tree.json()) == json.normalize(stored.json()))

  if is_unchanged { return @out.add(@source[span.start..span.end]) }

  match (tree, stored) {
    (:list(items), :list(were)) => {
      contents = Contents.of(tree, written, @layout)
      @out.add("[")
      for at, position in stored_positions(were, items, shape, contents.list_kind) {
        if at > 0 { @out.add(",") }
        if position is some(was) {
          @add(items[at], were[was], span.parts[was], shape, contents.item(at))
        } else {
          items[at].write_json(edit @out)
        }
      }

      @out.add("]")
    }
    (:object(fields), :object(_)) => {
      contents = Contents.of(tree, written, @layout)
      positions = span.positions(@source)
      var names = fields.names.map(name => name[..])

      // The order of an Unknown's members is part of its text.
      if contents.keeps_unknown() {
        names.sort_by(name => positions.get(name) else span.parts.size)
      }

      @out.add("\{")
      for at, name in names {
        if at > 0 { @out.add(",") }
        if positions.get(name) is some(was) {
          part = span.parts[was]
          @out.add(@source[part.label..part.start])
          @add(
            member(tree, name),
            member(stored, name),
            part,
            shape.field(name),
            contents.member(name),
          )
        } else {
          @out.add("{json.quote(name)}:{member(tree, name).json()}")
        }
      }

      @out.add("}")
    }
    else => tree.write_json(edit @out)
  }
}
