// Asks whether names respell a Map's keys, by having the record's reader read them without the rest
// of the record. A reader goes through its text in order, so it gets to that Map before it misses
// anything else.
import format { Layout, Written }
import json { Json, Tree }
import ../contents { Contents }
import ../record_type { type_of }
import ../source { parsed }
import ../versions { Current }
import ../walk { Element, rewritten, rewritten_items }

// The Map's entries go between `start` and `end`, and each has this `value`.
pub type Probe { start: Text, end: Text, pub readonly value: Text }

// `openings` are the starts of the objects and lists that lead to the Map, and its own. It has an
// entry with this key and value, which is cut down as far as its type allows.
pub fn Probe.smallest<T: Json + Owned>(
  openings: [Text],
  key: Text,
  value: Str,
  written: Written,
) -> Probe {
  ends = openings.reversed().map(opening => if opening == "[" { "]" } else { "}" })
  var probe = Probe { start: openings.join(""), end: ends.join(""), value: "" }, most: Size = 0
  tree = parsed(value)
  while most < value.size {
    decreases value.size - most

    probe.value = cut_down(tree, most, written, type_of<T>.layout).json()
    if probe.read<T>([key]) is :read { return probe }
    most = most * 2 + 1
  }

  Probe { ..probe, value }
}

// `repeated` says that two names are the same key.
pub type Outcome = read | repeated | refused

pub fn Probe.read<T: Json + Owned>(self, names: [Text]) -> Outcome {
  require not names.is_empty()

  // Repeating an entry stops the reader, and shows that it got that far.
  entries = names.map(name => "{json.quote(name)}:{@value}")
  text = @start + entries.join(",")
  error = json.find_read_error<Current<T>>("{text},{entries[0]}{@end}") else return :refused
  if error.offset is some(at) and at >= text.size { return :read }
  if error.cause is :duplicate_name { :repeated } else { :refused }
}

// Any text is left this long, so that a UUID or a time stays whole. It suits base64 too.
const kept_bytes = 64

// Keeps the first few items of each collection, and the start of each text. If that's none, it also
// leaves out each field that may be missing.
fn cut_down(tree: Tree, most: Size, written: Written, layout: Layout) -> Tree {
  match tree {
    :text(text) => :text(text.first_bytes(kept_bytes * (most + 1)))
    :number(number) if number.source.size > kept_bytes * (most + 1) => json.from_int(0)
    :list(items) => {
      contents = Contents.of(tree, written, layout)
      first = items.first_items(max(most, contents.positions.size))
      rewritten_items(first, contents, item => cut_down(item.tree, most, item.written(), layout))
    }
    :object(_) => rewritten(tree, Contents.of(tree, written, layout), member => {
      if member.name is some(name) and not is_kept(name, member.at, member.parent, most) {
        return none
      }

      cut_down(member.tree, most, member.written(), layout)
    })
    :null | :bool(_) | :number(_) => tree
  }
}

fn is_kept(name: Str, at: Size, contents: Contents, most: Size) -> Bool {
  if contents.field(name) is some(field) { return most > 0 or field.presence is :required }
  at < most or contents.is_case(name) or contents.tags.has(name)
}
