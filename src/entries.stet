// Refuses a null that missed a Map's entry, because it was sent under another spelling of the key.
// Only the record's own reader can say which key a name is, so this has it read the name.
import format { Layout, Written }
import json { Json, Tree }
import ./contents { Contents }
import ./pairing { member, stored_items }
import ./record_type { type_of }
import ./shape { Shape }
import ./spans { Span }
import ./versions { Current }

// A name that an update clears, or clears something under, and that its Map doesn't have as it's
// spelled. `entry` is one that the Map does have.
pub data Miss { name: Text, entry: Span }

// `text` is the JSON of `asked`, which is the result of merging `update`.
pub fn misses<T: Json>(
  text: Str,
  asked: Tree,
  stored: Tree,
  update: Tree,
  shape: Shape,
) -> List<Miss> {
  if not type_of<T>.has_parsed_keys { return [] }

  var search = Search { text, layout: type_of<T>.layout }
  search.visit(Span.of(text), asked, stored, update, shape, type_of<T>.layout.root)
  search.found.sorted_by(miss => miss.entry.label)
}

type Search { text: Str, layout: read Layout, found: List<Miss> = [] }

fn Search.visit(
  edit self,
  span: Span,
  tree: Tree,
  stored: Tree,
  sent: Tree,
  shape: Shape,
  written: Written,
) {
  if written is :anything { return }

  match (tree, sent) {
    // A list has the items that were sent, in the same order.
    (:list(items), :list(parts)) => {
      contents = Contents.of(tree, written, @layout)
      for at, was in stored_items(stored, items, shape) {
        @visit(span.parts[at], items[at], was, parts[at], shape, contents.item(at))
      }
    }
    (:object(fields), :object(sent_fields)) => {
      contents = Contents.of(tree, written, @layout)
      positions = span.positions(@text)
      entry = fields.names.first_where(name => contents.is_parsed_key(name))
      for at, name in sent_fields.names {
        if positions.get(name) is some(position) {
          (part, was) = (member(tree, name), member(stored, name))
          @visit(
            span.parts[position],
            part,
            was,
            sent_fields.values[at],
            shape.field(name),
            contents.member(name),
          )
        } else if entry is some(other)
            and contents.is_parsed_key(name)
            and stored.get(name) is none {
          Span { label, start, end, .. } = span.parts[positions[other]]
          @found.push(Miss { name, entry: Span { label, start, end } })
        }
      }
    }
    else => {}
  }
}

// Fails as setting it would, if a name isn't a key, or is one that its Map has. `text` reads as a
// T.
pub fn refuse_misspelled<T: Json + Owned>(text: Str, misses: [Miss]) {
  decreases misses.size
  claim if misses.is_empty() { succeeds }

  if misses.is_empty() { return }
  if misses is [miss] {
    error = json.find_read_error<Current<T>>(with_entries(text, misses)) else return
    if is_misspelled<T>(text, miss) { fail error }
    return
  }

  // One read usually settles them all. But many copies of a large entry would fill the memory.
  is_small = misses.sum(miss => miss.entry.end - miss.entry.start) <= text.size
  if is_small and json.find_read_error<Current<T>>(with_entries(text, misses)) is none { return }
  refuse_misspelled<T>(text, misses[..misses.size / 2])
  refuse_misspelled<T>(text, misses[misses.size / 2..])
}

// Adds an entry for each name, with the value of the one that its Map has.
fn with_entries(text: Str, misses: [Miss]) -> Text {
  var out = "", done: Size = 0
  for miss in misses {
    out.add(text[done..miss.entry.label])
    out.add("{json.quote(miss.name)}:{text[miss.entry.start..miss.entry.end]},")
    done = miss.entry.label
  }

  out + text[done..]
}

// A type may refuse another entry whatever its name, as a Map that's full does. So this renames
// one, and sees whether it's the name that's refused, or whether that makes no difference.
fn is_misspelled<T: Json + Owned>(text: Str, miss: Miss) -> Bool {
  start = "{text[..miss.entry.label]}{json.quote(miss.name)}:"
  renamed = json.decode<Current<T>>(start + text[miss.entry.start..]) catch error {
    return error.cause is :duplicate_name or error.offset == start.size
  }

  json.encode_deep(renamed) == json.encode_deep(json.decode<Current<T>>(text))
}
