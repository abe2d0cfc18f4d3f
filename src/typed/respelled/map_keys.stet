// Refuses a null that missed a Map's entry, because it was sent under another spelling of the key.
// Only the record's own reader can say which key a name is, so this has it read the name.
import format { Layout, Written }
import json { Json, Tree }
import ../../core/pairing { paired_or_new }
import ../../core/shape { Shape }
import ../../core/trees { member }
import ../contents { Contents }
import ../record_type { type_of }
import ../spans { Span }
import ../versions { Current }
import ./map_key_types { doubtful }
import ./map_probes { Probe }

// A Map, and the `names` that an update clears, or clears something under, and that it doesn't have
// as they're spelled. It has the `keys`, whose values are `written` as that. `first` and `smallest`
// are two of its entries, and `openings` lead to it, as a Probe's do.
pub data Miss {
  names: List<Text>,
  keys: List<Text>,
  written: Written,
  first: Span,
  smallest: Span,
  openings: List<Text>,
}

// `text` is the JSON of `asked`, which is the result of merging `update`.
pub fn misses<T: Json>(
  text: Str,
  asked: Tree,
  stored: Tree,
  update: Tree,
  shape: Shape,
) -> List<Miss> {
  if not type_of<T>.has_parsed_keys { return [] }

  var search = Search { text, layout: type_of<T>.layout }
  search.visit(Span.of(text), asked, stored, update, shape, type_of<T>.layout.root)
  search.found.sorted_by(miss => miss.first.label)
}

type Search { text: Str, layout: read Layout, openings: List<Text> = [], found: List<Miss> = [] }

fn Search.visit(
  edit self,
  span: Span,
  tree: Tree,
  stored: Tree,
  sent: Tree,
  shape: Shape,
  written: Written,
) {
  if written is :anything { return }

  match (tree, sent) {
    // A list has the items that were sent, in the same order.
    (:list(items), :list(parts)) => {
      contents = Contents.of(tree, written, @layout)
      @openings.push("[")
      for at, was in paired_or_new(stored, items, shape) {
        @visit(span.parts[at], items[at], was, parts[at], shape, contents.item(at))
      }

      _ = @openings.pop()
    }
    (:object(fields), :object(sent_fields)) => {
      contents = Contents.of(tree, written, @layout)
      positions = span.positions(@text)
      tags = contents.tags.map(tag => "{json.quote(tag)}:{member(tree, tag).json()},")
      opening = "\{{tags.join("")}"
      var absent = List<Text>()
      for at, name in sent_fields.names {
        if positions.get(name) is some(position) {
          (part, was) = (member(tree, name), member(stored, name))
          @openings.push("{opening}{json.quote(name)}:")
          @visit(
            span.parts[position],
            part,
            was,
            sent_fields.values[at],
            shape.field(name),
            contents.member(name),
          )

          _ = @openings.pop()
        } else if contents.is_parsed_key(name) and stored.get(name) is none {
          absent.push(name)
        }
      }

      if absent.is_empty() { return }
      keys = fields.names.filter(name => contents.is_parsed_key(name))
      names = doubtful(absent, keys, contents.key, @layout)
      entries = keys.map(key => span.parts[positions[key]].without_parts())
      smallest = entries.min_by(entry => entry.end - entry.start) else return
      if names.is_empty() { return }

      @found.push(Miss {
        names,
        keys,
        written: contents.member(keys[0]),
        first: entries[0],
        smallest,
        openings: @openings + [opening],
      })
    }
    else => {}
  }
}

// Fails as setting it would, if a name isn't a key, or is one that its Map has. `text` reads as a
// T.
pub fn refuse_respelled_map_keys<T: Json + Owned>(text: Str, misses: [Miss]) {
  claim if misses.is_empty() { succeeds }

  for miss in misses {
    value = text[miss.smallest.start..miss.smallest.end]
    probe = Probe.smallest<T>(miss.openings, miss.keys[0], value, miss.written)
    refuse_among<T>(text, miss.first, probe, miss.keys, miss.names)
  }
}

// One probe usually clears all the names. Otherwise this halves them, down to one that's suspect.
fn refuse_among<T: Json + Owned>(
  text: Str,
  entry: Span,
  probe: Probe,
  keys: [Text],
  names: [Text],
) {
  require not keys.is_empty() and not names.is_empty()
  decreases keys.size + names.size

  // Many copies of a large value would fill the memory.
  is_small = names.size <= keys.size or names.size <= text.size / probe.value.size
  outcome = if is_small { probe.read<T>(keys + names) } else { :refused }
  if outcome is :read { return }

  // allow(deep-input): each call halves the keys or the names.
  // A Map with a size limit may refuse so many entries.
  if outcome is :refused and keys.size > names.size {
    for half in [keys[..keys.size / 2], keys[keys.size / 2..]] {
      refuse_among<T>(text, entry, probe, half, names)
    }
  } else if names is [name] {
    refuse_name<T>(text, entry, name)
  } else {
    for half in [names[..names.size / 2], names[names.size / 2..]] {
      refuse_among<T>(text, entry, probe, keys, half)
    }
  }
}

// Reads the whole record, with a copy of the Map's `entry` under this name.
fn refuse_name<T: Json + Owned>(text: Str, entry: Span, name: Str) {
  start = "{text[..entry.label]}{json.quote(name)}:"
  added = "{start}{text[entry.start..entry.end]},{text[entry.label..]}"
  error = json.find_read_error<Current<T>>(added) else return

  // A type may refuse another entry whatever its name, as a Map that's full does. So this renames
  // one, and sees whether it's the name that's refused, or whether that makes no difference.
  renamed = json.decode<Current<T>>(start + text[entry.start..]) catch refusal {
    if refusal.cause is :duplicate_name or refusal.offset == start.size { fail error }
    return
  }

  if json.encode_deep(renamed) == json.encode_deep(json.decode<Current<T>>(text)) { fail error }
}
