// Reads the edits that are sent for one keyed list, and says which of them are stale.
import json { Json, Tree }
import ./shape { ShapeProblem, Verb, key_from, read_key }
import ./value { Key }

// A key that the edits name. `entry` is what names it, in the list for `verb`.
pub data Mention { verb: Verb, key: Key, entry: read Tree }

pub type Edits {
  pub readonly mentions: List<Mention> = [],  // These are in the order in which they're written.
  verbs: Map<Key, Verb> = Map(),
}

pub fn Edits.read(sent: json.Fields, key_field: Str) -> Edits fails ShapeProblem {
  from sent

  var edits = Edits {}
  for index, name in sent.names {
    verb = Verb.from_name(name) else fail :unknown_edit
    if sent.values[index] is :null { continue }
    :list(entries) = sent.values[index] else fail :edits_not_a_list(verb)
    for at, entry in entries { edits.add(verb, at, entry, key_field) }
  }

  edits
}

fn Edits.add(edit self, verb: Verb, at: Size, entry: Tree, key_field: Str) fails ShapeProblem {
  from entry

  found = if verb is :remove { key_from(entry, key_field) } else { read_key(entry, key_field) }
  key = found else fail :edit_without_key(verb, at)
  if @verbs.put(key, verb) is not none { fail :key_edited_twice(verb, at) }
  @mentions.push(Mention { verb, key, entry })
}

pub fn Edits.removes(self, key: Key) -> Bool { @verbs.get(key) == :remove }

pub table Staleness | message: Str {
  not_there         | "isn't there"
  already_there     | "is already there"
}

// An item that an edit names, and that isn't as the edit expects.
pub data StaleItem { path: Text, reason: Staleness }

pub StaleItem is Json

pub StaleItem is Shown {
  fn text(self) -> Text { "{@path} {@reason.message}" }
}

pub fn Edits.staleness(self, mention: Mention, is_stored: Bool) -> Staleness? {
  match mention.verb {
    :remove | :change => if is_stored { none } else { :not_there }
    :add => if is_stored { :already_there } else { none }
  }
}
