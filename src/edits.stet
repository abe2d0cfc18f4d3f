// Reads the edits that are sent for one keyed list, and says which of them are stale.
import json { Json, Tree }
import ./shape { ShapeProblem, Verb, key_from, read_key }
import ./value { Key }

// A key that the edits name. `entry` is what names it, in the list for `verb`.
pub data Mention { verb: Verb, key: Key, entry: read Tree }

pub type Edits {
  pub readonly mentions: List<Mention> = [],   // These are in the order in which they're written.
  pub readonly moves: List<(Key, Key?)> = [],  // Each has an item, and the one that it goes before.
  verbs: Map<Key, Verb> = Map(),               // What's done to each item, apart from moving it.
}

pub fn Edits.read(sent: json.Fields, key_field: Str) -> Edits fails ShapeProblem {
  from sent

  var edits = Edits {}
  for index, name in sent.names {
    verb = Verb.from_name(name) else fail :unknown_edit
    if sent.values[index] is :null { continue }
    :list(entries) = sent.values[index] else fail :edits_not_a_list(verb)
    for at, entry in entries {
      if verb is :move {
        edits.read_move(at, entry, key_field)
      } else {
        edits.read_entry(verb, at, entry, key_field)
      }
    }
  }

  edits
}

fn Edits.read_entry(edit self, verb: Verb, at: Size, entry: Tree, key_field: Str)
    fails ShapeProblem {
  from entry

  found = if verb is :remove { key_from(entry, key_field) } else { read_key(entry, key_field) }
  key = found else fail :edit_without_key(verb, at)
  if @verbs.put(key, verb) is not none { fail :key_edited_twice(verb, at) }
  @mentions.push(Mention { verb, key, entry })
}

fn Edits.read_move(edit self, at: Size, entry: Tree, key_field: Str) fails ShapeProblem {
  from entry

  :object(fields) = entry else fail :edit_without_key(:move, at)
  var item: Key? = none, before: Key? = none
  for index, name in fields.names {
    if name != "key" and name != "before" { fail :unknown_in_move(at) }
    if fields.values[index] is :null { continue }
    key = key_from(fields.values[index], key_field) else fail :edit_without_key(:move, at)
    @mentions.push(Mention { verb: :move, key, entry })
    if name == "key" { item = key } else { before = key }
  }

  @moves.push((item else fail :edit_without_key(:move, at), before))
}

pub fn Edits.removes(self, key: Key) -> Bool { @verbs.get(key) == :remove }

pub table Staleness | message: Str {
  not_there         | "isn't there"
  already_there     | "is already there"
}

// An item that an edit names, and that isn't as the edit expects.
pub data StaleItem { path: Text, reason: Staleness }

pub StaleItem is Json

pub StaleItem is Shown {
  fn text(self) -> Text { "{@path} {@reason.message}" }
}

pub fn Edits.staleness(self, mention: Mention, is_stored: Bool) -> Staleness? {
  match mention.verb {
    :remove | :change => if is_stored { none } else { :not_there }
    :add => if is_stored { :already_there } else { none }
    :move => match @verbs.get(mention.key) {
      some(:add) => none
      some(:remove) => :not_there
      else => if is_stored { none } else { :not_there }
    }
  }
}
