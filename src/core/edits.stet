// Reads the edits that are sent for one keyed list, and says which of them are stale.
import json { Json, Tree }
import ./shape { ShapeProblem, Verb, as_key, key_from, key_of, read_key }
import ./value { Key, member_of }

// A key that the edits name. `entry` is what names it, in the list for `verb`.
pub data Mention { verb: Verb, key: Key, entry: read Tree }

pub type Edits {
  pub readonly mentions: List<Mention> = [],   // These are in the order in which they're written.
  pub readonly moves: List<(Key, Key?)> = [],  // Each has an item, and the one that it goes before.
  verbs: Map<Key, Verb> = Map(),               // What's done to each item, apart from moving it.
}

pub fn Edits.read(sent: Tree, key_field: Str) -> Edits fails ShapeProblem {
  from sent
  claim if succeeds { result.is_read_from(sent, key_field) }

  :object(fields) = sent else fail :not_an_object
  var edits = Edits {}
  for index, name in fields.names {
    invariant edits.has_verbs_of(sent, key_field)
    invariant every done: Verb {
      if fields.names[..index].has(done.name) {
        edits.covers(done, entries_for(sent, done), key_field)
      }
    }

    verb = Verb.from_name(name) else fail :unknown_edit
    prove verb.name == name and identical(member_of(sent, name), fields.values[index])
    if fields.values[index] is :null { continue }
    :list(entries) = fields.values[index] else fail :edits_not_a_list(verb)
    prove identical(entries_for(sent, verb), entries)
    for at, entry in entries {
      invariant edits.has_verbs_of(sent, key_field)
      invariant edits.covers(verb, entries[..at], key_field)
      invariant every done: Verb {
        if fields.names[..index].has(done.name) {
          edits.covers(done, entries_for(sent, done), key_field)
        }
      }

      if verb is :move {
        edits.read_move(at, entry, key_field)
      } else {
        edits.read_entry(verb, at, entry, key_field)
      }
    }
  }

  edits
}

fn Edits.read_entry(edit self, verb: Verb, at: Size, entry: Tree, key_field: Str)
    fails ShapeProblem {
  from entry
  require verb is not :move

  claim if succeeds { @has_gained(old self, verb, entry, key_field) }
  claim if succeeds {
    every key: Key {
      if is_named_by(entry, verb, key_field, key) {
        @verbs.get(key) == verb and not (old @verbs).has(key)
      } else {
        @verbs.get(key) == (old @verbs).get(key)
      }
    }
  }

  found = if verb is :remove { key_from(entry, key_field) } else { read_key(entry, key_field) }
  key = found else fail :edit_without_key(verb, at)
  if @verbs.put(key, verb) is not none { fail :key_edited_twice(verb, at) }
  @mentions.push(Mention { verb, key, entry })
}

fn Edits.read_move(edit self, at: Size, entry: Tree, key_field: Str) fails ShapeProblem {
  from entry
  claim if succeeds { @has_gained(old self, :move, entry, key_field) }
  claim identical(@verbs, old @verbs)

  :object(fields) = entry else fail :edit_without_key(:move, at)
  var item: Key? = none, before: Key? = none
  for index, name in fields.names {
    invariant @keeps_mentions(old self)
    invariant every i in 0..index {
      if as_key(fields.values[i], key_field) is some(done) { @has_mention(:move, done, entry) }
    }

    if name != "key" and name != "before" { fail :unknown_in_move(at) }
    if fields.values[index] is :null { continue }
    key = key_from(fields.values[index], key_field) else fail :edit_without_key(:move, at)
    @mentions.push(Mention { verb: :move, key, entry })
    if name == "key" { item = key } else { before = key }
  }

  @moves.push((item else fail :edit_without_key(:move, at), before))
}

pub fn Edits.removes(self, key: Key) -> Bool { @verbs.get(key) == :remove }

pub table Staleness | message: Str {
  not_there         | "isn't there"
  already_there     | "is already there"
}

// An item that an edit names, and that isn't as the edit expects.
pub data StaleItem { path: Text, reason: Staleness }

pub StaleItem is Json

pub StaleItem is Shown {
  fn text(self) -> Text { "{@path} {@reason.message}" }
}

pub fn Edits.staleness(self, mention: Mention, is_stored: Bool) -> Staleness? {
  match mention.verb {
    :remove | :change => if is_stored { none } else { :not_there }
    :add => if is_stored { :already_there } else { none }
    :move => match @verbs.get(mention.key) {
      some(:add) => none
      some(:remove) => :not_there
      else => if is_stored { none } else { :not_there }
    }
  }
}

// What an object of edits says, for claims.

pub spec fn entries_for(sent: Tree, verb: Verb) -> [Tree] {
  claim every entry in result { entry.weight() < sent.weight() }

  if member_of(sent, verb.name) is :list(entries) { entries } else { [] }
}

pub spec fn is_named_by(entry: Tree, verb: Verb, key_field: Str, key: Key) -> Bool {
  match verb {
    :remove => as_key(entry, key_field) == key
    :change | :add => key_of(entry, key_field) == key
    :move => as_key(member_of(entry, "key"), key_field) == key
      or as_key(member_of(entry, "before"), key_field) == key
  }
}

pub spec fn is_named_in(sent: Tree, verb: Verb, key_field: Str, key: Key) -> Bool {
  any entry in entries_for(sent, verb) { is_named_by(entry, verb, key_field, key) }
}

// Whether no key that's sent has been missed.
pub spec fn Edits.is_read_from(self, sent: Tree, key_field: Str) -> Bool {
  @has_verbs_of(sent, key_field)
    and every verb: Verb { @covers(verb, entries_for(sent, verb), key_field) }
}

spec fn Edits.has_verbs_of(self, sent: Tree, key_field: Str) -> Bool {
  every key: Key {
    if @verbs.get(key) is some(verb) { is_named_in(sent, verb, key_field, key) }
  }
}

spec fn Edits.covers(self, verb: Verb, entries: [Tree], key_field: Str) -> Bool {
  every entry in entries {
    every key: Key {
      if is_named_by(entry, verb, key_field, key) {
        @has_mention(verb, key, entry) and (verb is :move or @verbs.get(key) == verb)
      }
    }
  }
}

spec fn Edits.has_gained(self, earlier: Edits, verb: Verb, entry: Tree, key_field: Str) -> Bool {
  @keeps_mentions(earlier) and every key: Key {
    if is_named_by(entry, verb, key_field, key) { @has_mention(verb, key, entry) }
  }
}

spec fn Edits.keeps_mentions(self, earlier: Edits) -> Bool {
  every mention in earlier.mentions { @has_mention(mention.verb, mention.key, mention.entry) }
}

spec fn Edits.has_mention(self, verb: Verb, key: Key, entry: Tree) -> Bool {
  any mention in @mentions {
    mention.verb == verb and mention.key == key and identical(mention.entry, entry)
  }
}
