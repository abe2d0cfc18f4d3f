// Rewrites each object of edits in an update as the whole list that makes the same change, so that
// nothing else has to know about edits.
import json { Tree, last_value_of }
import ../../permitted { Misshapen, Side }
import ../lemmas/freshness { has_fresh_fields, is_as_expected, is_fresh }
import ./edits { Edits, StaleItem, entries_for, is_named_by }
import ./merge { is_same, merged }
import ./moves { Move, order_after }
import ./pairing { index_of, is_paired, item_by_key, item_with }
import ./path { field_address, item_address }
import ./shape { Shape, Verb, key_of }
import ./trees { items_of, member }
import ./value { Key, member_of }

// Returns `sent` with no edits in it. If this adds to `stale`, the result mustn't be accepted.
pub fn expanded(
  stored: Tree,
  sent: Tree,
  shape: Shape,
  address: Str,
  edit stale: List<StaleItem>,
) -> Tree fails Misshapen | TooDeep {
  claim if succeeds { is_expansion(result, stored, sent, shape) }
  claim stale.size >= (old stale).size
  claim if succeeds and stale.size == (old stale).size { is_fresh(stored, sent, shape) }
  claim if not shape.has_edits(sent) {
    succeeds and identical(result, sent) and stale.size == (old stale).size
  }

  if not shape.finds_edits(sent) { return sent }

  // allow(may-not-terminate): it stops where there are no edits, so no deeper than a rule's path.
  key_field = shape.key else return expanded_fields(stored, sent, shape, address, edit stale)

  if sent is :object(_) {
    if is_sent_back(stored, sent, shape) { return sent }
    return edited(stored, sent, shape, key_field, address, edit stale)
  }

  // The list is sent whole, with edits in its items.
  sent_positions = index_or_refuse(sent, key_field, :proposed, address) catch error {
    if is_same(stored, sent) { return sent }
    fail error
  }

  positions = index_or_refuse(stored, key_field, :stored, address)
  var items = List<Tree>()
  for key, at in sent_positions {
    invariant items.size + _rest.size() == items_of(sent).size
    invariant are_expanded_items(items, stored, items_of(sent)[..items.size], shape)
    invariant stale.size >= (old stale).size
    invariant stale.size > (old stale).size or every item in items_of(sent)[..items.size] {
      has_fresh_fields(item_with(stored, key_field, key_of(item, key_field)), item, shape)
    }

    (before, path) = (item_by_key(stored, positions, key), item_address(address, key))
    prove at == items.size and key_of(items_of(sent)[at], key_field) == key
    prove identical(before, item_with(stored, key_field, key))
    items.push(expanded_fields(before, items_of(sent)[at], shape, path, edit stale))
  }

  :list(items)
}

fn expanded_fields(
  stored: Tree,
  sent: Tree,
  shape: Shape,
  address: Str,
  edit stale: List<StaleItem>,
) -> Tree fails Misshapen | TooDeep {
  claim if succeeds { has_expanded_fields(result, stored, sent, shape) }
  claim stale.size >= (old stale).size
  claim if succeeds and stale.size == (old stale).size { has_fresh_fields(stored, sent, shape) }

  :object(fields) = sent else return sent

  var members = List<(Str, Tree)>()
  for at, name in fields.names {
    invariant every other: Text {
      if fields.names[..at].has(other) {
        is_expanded_member(last_value_of(members, other), other, stored, sent, shape)
      } else {
        last_value_of(members, other) is none
      }
    }

    invariant stale.size >= (old stale).size
    invariant stale.size > (old stale).size or every i, done in fields.names[..at] {
      is_fresh(member_of(stored, done), fields.values[i], shape.field(done))
    }

    (before, path) = (member(stored, name), field_address(address, name))
    members.push((name, expanded(before, fields.values[at], shape.field(name), path, edit stale)))
  }

  json.from_members(members)
}

fn edited(
  stored: Tree,
  sent: Tree,
  shape: Shape,
  key_field: Str,
  address: Str,
  edit stale: List<StaleItem>,
) -> Tree fails Misshapen | TooDeep {
  require shape.key == key_field and sent is :object(_)

  claim if succeeds {
    is_paired(stored, [], shape) and is_edited_list(result, stored)
  }

  claim stale.size >= (old stale).size
  claim if succeeds and stale.size == (old stale).size { is_fresh(stored, sent, shape) }

  edits = Edits.read(sent, key_field) catch problem {
    fail Misshapen { record: :proposed, path: address, problem }
  }

  positions = index_or_refuse(stored, key_field, :stored, address)

  // An item that's sent with only its key is left as it is.
  var items = Map<Key, Tree>()
  for key, at in positions {
    if edits.removes(key) { continue }
    items[key] = json.from_members([(key_field, member(items_of(stored)[at], key_field))])
  }

  var listed = Set<Key>()
  for index, mention in edits.mentions {
    invariant stale.size >= (old stale).size + listed.size
    invariant stale.size > (old stale).size or every done in edits.mentions[..index] {
      is_as_expected(stored, sent, done.verb, key_field, done.key)
        and (done.verb is :remove | :move
          or has_fresh_fields(item_with(stored, key_field, done.key), done.entry, shape))
    }

    prove if edits.staleness(mention, positions.has(mention.key)) is none {
      is_as_expected(stored, sent, mention.verb, key_field, mention.key)
    }

    (path, earlier) = (item_address(address, mention.key), stale.size)
    if mention.verb is :change | :add {
      before = item_by_key(stored, positions, mention.key)
      prove identical(before, item_with(stored, key_field, mention.key))
      items[mention.key] = expanded_fields(before, mention.entry, shape, path, edit stale)
    }

    if edits.staleness(mention, positions.has(mention.key)) is some(reason) {
      // Nothing inside a stale item is listed. It was only read in case it's malformed.
      stale.truncate(earlier)
      if listed.add(mention.key) { stale.push(StaleItem { path, reason }) }
    }
  }

  // The prover only finds this by a long search.
  prove if stale.size == (old stale).size {
    every verb: Verb {
      every entry in entries_for(sent, verb) {
        every key: Key {
          if is_named_by(entry, verb, key_field, key) {
            is_as_expected(stored, sent, verb, key_field, key)
              and (verb is :remove | :move
                or has_fresh_fields(item_with(stored, key_field, key), entry, shape))
          }
        }
      }
    }
  }

  // Null leaves the list unset, and creates no parent for it.
  if stored is :null and items.is_empty() { return :null }
  :list(if listed.is_empty() { rearranged(items, edits.moves) } else { items.values() })
}

fn rearranged(items: Map<Key, Tree>, moves: [(Key, Key?)]) -> List<Tree> {
  by_position = moves.map(((key, before)) => Move {
    item: position_of(items, key),
    before: if before is some(other) { position_of(items, other) } else { items.size },
  })

  order_after(items.size, by_position).map(at => items.value_at(at))
}

fn position_of(items: Map<Key, Tree>, key: Key) -> Size {
  items.position(key) else panic("a move that isn't stale only names items of the list")
}

// An object may be stored where a keyed list belongs. Sending that again, or some of its members,
// isn't an edit.
fn is_sent_back(stored: Tree, sent: Tree, shape: Shape) -> Bool {
  claim if succeeds and result { stored is :object(_) }

  if stored is not :object(_) { return false }
  sends_a_value = sent is :object(fields) and fields.values.any(value => value is not :null)
  is_same(stored, sent) or (sends_a_value and merged(stored, sent, shape) == stored)
}

fn index_or_refuse(list: Tree, key_field: Str, record: Side, path: Str) -> Map<Key, Size>
    fails Misshapen {
  index_of(list, key_field) catch problem { fail Misshapen { record, path, problem } }
}

// What rewriting an update does, for claims.

// Whether `whole` is `sent`, with a list in place of each object of edits and no other difference.
pub spec fn is_expansion(whole: Tree, stored: Tree, sent: Tree, shape: Shape) -> Bool {
  decreases (sent.weight(), 2)

  if identical(whole, sent) and not shape.has_edits(sent) { return true }
  if shape.key is none {
    has_expanded_fields(whole, stored, sent, shape)
  } else if sent is :list(items) and is_paired(stored, items, shape) {
    whole is :list(now) and are_expanded_items(now, stored, items, shape)
  } else if sent is :object(_) and is_paired(stored, [], shape) {
    is_edited_list(whole, stored)
  } else {
    identical(whole, sent)
  }
}

pub spec fn are_expanded_items(whole: [Tree], stored: Tree, sent: [Tree], shape: Shape) -> Bool {
  decreases (2 + sent.sum(item => item.weight()), 0)

  shape.key is some(key_field) and whole.size == sent.size and every at, item in sent {
    has_expanded_fields(
      whole[at],
      item_with(stored, key_field, key_of(item, key_field)),
      item,
      shape,
    )
  }
}

pub spec fn has_expanded_fields(whole: Tree, stored: Tree, sent: Tree, shape: Shape) -> Bool {
  decreases (sent.weight(), 1)

  if sent is not :object(_) { return identical(whole, sent) }
  whole is :object(_) and every name: Text {
    is_expanded_member(whole.member_named(name), name, stored, sent, shape)
  }
}

pub spec fn is_expanded_member(
  whole: Tree?,
  name: Text,
  stored: Tree,
  sent: Tree,
  shape: Shape,
) -> Bool {
  decreases (sent.weight(), 0)

  value = sent.member_named(name) else return whole is none
  whole is some(now) and is_expansion(now, member_of(stored, name), value, shape.field(name))
}

spec fn is_edited_list(whole: Tree, stored: Tree) -> Bool {
  whole is :list(_) or (whole is :null and stored is :null)
}
