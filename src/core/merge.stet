// Works out the record that a partial update asks for, without looking at what's forbidden.
import json { Tree, last_value_of }
import ./pairing { is_paired, item_with, paired_items }
import ./shape { Shape, key_of }
import ./trees { absent }
import ./value { Value, is_alike, is_like_itself, max_levels, member_of, same_if_alike }

// Returns what `stored` becomes when `sent` is sent for it. Null stands for an unset value.
pub fn merged(stored: Tree, sent: Tree, shape: Shape) -> Tree {
  max_depth max_levels
  claim if succeeds { is_merge(result, stored, sent, shape) }

  if sent is :list(items) and merged_items(stored, items, shape) is some(list) {
    return :list(list)
  }

  :object(sent_fields) = sent else return replaced(stored, sent)

  var members = List<(Str, Tree)>()
  if stored is :object(fields) {
    for at, name in fields.names {
      invariant every other: Text {
        if fields.names[..at].has(other) {
          is_merged_member(last_value_of(members, other), other, stored, sent, shape)
        } else {
          last_value_of(members, other) is none
        }
      }

      before = fields.values[at]
      if sent.get(name) is some(value) {
        after = merged(before, value, shape.field(name))
        is_cleared = after is :null and before is not :null
        if not is_cleared { members.push((name, after)) }
      } else {
        members.push((name, before))
      }
    }
  }

  for at, name in sent_fields.names {
    invariant every other: Text {
      if stored.member_named(other) is not none or sent_fields.names[..at].has(other) {
        is_merged_member(last_value_of(members, other), other, stored, sent, shape)
      } else {
        last_value_of(members, other) is none
      }
    }

    if stored.get(name) is not none { continue }
    after = merged(absent, sent_fields.values[at], shape.field(name))
    if after is not :null { members.push((name, after)) }
  }

  // Clearing fields that are already unset changes nothing, so it mustn't create their parent.
  if stored is not :object(_) and members.is_empty() and not sent_fields.names.is_empty() {
    return stored
  }

  json.from_members(members)
}

// Merges each item with the stored one that has its key. Returns none if the list isn't keyed, or
// if its items can't be paired, which checking the result will then report.
fn merged_items(stored: Tree, sent: [Tree], shape: Shape) -> List<Tree>? {
  claim if succeeds { (result is not none) == is_paired(stored, sent, shape) }
  claim if succeeds and result is some(items) { are_merged_items(items, stored, sent, shape) }

  were = try paired_items(stored, sent, shape)
  List.filled_by(sent.size, at => merged(were[at], sent[at], shape))
}

// A value that's sent again keeps its stored spelling, so a fixed 1 can't be turned into 1.0, which
// many programs won't read as an integer. So does each item that stays in its place in a list.
fn replaced(stored: Tree, sent: Tree) -> Tree {
  claim if succeeds {
    is_alike(result, sent) and if is_alike(stored, sent) { result == stored }
  }

  proof is_like_itself(sent)
  if stored is :list(before) and sent is :list(after) {
    var items = List<Tree>()
    for at, item in after {
      items.push(if before.get(at) is some(kept) and is_same(kept, item) { kept } else { item })
    }

    return :list(items)
  }

  if is_same(stored, sent) { stored } else { sent }
}

pub fn is_same(a: Tree, b: Tree) -> Bool {
  claim if succeeds { result == is_alike(a, b) }

  (first, second) = (Value.of(a), Value.of(b))
  proof same_if_alike(a, first, b, second)
  first.is_same_as(second)
}

// What an update means, for claims.

// Whether `after` is what `stored` becomes when `sent` is sent for it.
pub spec fn is_merge(after: Tree, stored: Tree, sent: Tree, shape: Shape) -> Bool {
  decreases (sent.weight(), 1)

  if sent is :list(items) and is_paired(stored, items, shape) {
    after is :list(now) and are_merged_items(now, stored, items, shape)
  } else if sent is :object(fields) {
    (after is :object(_) or (after == stored and fields.names.size > 0)) and every name: Text {
      is_merged_member(after.member_named(name), name, stored, sent, shape)
    }
  } else {
    is_alike(after, sent) and if is_alike(stored, sent) { after == stored }
  }
}

// A member that isn't sent stays exactly as it is.
pub spec fn is_merged_member(
  after: Tree?,
  name: Text,
  stored: Tree,
  sent: Tree,
  shape: Shape,
) -> Bool {
  decreases (sent.weight(), 0)

  value = sent.member_named(name) else return after == stored.member_named(name)
  is_merge(after else :null, member_of(stored, name), value, shape.field(name))
}

// A keyed list has the items that are sent, in that order, each merged with the stored one that has
// its key, or with nothing if there's none.
pub spec fn are_merged_items(after: [Tree], stored: Tree, sent: [Tree], shape: Shape) -> Bool {
  decreases (2 + sent.sum(item => item.weight()), 0)

  shape.key is some(key_field) and after.size == sent.size and every at, item in sent {
    is_merge(after[at], item_with(stored, key_field, key_of(item, key_field)), item, shape)
  }
}
