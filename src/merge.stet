// Works out the record that a partial update asks for, without looking at what's forbidden.
import json { Tree }
import ./shape { Shape, index_by_key }
import ./value { Value, max_levels }

const unset: Tree = :null

// Returns what `stored` becomes when `sent` is sent for it. Null stands for an unset value.
pub fn merged(stored: Tree, sent: Tree, shape: Shape) -> Tree {
  max_depth max_levels

  if sent is :list(items) and merged_items(stored, items, shape) is some(list) {
    return :list(list)
  }

  :object(sent_fields) = sent else return replaced(stored, sent)

  var members = List<(Str, Tree)>()
  if stored is :object(fields) {
    for at, name in fields.names {
      before = fields.values[at]
      if sent.get(name) is some(value) {
        after = merged(before, value, shape.field(name))
        is_cleared = after is :null and before is not :null
        if not is_cleared { members.push((name, after)) }
      } else {
        members.push((name, before))
      }
    }
  }

  for at, name in sent_fields.names {
    if stored.get(name) is not none { continue }
    after = merged(unset, sent_fields.values[at], shape.field(name))
    if after is not :null { members.push((name, after)) }
  }

  // Clearing fields that are already unset changes nothing, so it mustn't create their parent.
  if stored is not :object(_) and members.is_empty() and not sent_fields.names.is_empty() {
    return stored
  }

  json.from_members(members)
}

// Merges each item with the stored one that has its key. Returns none if the list isn't keyed, or
// if its items can't be paired, which checking the result will then report.
fn merged_items(stored: Tree, sent: [Tree], shape: Shape) -> List<Tree>? {
  key_field = try shape.key
  stored_items: [Tree] = match stored {
    :list(items) => items
    :null => []
    else => return none
  }

  stored_positions = index_by_key(stored_items, key_field) catch _ { return none }
  sent_positions = index_by_key(sent, key_field) catch _ { return none }
  sent_positions.map((key, at) => {
    before = if stored_positions.get(key) is some(from) { stored_items[from] } else { unset }
    merged(before, sent[at], shape)
  })
}

// A value that's sent again keeps its stored spelling, so a fixed 1 can't be turned into 1.0, which
// many programs won't read as an integer. So does each item that stays in its place in a list.
fn replaced(stored: Tree, sent: Tree) -> Tree {
  if stored is :list(before) and sent is :list(after) {
    return :list(List.filled_by(after.size, at => {
      if before.get(at) is some(item) and is_same(item, after[at]) { item } else { after[at] }
    }))
  }

  if is_same(stored, sent) { stored } else { sent }
}

fn is_same(a: Tree, b: Tree) -> Bool { Value.of(a).is_same_as(Value.of(b)) }
