// Works out the record that a partial update asks for, without looking at what's forbidden.
import json { Tree }
import ./value { Value, max_levels }

const unset: Tree = :null

// Returns what `stored` becomes when `sent` is sent for it. Null stands for an unset value.
pub fn merged(stored: Tree, sent: Tree) -> Tree {
  max_depth max_levels

  :object(sent_fields) = sent else return replaced(stored, sent)

  var members = List<(Str, Tree)>()
  if stored is :object(fields) {
    for at, name in fields.names {
      before = fields.values[at]
      after = if sent.get(name) is some(value) { merged(before, value) } else { before }
      is_cleared = after is :null and before is not :null
      if not is_cleared { members.push((name, after)) }
    }
  }

  for at, name in sent_fields.names {
    if stored.get(name) is not none { continue }
    after = merged(unset, sent_fields.values[at])
    if after is not :null { members.push((name, after)) }
  }

  // Clearing fields that are already unset changes nothing, so it mustn't create their parent.
  if stored is not :object(_) and members.is_empty() and not sent_fields.names.is_empty() {
    return stored
  }

  json.from_members(members)
}

// A value that's sent again keeps its stored spelling, so a fixed 1 can't be turned into 1.0, which
// many programs won't read as an integer. So does each item that stays in its place in a list.
fn replaced(stored: Tree, sent: Tree) -> Tree {
  if stored is :list(before) and sent is :list(after) {
    return :list(List.filled_by(after.size, at => {
      if before.get(at) is some(item) and is_same(item, after[at]) { item } else { after[at] }
    }))
  }

  if is_same(stored, sent) { stored } else { sent }
}

fn is_same(a: Tree, b: Tree) -> Bool { Value.of(a) == Value.of(b) }
