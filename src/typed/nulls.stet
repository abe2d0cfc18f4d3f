// Merging takes every null as a missing member. In a caller's type, one may be a value, or may keep
// a field from taking its default. So this gives a merged record the nulls that were sent.
import format { Layout, Member, Written }
import json { Tree }
import ../core/pairing { paired_items }
import ../core/shape { Shape }
import ../core/trees { absent, has_null_member, items_of, member, names_of }
import ../core/value { Value, max_levels }
import ./contents { Contents }
import ./record_type { RecordType }

// `merge` is the result of merging `update` with `stored`.
pub fn with_nulls(
  take merge: Tree,
  stored: Tree,
  update: Tree,
  shape: Shape,
  type: RecordType,
) -> Tree {
  if not (has_null_member(update) or has_null_member(stored)) { return merge }
  restored(merge, stored, update, shape, type.layout.root, type.layout)
}

fn restored(
  merge: Tree,
  stored: Tree,
  sent: Tree,
  shape: Shape,
  written: Written,
  layout: Layout,
) -> Tree {
  // allow(may-not-terminate): it goes no deeper than merging did.
  match sent {
    :list(parts) => {
      were = paired_items(stored, parts, shape) else return exactly(merge, sent, written, layout)

      // The list has the items that were sent, in the same order.
      (items, contents) = (items_of(merge), Contents.of(merge, written, layout))
      :list(
        List.filled_by(
          items.size,
          at => restored(items[at], were[at], parts[at], shape, contents.item(at), layout),
        )
      )
    }
    :object(_) => {
      contents = Contents.of(merge, written, layout)

      // Merging ignores a null that's sent for a name in a list. If that's a Map, it's put back to
      // be refused, since the entry would still be there.
      if merge is :list([_, ..]) and contents.list_kind is :pairs { return sent }

      Asked { object, is_set } = asked_object(merge, stored, sent, shape, contents, layout)
      if is_set { object } else { merge }
    }
    :null | :bool(_) | :number(_) | :text(_) => merge
  }
}

// An object that isn't stored is only created if something in it `is_set`.
data Asked { object: Tree, is_set: Bool }

fn asked_object(
  merge: Tree,
  stored: Tree,
  sent: Tree,
  shape: Shape,
  contents: Contents,
  layout: Layout,
) -> Asked {
  var members = List<(Str, Tree)>(), is_set = merge is :object(_)
  empty_cases = cases_with_none(stored, sent, contents, layout)
  for name in names_of(merge) {
    (value, was) = (member(merge, name), member(stored, name))
    if sent.get(name) is some(part) {
      // A case that holds none is cleared as any other is.
      if part is :null and contents.is_case(name) { continue }
      members.push(
        (name, restored(value, was, part, shape.field(name), contents.member(name), layout))
      )
    } else {
      members.push((name, value))
    }
  }

  for name in empty_cases {
    members.push((name, :null))
    is_set = true
  }

  for name in names_of(sent) {
    if merge.get(name) is not none { continue }
    part = member(sent, name)
    if part is :null {
      if keeps_default_out(contents, name) { members.push((name, :null)) }
      continue
    }

    // Merging has left this object out, since all that it has is nulls.
    inner = Contents.of(absent, contents.member(name), layout)
    asked = asked_object(absent, absent, part, shape.field(name), inner, layout)
    if asked.is_set {
      members.push((name, asked.object))
      is_set = true
    } else if contents.is_case(name) {
      // Naming a case changes a variant that's there, and doesn't create one.
      members.push(
        (name, if contents.member(name) is :optional(_) { absent } else { asked.object })
      )
      if stored is not :null { is_set = true }
    } else if contents.field(name) is some(field) and not is_none_if_missing(field) {
      members.push((name, asked.object))
    }
  }

  Asked { object: json.from_members(members), is_set }
}

// Null for a case says that it holds none, unless it's there to make way for another case.
fn cases_with_none(stored: Tree, sent: Tree, contents: Contents, layout: Layout) -> List<Text> {
  cases = names_of(sent).filter(name => contents.is_case(name))
  if cases.any(name => member(sent, name) is not :null) { return [] }

  empty = cases.filter(name => contents.holds_null(name, layout))
  if empty.size > 1 { empty.filter(name => stored.get(name) is none) } else { empty }
}

// Merging removes a field that's cleared, and an optional one would then be read as its default.
fn keeps_default_out(contents: Contents, name: Str) -> Bool {
  contents.field(name) is some(field) and field.has_default and field.value is :optional(_)
}

fn is_none_if_missing(field: Member) -> Bool {
  field.value is :optional(_) and not field.has_default
}

// A list without a key is replaced whole, but merging keeps each stored item that's the same as the
// one that's sent, apart from its spelling and its nulls. `kept` is the result.
fn exactly(kept: Tree, sent: Tree, written: Written, layout: Layout) -> Tree {
  max_depth max_levels

  match (kept, sent) {
    (:list(items), :list(parts)) => {
      contents = Contents.of(kept, written, layout)
      :list(
        List.filled_by(items.size, at => exactly(items[at], parts[at], contents.item(at), layout))
      )
    }
    (:object(_), :object(_)) => {
      contents = Contents.of(kept, written, layout)
      if contents.is_untyped {
        return if Value.of(kept, :held).is_same_as(Value.of(sent, :held)) { kept } else { sent }
      }

      var members = List<(Str, Tree)>()
      for name in names_of(kept) {
        part = sent.get(name) else continue
        members.push((name, exactly(member(kept, name), part, contents.member(name), layout)))
      }

      for name in names_of(sent) {
        is_read = contents.is_entry_or_case(name)
          or contents.holds_null(name, layout)
          or keeps_default_out(contents, name)

        if kept.get(name) is none and is_read { members.push((name, :null)) }
      }

      json.from_members(members)
    }
    else => kept
  }
}
