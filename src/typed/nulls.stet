// Merging takes every null as a missing member. In a caller's type, one may be a value, or may keep
// a field from taking its default. So this gives a merged record the nulls that were sent.
import format { Layout, Member, Written }
import json { Tree }
import ../core/pairing { paired_items }
import ../core/shape { Shape }
import ../core/trees { absent, has_null_member, member, names_of }
import ../core/value { Value, max_levels }
import ./contents { Contents }
import ./record_type { RecordType }
import ./walk { rewritten }

// `merge` is the result of merging `update` with `stored`.
pub fn with_nulls(
  take merge: Tree,
  stored: Tree,
  update: Tree,
  shape: Shape,
  type: RecordType,
) -> Tree {
  if not (has_null_member(update) or has_null_member(stored)) { return merge }
  restored(merge, stored, update, shape, type.layout.root, type.layout)
}

fn restored(
  merge: Tree,
  stored: Tree,
  sent: Tree,
  shape: Shape,
  written: Written,
  layout: Layout,
) -> Tree {
  // allow(may-not-terminate): it goes no deeper than merging did.
  match sent {
    :list(parts) => {
      were = paired_items(stored, parts, shape)
        else return with_exact_nulls(merge, sent, written, layout)

      // The list has the items that were sent, in the same order.
      rewritten(merge, Contents.of(merge, written, layout), item => {
        restored(item.tree, were[item.at], parts[item.at], shape, item.written(), layout)
      })
    }
    :object(_) => {
      contents = Contents.of(merge, written, layout)

      // Merging ignores a null that's sent for a name in a list. If that's a Map, it's put back to
      // be refused, since the entry would still be there.
      if merge is :list([_, ..]) and contents.list_kind is :pairs { return sent }

      left_out = left_out_members(merge, stored, sent, contents, layout)
      if merge is not :object(_) and not creates_object(left_out) { return merge }
      object_of(merged_members(merge, stored, sent, shape, contents, layout), left_out)
    }
    :null | :bool(_) | :number(_) | :text(_) => merge
  }
}

// The members that merging gave an object, each with its own nulls.
fn merged_members(
  merge: Tree,
  stored: Tree,
  sent: Tree,
  shape: Shape,
  contents: Contents,
  layout: Layout,
) -> List<(Str, Tree)> {
  from merge

  var members = List<(Str, Tree)>()
  for name in names_of(merge) {
    (value, was) = (member(merge, name), member(stored, name))
    match sent.get(name) {
      none => members.push((name, value))

      // A case that holds none is cleared as any other is.
      some(:null) if contents.is_case(name) => {}
      some(part) => members.push(
        (name, restored(value, was, part, shape.field(name), contents.member(name), layout))
      )
    }
  }

  members
}

// A member that's put back. An object that isn't there is only created for one that `creates` it.
data Restored { name: Str, value: Tree, creates: Bool = false }

fn creates_object(members: [Restored]) -> Bool { members.any(member => member.creates) }

fn object_of(take members: List<(Str, Tree)>, take restored: List<Restored>) -> Tree {
  for Restored { name, value, .. } in take restored { members.push((name, value)) }
  json.from_members(members)
}

// Merging leaves out a member that's sent as null, or as a new object that has only nulls. This
// returns those that mean something to the type.
fn left_out_members(
  merge: Tree,
  stored: Tree,
  sent: Tree,
  contents: Contents,
  layout: Layout,
) -> List<Restored> {
  from sent

  var members = cases_with_none(stored, sent, contents, layout)
  for name in names_of(sent) {
    if merge.get(name) is not none { continue }

    // allow(may-not-terminate): it goes no deeper than merging did.
    found = match member(sent, name) {
      :null => cleared_member(name, contents)
      object => new_object(name, object, stored, contents, layout)
    }

    members.push(found else continue)
  }

  members
}

// An optional field that's cleared is none, whatever its default. Any other field takes its
// default, and a Map's entry is removed.
fn cleared_member(name: Str, contents: Contents) -> Restored? {
  from name

  if keeps_default_out(contents, name) { Restored { name, value: :null } } else { none }
}

// What becomes of an object that isn't stored, and is `sent` with only nulls. `parent` is what's
// stored in place of the object that it's in.
fn new_object(
  name: Str,
  sent: Tree,
  parent: Tree,
  contents: Contents,
  layout: Layout,
) -> Restored? {
  from name

  written = contents.member(name)
  inside = left_out_members(absent, absent, sent, Contents.of(absent, written, layout), layout)

  // A case that holds none creates whatever it's in, as one with a value does.
  if creates_object(inside) {
    return Restored { name, value: object_of([], inside), creates: true }
  }

  // Naming a case changes a variant that's there, and doesn't create one.
  if contents.is_case(name) {
    value: Tree = if written is :optional(_) { :null } else { object_of([], inside) }
    return Restored { name, value, creates: parent is not :null }
  }

  // A field takes the object in place of its default, but one that would be none stays none.
  if contents.field(name) is some(field) and not is_none_if_missing(field) {
    return Restored { name, value: object_of([], inside) }
  }

  // Clearing something in a Map's entry doesn't create it.
  none
}

// Null for a case says that it holds none, unless it's there to make way for another case.
fn cases_with_none(stored: Tree, sent: Tree, contents: Contents, layout: Layout) -> List<Restored> {
  from sent

  var cases = List<Str>()
  for name in names_of(sent) {
    if not contents.is_case(name) { continue }
    if member(sent, name) is not :null { return [] }
    if contents.holds_null(name, layout) { cases.push(name) }
  }

  if cases.size > 1 { cases.retain(name => stored.get(name) is none) }
  cases.map(name => Restored { name, value: :null, creates: true })
}

// Merging removes a field that's cleared, and an optional one would then be read as its default.
fn keeps_default_out(contents: Contents, name: Str) -> Bool {
  contents.field(name) is some(field) and field.has_default and field.value is :optional(_)
}

fn is_none_if_missing(field: Member) -> Bool {
  field.value is :optional(_) and not field.has_default
}

// A list without a key is replaced whole, but merging keeps each stored item that's the same as the
// one that's sent, apart from its spelling and its nulls. `kept` is the result.
fn with_exact_nulls(kept: Tree, sent: Tree, written: Written, layout: Layout) -> Tree {
  max_depth max_levels

  match (kept, sent) {
    (:list(_), :list(parts)) => rewritten(kept, Contents.of(kept, written, layout), item => {
      with_exact_nulls(item.tree, parts[item.at], item.written(), layout)
    })
    (:object(_), :object(_)) => {
      contents = Contents.of(kept, written, layout)
      if contents.is_untyped {
        return if Value.of(kept, :held).is_same_as(Value.of(sent, :held)) { kept } else { sent }
      }

      var members = List<(Str, Tree)>()
      for name in names_of(kept) {
        part = sent.get(name) else continue
        members.push(
          (name, with_exact_nulls(member(kept, name), part, contents.member(name), layout))
        )
      }

      for name in names_of(sent) {
        if kept.get(name) is none and is_null_read(contents, name, layout) {
          members.push((name, :null))
        }
      }

      json.from_members(members)
    }
    else => kept
  }
}

// Whether the type's reader has to be given a null for this name, to keep it or to refuse it.
fn is_null_read(contents: Contents, name: Str, layout: Layout) -> Bool {
  contents.is_entry_or_case(name)
    or contents.holds_null(name, layout)
    or keeps_default_out(contents, name)
}
