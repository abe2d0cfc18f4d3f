// Which parts of a value are editable, and how values compare when those parts don't count.
import ./path { Path }
import ./value { Key, Value }

// One step of a path, into an object's member or into each item of a keyed list.
pub type Part = member(Text) | item

// A value is editable as a whole, or else in some of its `parts`, or not at all.
pub type Editable { pub readonly is_whole: Bool = false, parts: Map<Part, Editable> = Map() }

pub const nothing = Editable {}

pub fn parts_of(path: Path) -> List<Part> {
  path.lists.flat_map(names => members_named(names) + [Part.item]) + members_named(path.fields)
}

fn members_named(names: [Text]) -> List<Part> { names.map(name => Part.member(name)) }

// Makes the field at the end of `route` editable.
pub fn Editable.add(edit self, route: [Part]) {
  decreases route.size

  // It makes that field editable and no other, and leads nowhere else.
  claim every other: [Part] {
    editable_at(self, other).is_whole == (editable_at(old self, other).is_whole or other == route)
  }

  claim every other: [Part] {
    editable_at(self, other).is_nothing()
      == (editable_at(old self, other).is_nothing() and not other.is_prefix_of(route))
  }

  if route.first() is some(part) {
    // allow(deep-input): it goes no deeper than a rule's path.
    @parts.get_or_insert(part, Editable {}).add(route[1..])
  } else {
    @is_whole = true
  }
}

// Returns the fields that were made editable at the end of `route` or below it. One that's above it
// is left out, or replacing that one would get around the rules on its children.
pub fn Editable.at(self, route: [Part]) -> read Editable {
  from self
  claim every longer: [Part] {
    if route.is_prefix_of(longer) {
      identical(editable_at(result, longer[route.size..]), editable_at(self, longer))
    }
  }

  var found: read Editable = self
  for part in route { found = found.part(part) }

  found
}

pub fn Editable.part(self, part: Part) -> read Editable {
  from self

  @parts.get(part) else nothing
}

pub fn Editable.member(self, name: Str) -> read Editable {
  from self

  if @parts.is_empty() { nothing } else { @part(:member(name)) }
}

// Whether the value is editable, or is an object on the way to an editable field that holds nothing
// else. Such a value counts as unset.
pub fn Editable.covers(self, value: Value) -> Bool {
  claim result == is_all_editable(value, self)

  if @is_whole { return true }
  if @parts.is_empty() or @parts.has(:item) { return false }
  :object(members) = value else return false
  for name, member in members {
    // allow(deep-input): it goes no deeper than a rule's path.
    if not @member(name).covers(member) { return false }
  }

  true
}

// Whether the values are the same, apart from what's editable.
pub fn Editable.sees_no_change(self, before: Value, after: Value) -> Bool {
  claim result == is_unchanged(before, after, self)

  if @is_whole { return true }
  if @parts.is_empty() { return before.is_same_as(after) }

  // allow(deep-input): it goes no deeper than a rule's path.
  match (before, after) {
    (:object(was), :object(now)) => @keeps_members(was, now)
      and now.all((name, member) => was.has(name) or @member(name).covers(member))
    (:keyed(was), :keyed(now)) => was.order == now.order and @keeps_items(was.items, now.items)
    (:unset, :object(_)) => @covers(after)
    (:object(_), :unset) => @covers(before)
    else => before.is_same_as(after)
  }
}

fn Editable.keeps_members(self, was: Map<Text, Value>, now: Map<Text, Value>) -> Bool {
  claim result == every name, member in was {
    if now.get(name) is some(kept) {
      is_unchanged(member, kept, @member(name))
    } else {
      is_all_editable(member, @member(name))
    }
  }

  for name, member in was {
    inner = @member(name)
    is_kept = if now.get(name) is some(kept) {
      inner.sees_no_change(member, kept)
    } else {
      inner.covers(member)
    }

    if not is_kept { return false }
  }

  true
}

pub fn Editable.keeps_items(self, was: Map<Key, Value>, now: Map<Key, Value>) -> Bool {
  claim result == every key, item in was {
    now.get(key) is some(kept) and is_unchanged(item, kept, @part(:item))
  }

  inner = @part(:item)
  for key, item in was {
    if not inner.sees_no_change(item, now.get(key) else return false) { return false }
  }

  true
}

// What doesn't count as a change, for claims.

pub spec fn Editable.is_nothing(self) -> Bool { not @is_whole and @parts.is_empty() }

// Whether an editable field is in a member of the value here, which is then meant to be an object.
pub spec fn Editable.is_on_the_way(self) -> Bool { not @parts.is_empty() and not @parts.has(:item) }

pub spec fn editable_at(editable: Editable, route: [Part]) -> Editable {
  decreases route.size
  claim if editable.is_nothing() { result.is_nothing() }

  part = route.first() else return editable
  editable_at(editable.part(part), route[1..])
}

pub spec fn is_all_editable(value: Value, editable: Editable) -> Bool {
  decreases value.weight()

  editable.is_whole
    or (editable.is_on_the_way()
      and value is :object(members)
      and every name, member in members { is_all_editable(member, editable.member(name)) })
}

pub spec fn is_unchanged(before: Value, after: Value, editable: Editable) -> Bool {
  decreases before.weight()
  claim if before.means(after) { result }

  if editable.is_whole { return true }
  if editable.is_nothing() { return before.means(after) }

  if before is :object(was) and after is :object(now) {
    (every name, member in was {
      if now.get(name) is some(kept) {
        is_unchanged(member, kept, editable.member(name))
      } else {
        is_all_editable(member, editable.member(name))
      }
    })
      and every name, member in now {
        was.has(name) or is_all_editable(member, editable.member(name))
      }
  } else if before is :keyed(was) and after is :keyed(now) {
    was.order == now.order and every key, item in was.items {
      now.items.get(key) is some(kept) and is_unchanged(item, kept, editable.part(:item))
    }
  } else {
    before.means(after)
      or (before is :unset and is_all_editable(after, editable))
      or (after is :unset and is_all_editable(before, editable))
  }
}
