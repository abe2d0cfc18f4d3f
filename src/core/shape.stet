// Where the rules expect objects and keyed lists, and the reading of a record in that light.
import json { Tree }
import ./path { Path, field_address, item_address, printable, shortened }
import ./value { Key, KeyedList, Nulls, Value, has_name, has_names_of, member_of, normalized }

// With a `key`, this is a list whose items have these fields. Otherwise it's an object that has
// them, or anything at all if there are none.
pub type Shape { pub readonly key: Text? = none, fields: Map<Text, Shape> = Map() }

pub const anything = Shape {}

pub fn Shape.field(self, name: Str) -> read Shape {
  from self

  @fields.get(name) else anything
}

pub fn Shape.at(self, names: [Text]) -> read Shape {
  from self

  var found: read Shape = self
  for name in names { found = found.field(name) }
  found
}

// Expects a value at the end of `names`, which is a keyed list if there's a `key`.
pub fn Shape.add(edit self, names: [Text], key: Str? = none) {
  decreases names.size

  if names.first() is some(name) {
    // allow(deep-input): it goes no deeper than a rule's path.
    @fields.get_or_insert(name, Shape {}).add(names[1..], key)
  } else if key is not none {
    @key = key
  }
}

// Whether the path has [] wherever it goes into a keyed list, and nowhere else.
pub fn Shape.agrees_with(self, path: Path) -> Bool {
  var item: read Shape = self
  for names in path.lists {
    if item.crosses_list(names) or item.at(names).key is none { return false }
    item = item.at(names)
  }

  not item.crosses_list(path.fields)
}

fn Shape.crosses_list(self, names: [Text]) -> Bool {
  any size in 1..names.size { @at(names[..size]).key is not none }
}

// Whether an update has an object in place of a keyed list, at any depth.
pub fn Shape.finds_edits(self, sent: Tree) -> Bool {
  claim result == @has_edits(sent)

  if @key is none { return @finds_edits_in_fields(sent) }
  sent is :object(_) or (sent is :list(items) and items.any(item => @finds_edits_in_fields(item)))
}

pub fn Shape.finds_edits_in_fields(self, sent: Tree) -> Bool {
  claim result == @has_edits_in_fields(sent)

  for name, shape in @fields {
    // allow(deep-input): it goes no deeper than a rule's path.
    if sent.get(name) is some(value) and shape.finds_edits(value) { return true }
  }

  false
}

// Why the rules can't be applied to a value. A position in a list is counted from 0.
pub type ShapeProblem =
  | not_an_object
  | not_a_list
  | missing_key(Size)
  | repeated_key(Size)
  // The item only has a stored one's key once the record is read as the caller's type.
  | respelled_key
  // The same, of an item in this list that edits took as new.
  | respelled_new_key
  // As the caller's type, the record would be a LossyRecord to the next update.
  | lossy
  // The rest are about malformed edits. A position is in the list that's sent for that verb.
  | unknown_edit
  | unknown_in_move(Size)
  | edits_not_a_list(Verb)
  | edit_without_key(Verb, Size)
  | key_edited_twice(Verb, Size)

// The lists that an object of edits may have.
pub type Verb = remove | change | add | move

// Returns none unless the item has a string or a number as its key.
pub fn read_key(item: Tree, key_field: Str) -> Key? {
  claim result == key_of(item, key_field)

  key_from(try item.get(key_field), key_field)
}

pub fn key_from(value: Tree, key_field: Str) -> Key? {
  claim result == as_key(value, key_field)

  match value {
    :text(text) => text_key(key_field, text)
    :number(number) => number_key(key_field, normalized(number))
    :null | :bool(_) | :list(_) | :object(_) => none
  }
}

fn text_key(key_field: Str, text: Str) -> Key {
  "{printable(key_field)}={shortened(printable(json.quote(text)))}"
}

fn number_key(key_field: Str, number: json.Number) -> Key {
  "{printable(key_field)}={shortened(number.source)}"
}

// Returns each item's position by its key.
pub fn index_by_key(items: [Tree], key_field: Str) -> Map<Key, Size> fails ShapeProblem {
  claim succeeds == can_pair(items, key_field)
  claim if succeeds { is_index_of(result, items, key_field) }

  var positions = Map<Key, Size>()
  for at, item in items {
    invariant is_index_of(positions, items[..at], key_field)

    key = read_key(item, key_field) else fail :missing_key(at)
    if positions.put(key, at) is not none { fail :repeated_key(at) }
  }

  positions
}

pub data Misfit { problem: ShapeProblem, value: Value }

// `misfits` has the parts of the record that don't have their shape, by address.
pub data Reading { value: Value, misfits: Map<Text, Misfit> }

pub fn Shape.read(self, record: Tree, nulls: Nulls = :missing) -> Reading {
  claim if succeeds {
    @reads(record, result.value, nulls) and result.misfits.is_empty() == @fits(record)
  }

  var misfits = Map<Text, Misfit>()
  value = @read_part(record, nulls, "", edit misfits)
  Reading { value, misfits }
}

// Reads a value as it would be read if a record had it at `path`.
pub fn Shape.read_at(self, path: Path, tree: Tree, nulls: Nulls = :missing) -> Value {
  shape = @at(path.names())
  var ignored = Map<Text, Misfit>()
  is_item = path.fields.is_empty()
  if is_item {
    shape.read_fields(tree, nulls, "", edit ignored)
  } else {
    shape.read_part(tree, nulls, "", edit ignored)
  }
}

fn Shape.read_part(
  self,
  tree: Tree,
  nulls: Nulls,
  address: Str,
  edit misfits: Map<Text, Misfit>,
) -> Value {
  claim if succeeds { @reads(tree, result, nulls) }
  claim if succeeds {
    misfits.is_empty() == ((old misfits).is_empty() and @fits(tree))
  }

  if tree is :null { return :unset }

  if @key is some(key_field) {
    :list(items) = tree else return misfit(tree, nulls, address, :not_a_list, edit misfits)
    positions = index_by_key(items, key_field) catch problem {
      return misfit(tree, nulls, address, problem, edit misfits)
    }

    var by_key = Map<Key, Value>()
    for key, at in positions {
      spec done = by_key.size

      invariant done + _rest.size() == positions.size
      invariant by_key.keys() == positions.keys()[..done]
      invariant every i in 0..done { @reads_fields(items[i], by_key.entry_list()[i].value, nulls) }
      invariant misfits.is_empty()
        == ((old misfits).is_empty() and every i in 0..done { @fits_fields(items[i]) })

      by_key[key] = @read_fields(items[at], nulls, item_address(address, key), edit misfits)
    }

    return :keyed(KeyedList.of(by_key))
  }

  // A rule on "a.b" would say nothing about the items of a list at "a", and nobody would notice.
  if tree is :list(items) and not items.is_empty() and not @fields.is_empty() {
    return misfit(tree, nulls, address, :not_an_object, edit misfits)
  }

  @read_fields(tree, nulls, address, edit misfits)
}

fn Shape.read_fields(
  self,
  tree: Tree,
  nulls: Nulls,
  address: Str,
  edit misfits: Map<Text, Misfit>,
) -> Value {
  claim if succeeds {
    if tree is :object(_) {
      @reads_fields(tree, result, nulls)
    } else {
      result.is_read_from(tree, nulls)
    }
  }

  claim if succeeds {
    misfits.is_empty() == ((old misfits).is_empty() and @fits_fields(tree))
  }

  :object(fields) = tree else return Value.of(tree, nulls)

  var members = Map<Text, Value>()
  for at, name in fields.names {
    invariant every other: Text {
      members.has(other) == (fields.names[..at].has(other) and has_name(tree, other, nulls))
    }

    invariant every other, value in members {
      @reads_member(other, member_of(tree, other), value, nulls)
    }

    invariant misfits.is_empty()
      == ((old misfits).is_empty() and every other, shape in @fields {
        not fields.names[..at].has(other) or shape.fits(member_of(tree, other))
      })

    member = fields.values[at]
    prove identical(member_of(tree, name), member)
    if member is :null and nulls is :missing { continue }
    members[name] = if @fields.get(name) is some(shape) {
      shape.read_part(member, nulls, field_address(address, name), edit misfits)
    } else {
      Value.of(member, nulls)
    }
  }

  :object(members)
}

fn misfit(
  tree: Tree,
  nulls: Nulls,
  address: Str,
  problem: ShapeProblem,
  edit misfits: Map<Text, Misfit>,
) -> Value {
  value = Value.of(tree, nulls)
  misfits[address] = Misfit { problem, value }
  value
}

// What reading a record gives, for claims.

pub spec fn key_of(item: Tree, key_field: Str) -> Key? {
  as_key(member_of(item, key_field), key_field)
}

pub spec fn as_key(value: Tree, key_field: Str) -> Key? {
  match value {
    :text(text) => text_key(key_field, text)
    :number(number) => number_key(key_field, normalized(number))
    :null | :bool(_) | :list(_) | :object(_) => none
  }
}

// Whether each item has a key, and no two have the same one.
pub spec fn can_pair(items: [Tree], key_field: Str) -> Bool {
  every at, item in items {
    key_of(item, key_field) is not none
      and every earlier in 0..at { key_of(items[earlier], key_field) != key_of(item, key_field) }
  }
}

pub spec fn is_index_of(positions: Map<Key, Size>, items: [Tree], key_field: Str) -> Bool {
  positions.size == items.size and every at, entry in positions.entry_list() {
    entry.value == at and key_of(items[at], key_field) == entry.key
  }
}

// Whether `value` has just what the JSON has, with each keyed list's items under their own keys.
pub spec fn Shape.reads(self, tree: Tree, value: Value, nulls: Nulls) -> Bool {
  if @key is some(key_field) and tree is :list(items) and can_pair(items, key_field) {
    value is :keyed(list)
      and list.items.size == items.size
      and every at, entry in list.items.entry_list() {
        key_of(items[at], key_field) == entry.key and @reads_fields(items[at], entry.value, nulls)
      }
  } else if @key is none and tree is :object(_) {
    @reads_fields(tree, value, nulls)
  } else {
    value.is_read_from(tree, nulls)
  }
}

pub spec fn Shape.reads_fields(self, tree: Tree, value: Value, nulls: Nulls) -> Bool {
  value is :object(members)
    and has_names_of(members, tree, nulls)
    and every name, member in members { @reads_member(name, member_of(tree, name), member, nulls) }
}

pub spec fn Shape.reads_member(self, name: Text, tree: Tree, value: Value, nulls: Nulls) -> Bool {
  if @fields.get(name) is some(shape) {
    shape.reads(tree, value, nulls)
  } else {
    value.is_read_from(tree, nulls)
  }
}

// Whether no part of the JSON is misshapen.
pub spec fn Shape.fits(self, tree: Tree) -> Bool {
  if @key is some(key_field) {
    tree is :null
      or (tree is :list(items)
        and can_pair(items, key_field)
        and every item in items { @fits_fields(item) })
  } else if tree is :list(items) {
    items.is_empty() or @fields.is_empty()
  } else {
    @fits_fields(tree)
  }
}

spec fn Shape.fits_fields(self, tree: Tree) -> Bool {
  tree is not :object(_) or every name, shape in @fields { shape.fits(member_of(tree, name)) }
}

// Whether an update sends edits for any keyed list.
pub spec fn Shape.has_edits(self, sent: Tree) -> Bool {
  if @key is none { return @has_edits_in_fields(sent) }
  sent is :object(_) or (sent is :list(items) and any item in items { @has_edits_in_fields(item) })
}

pub spec fn Shape.has_edits_in_fields(self, sent: Tree) -> Bool {
  any name, shape in @fields {
    sent.member_named(name) is some(value) and shape.has_edits(value)
  }
}

// The shape of each item, if this is a keyed list.
pub spec fn Shape.of_items(self) -> Shape { Shape { key: none, fields: @fields } }
