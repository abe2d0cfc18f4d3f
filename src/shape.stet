// Where the rules expect objects and keyed lists, and the reading of a record in that light.
import json { Tree }
import ./path { Path, field_address, item_address, shortened }
import ./value { Key, KeyedList, Value, normalized }

// With a `key`, this is a list whose items have these fields. Otherwise it's an object that has
// them, or anything at all if there are none.
pub type Shape { pub readonly key: Text? = none, fields: Map<Text, Shape> = Map() }

pub const anything = Shape {}

pub fn Shape.field(self, name: Str) -> read Shape {
  from self

  @fields.get(name) else anything
}

pub fn Shape.at(self, names: [Text]) -> read Shape {
  from self

  var found: read Shape = self
  for name in names { found = found.field(name) }
  found
}

// Expects a value at the end of `names`, which is a keyed list if there's a `key`.
pub fn Shape.add(edit self, names: [Text], key: Str? = none) {
  decreases names.size

  if names.first() is some(name) {
    // allow(deep-input): it goes no deeper than a rule's path.
    @fields.get_or_insert(name, Shape {}).add(names[1..], key)
  } else if key is not none {
    @key = key
  }
}

// Whether the path has [] wherever it goes into a keyed list, and nowhere else.
pub fn Shape.agrees_with(self, path: Path) -> Bool {
  var item: read Shape = self
  for names in path.lists {
    if item.crosses_list(names) or item.at(names).key is none { return false }
    item = item.at(names)
  }

  not item.crosses_list(path.fields)
}

fn Shape.crosses_list(self, names: [Text]) -> Bool {
  any size in 1..names.size { @at(names[..size]).key is not none }
}

// Why the rules can't see inside a value. An item's position is counted from 0.
pub type ShapeProblem = not_an_object | not_a_list | missing_key(Size) | repeated_key(Size)

// Returns each item's position by its key, which has to be a string or a number.
pub fn index_by_key(items: [Tree], key_field: Str) -> Map<Key, Size> fails ShapeProblem {
  var positions = Map<Key, Size>()
  for at, item in items {
    spelling = match item.get(key_field) else fail :missing_key(at) {
      :text(text) => json.quote(text)
      :number(number) => normalized(number).source
      :null | :bool(_) | :list(_) | :object(_) => fail :missing_key(at)
    }

    key = "{key_field}={shortened(spelling)}"
    if positions.put(key, at) is not none { fail :repeated_key(at) }
  }

  positions
}

pub data Misfit { problem: ShapeProblem, value: Value }

// `misfits` has the parts of the record that don't have their shape, by address.
pub data Reading { value: Value, misfits: Map<Text, Misfit> }

pub fn Shape.read(self, record: Tree) -> Reading {
  var misfits = Map<Text, Misfit>()
  value = @read_part(record, "", edit misfits)
  Reading { value, misfits }
}

// Reads a value as it would be read if a record had it at `path`.
pub fn Shape.read_at(self, path: Path, tree: Tree) -> Value {
  shape = @at(path.names())
  var ignored = Map<Text, Misfit>()
  is_item = path.fields.is_empty()
  if is_item {
    shape.read_fields(tree, "", edit ignored)
  } else {
    shape.read_part(tree, "", edit ignored)
  }
}

fn Shape.read_part(self, tree: Tree, address: Str, edit misfits: Map<Text, Misfit>) -> Value {
  if tree is :null { return :unset }

  if @key is some(key_field) {
    :list(items) = tree else return misfit(tree, address, :not_a_list, edit misfits)
    positions = index_by_key(items, key_field) catch problem {
      return misfit(tree, address, problem, edit misfits)
    }

    var by_key = Map<Key, Value>()
    for key, at in positions {
      by_key[key] = @read_fields(items[at], item_address(address, key), edit misfits)
    }

    return :keyed(KeyedList.of(by_key))
  }

  // A rule on "a.b" would say nothing about the items of a list at "a", and nobody would notice.
  if tree is :list(items) and not items.is_empty() and not @fields.is_empty() {
    return misfit(tree, address, :not_an_object, edit misfits)
  }

  @read_fields(tree, address, edit misfits)
}

fn Shape.read_fields(self, tree: Tree, address: Str, edit misfits: Map<Text, Misfit>) -> Value {
  :object(fields) = tree else return Value.of(tree)

  var members = Map<Text, Value>()
  for at, name in fields.names {
    member = fields.values[at]
    if member is :null { continue }
    members[name] = if @fields.get(name) is some(shape) {
      shape.read_part(member, field_address(address, name), edit misfits)
    } else {
      Value.of(member)
    }
  }

  :object(members)
}

fn misfit(
  tree: Tree,
  address: Str,
  problem: ShapeProblem,
  edit misfits: Map<Text, Misfit>,
) -> Value {
  value = Value.of(tree)
  misfits[address] = Misfit { problem, value }
  value
}
