// A JSON value in the form that the rules compare. Two Values are equal exactly when they mean the
// same, however their JSON was written.
import json { Tree }

// Deeper input fails with TooDeep, before it can overflow the stack. Stet allows no higher limit.
pub const max_levels = 4_096

// What a null member stands for. One that's `held` is unset too, but it's part of its object.
pub type Nulls = missing | held

// A null member is left out of its object unless it's held. A number has one spelling for each
// value, and `==` ignores the order of an object's members.
pub type Value =
  | unset
  | bool(Bool)
  | number(json.Number)
  | text(Text)
  | list(List<Value>)
  | object(Map<Text, Value>)
  | keyed(KeyedList)

// Identifies an item of a keyed list, and is written as it's shown in a path, such as sku="A7".
pub type Key = Text

// `order` is there for comparing, since the order of a Map is ignored.
pub type KeyedList { pub readonly order: List<Key>, pub readonly items: Map<Key, Value> }
  claim @order == @items.keys()

pub fn KeyedList.of(take items: Map<Key, Value>) -> KeyedList {
  KeyedList { order: items.keys(), items }
}

// An unset value that can be returned as a borrow.
pub const unset: Value = :unset

pub fn Value.of(tree: Tree, nulls: Nulls = :missing) -> Value {
  max_depth max_levels
  claim if succeeds { result.is_read_from(tree, nulls) }

  match tree {
    :null => :unset
    :bool(answer) => :bool(answer)
    :number(number) => :number(normalized(number))
    :text(text) => :text(text)
    :list(items) => :list(items.map(item => Value.of(item, nulls)))
    :object(fields) => {
      var members = Map<Text, Value>()
      for at, name in fields.names {
        invariant every other: Text {
          members.has(other) == (fields.names[..at].has(other) and has_name(tree, other, nulls))
        }

        invariant every other, member in members {
          member.is_read_from(member_of(tree, other), nulls)
        }

        if fields.values[at] is :null and nulls is :missing { continue }
        members[name] = Value.of(fields.values[at], nulls)
      }

      :object(members)
    }
  }
}

pub fn normalized(number: json.Number) -> json.Number {
  spelling = json.normalize(number.source) catch _ { panic("a Number is valid JSON") }
  json.Number.of(spelling) else panic("a normalized number is still a number")
}

pub fn Value.tree(self) -> Tree {
  match self {
    :unset => :null
    :bool(answer) => :bool(answer)
    :number(number) => :number(number)
    :text(text) => :text(text)
    :list(items) => :list(items.map(item => item.tree()))
    :object(members) => json.from_members(members.map((name, member) => (name, member.tree())))
    :keyed(list) => :list(list.items.map((_, item) => item.tree()))
  }
}

// Use this in place of `==`, which the prover can't follow for a type that holds a Map of itself.
pub fn Value.is_same_as(self, other: Value) -> Bool {
  claim result == @means(other)

  match (self, other) {
    (:unset, :unset) => true
    (:bool(a), :bool(b)) => a == b
    (:number(a), :number(b)) => a == b
    (:text(a), :text(b)) => a == b
    (:list(a), :list(b)) => a.size == b.size and starts_with(b, a)
    (:object(a), :object(b)) => has_same_members(a, b)
    (:keyed(a), :keyed(b)) => a.order == b.order and has_same_members(a.items, b.items)
    else => false
  }
}

pub fn starts_with(items: [Value], start: [Value]) -> Bool {
  claim result == (start.size <= items.size and every at, item in start { item.means(items[at]) })

  if start.size > items.size { return false }
  for at, item in start {
    if not item.is_same_as(items[at]) { return false }
  }

  true
}

fn keeps_all(was: Map<Text, Value>, now: Map<Text, Value>) -> Bool {
  claim result == every name, member in was { now.get(name) is some(kept) and member.means(kept) }

  for name, member in was {
    if not member.is_same_as(now.get(name) else return false) { return false }
  }

  true
}

fn has_same_members(a: Map<Text, Value>, b: Map<Text, Value>) -> Bool {
  claim result
    == ((every name, member in a { b.get(name) is some(kept) and member.means(kept) })
      and every name, _ in b { a.has(name) })

  proof if every name, _ in a { b.has(name) } { pigeonhole(a.keys(), name => name, b.keys()) }
  proof if every name, _ in b { a.has(name) } { pigeonhole(b.keys(), name => name, a.keys()) }
  a.size == b.size and keeps_all(a, b)
}

// Only an object has fields, so all of them are unset once their parent is gone.
pub fn Value.field(self, name: Str) -> read Value {
  from self

  if self is :object(members) and members.get(name) is some(member) { member } else { unset }
}

// Returns none unless this is a keyed list that has the item.
pub fn Value.item(self, key: Key) -> read Value? {
  from self

  if self is :keyed(list) { list.items.get(key) } else { none }
}

// A member of an object, which is null if it's missing or this isn't an object.
pub spec fn member_of(tree: Tree, name: Str) -> Tree { tree.member_named(name) else :null }

// Whether this has just what the JSON has, with no list taken as keyed.
pub spec fn Value.is_read_from(self, tree: Tree, nulls: Nulls) -> Bool {
  match self {
    :unset => tree is :null
    :bool(a) => tree is :bool(b) and a == b
    :number(a) => tree is :number(b) and a == normalized(b)
    :text(a) => tree is :text(b) and a == b
    :list(a) => tree is :list(b)
      and a.size == b.size
      and every at, item in a { item.is_read_from(b[at], nulls) }
    :object(members) => has_names_of(members, tree, nulls)
      and every name, member in members { member.is_read_from(member_of(tree, name), nulls) }
    :keyed(_) => false
  }
}

pub spec fn has_names_of(members: Map<Text, Value>, tree: Tree, nulls: Nulls) -> Bool {
  tree is :object(_) and every name: Text { members.has(name) == has_name(tree, name, nulls) }
}

pub spec fn has_name(tree: Tree, name: Str, nulls: Nulls) -> Bool {
  member_of(tree, name) is not :null or (nulls is :held and tree.member_named(name) is not none)
}

// A measure for recursions that go into objects and keyed lists.
pub spec fn Value.weight(self) -> Int {
  claim result >= 1

  match self {
    :object(members) => 1 + weight_of(members)
    :keyed(list) => 1 + weight_of(list.items)
    else => 1
  }
}

pub spec fn weight_of(children: Map<Text, Value>) -> Int {
  claim result >= 0 and every _, child in children { child.weight() <= result }

  var total = 0
  for _, child in children {
    invariant total >= 0
      and every name, done in children { _rest.has(name) or done.weight() <= total }

    total += child.weight()
  }

  total
}

// When two values are the same, for claims.
pub spec fn Value.means(self, other: Value) -> Bool {
  match self {
    :unset => other is :unset
    :bool(a) => other is :bool(b) and a == b
    :number(a) => other is :number(b) and a == b
    :text(a) => other is :text(b) and a == b
    :list(a) => other is :list(b) and a.size == b.size and every at, item in a { item.means(b[at]) }
    :object(a) => other is :object(b)
      and (every name, member in a { b.get(name) is some(kept) and member.means(kept) })
      and every name, _ in b { a.has(name) }
    :keyed(a) => other is :keyed(b)
      and a.order == b.order
      and (every key, item in a.items { b.items.get(key) is some(kept) and item.means(kept) })
      and every key, _ in b.items { a.items.has(key) }
  }
}

// The laws that require two values to be the same would say nothing if no two ever were.
pub proof fn means_itself(value: Value) {
  claim value.means(value)

  if value is :list(items) {
    prove every item in items { item.means(item) } by { means_itself(item) }
  }

  if value is :object(members) {
    prove every _, member in members { member.means(member) } by { means_itself(member) }
  }

  if value is :keyed(list) {
    prove every _, item in list.items { item.means(item) } by { means_itself(item) }
  }
}

// Whether two pieces of JSON have the same value, however they're written.
pub spec fn is_alike(a: Tree, b: Tree) -> Bool {
  decreases a.weight()

  match a {
    :null | :bool(_) | :text(_) => a == b
    :number(first) => b is :number(second) and normalized(first) == normalized(second)
    :list(first) => b is :list(second)
      and first.size == second.size
      and every at, item in first { is_alike(item, second[at]) }
    :object(_) => b is :object(_)
      and every name: Text { is_alike(member_of(a, name), member_of(b, name)) }
  }
}

pub proof fn same_if_alike(a: Tree, first: Value, b: Tree, second: Value) {
  require first.is_read_from(a, :missing) and second.is_read_from(b, :missing)
  decreases a.weight()

  claim first.means(second) == is_alike(a, b)

  if a is :list(x)
      and b is :list(y)
      and first is :list(p)
      and second is :list(q)
      and x.size == y.size {
    prove every at in 0..x.size { p[at].means(q[at]) == is_alike(x[at], y[at]) } by {
      same_if_alike(x[at], p[at], y[at], q[at])
    }
  }

  if first is :object(p) and second is :object(q) {
    prove every name: Text {
      first.field(name).means(second.field(name))
        == is_alike(member_of(a, name), member_of(b, name))
    } by {
      same_if_alike(member_of(a, name), first.field(name), member_of(b, name), second.field(name))
    }
  }
}

pub proof fn is_like_itself(tree: Tree) {
  decreases tree.weight()

  claim is_alike(tree, tree)

  if tree is :list(items) {
    prove every item in items { is_alike(item, item) } by { is_like_itself(item) }
  }

  if tree is :object(_) {
    prove every name: Text { is_alike(member_of(tree, name), member_of(tree, name)) } by {
      is_like_itself(member_of(tree, name))
    }
  }
}
