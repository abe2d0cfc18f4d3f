// A JSON value in the form that the rules compare. Two Values are equal exactly when they mean the
// same, however their JSON was written.
import json { Tree }

// Deeper input fails with TooDeep, before it can overflow the stack. Stet allows no higher limit.
pub const max_levels = 4_096

// A member that's null is left out of its object, so null and missing are the same. A number has
// one spelling for each value, and `==` ignores the order of an object's members.
pub type Value =
  | unset
  | bool(Bool)
  | number(json.Number)
  | text(Text)
  | list(List<Value>)
  | object(Map<Text, Value>)
  | keyed(KeyedList)

// Identifies an item of a keyed list, and is written as it's shown in a path, such as sku="A7".
pub type Key = Text

// `order` is there for `==`, which ignores the order of a Map.
pub data KeyedList { order: List<Key>, items: Map<Key, Value> }

const unset: Value = :unset

pub fn Value.of(tree: Tree) -> Value {
  max_depth max_levels

  match tree {
    :null => :unset
    :bool(answer) => :bool(answer)
    :number(number) => :number(normalized(number))
    :text(text) => :text(text)
    :list(items) => :list(items.map(item => Value.of(item)))
    :object(fields) => {
      var members = Map<Text, Value>()
      for at, name in fields.names {
        if fields.values[at] is not :null { members[name] = Value.of(fields.values[at]) }
      }

      :object(members)
    }
  }
}

pub fn normalized(number: json.Number) -> json.Number {
  spelling = json.normalize(number.source) catch _ { panic("a Number is valid JSON") }
  json.Number.of(spelling) else panic("a normalized number is still a number")
}

pub fn Value.tree(self) -> Tree {
  match self {
    :unset => :null
    :bool(answer) => :bool(answer)
    :number(number) => :number(number)
    :text(text) => :text(text)
    :list(items) => :list(items.map(item => item.tree()))
    :object(members) => json.from_members(members.map((name, member) => (name, member.tree())))
    :keyed(list) => :list(list.items.map((_, item) => item.tree()))
  }
}

// The prover can't tell that `==` on this type gives the same answer twice, but it knows that a
// call of a function does. So code and claims that have to agree both call this.
pub fn Value.is_same_as(self, other: Value) -> Bool { self == other }

// Only an object has fields, so all of them are unset once their parent is gone.
pub fn Value.field(self, name: Str) -> read Value {
  from self

  if self is :object(members) and members.get(name) is some(member) { member } else { unset }
}

// Returns none unless this is a keyed list that has the item.
pub fn Value.item(self, key: Key) -> read Value? {
  from self

  if self is :keyed(list) { list.items.get(key) } else { none }
}
