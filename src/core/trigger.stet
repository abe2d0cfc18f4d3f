// A freezing condition, with its paths parsed.
import json { Tree }
import ./path { Path, item_at }
import ./value { Key, Value }

// A test's values are also kept as they were `written`, since only a record's type can say which of
// their nulls count.
pub type Trigger =
  | one_of(Path, List<Value>, written: List<Tree>)
  | none_of(Path, List<Value>, written: List<Tree>)
  | all_of(List<Trigger>)
  | any_of(List<Trigger>)
  // The frozen field is in one of these items, each of which is `depth` keyed lists down.
  | in_items(depth: Size, Set<List<Key>>)

// This is only given the stored record, so nothing in an update can turn it on or off. A test of an
// item that isn't stored yet is false, even `none_of`, or an item could be frozen before it's
// added.
pub fn Trigger.holds(self, stored: Value, keys: [Key]) -> Bool {
  claim result == @is_true_of(stored, keys)

  match self {
    :one_of(path, values, _) => is_among(values, path, stored, keys) == true
    :none_of(path, values, _) => is_among(values, path, stored, keys) == false
    :all_of(triggers) => triggers.all(trigger => trigger.holds(stored, keys))
    :any_of(triggers) => triggers.any(trigger => trigger.holds(stored, keys))
    :in_items(depth, items) => items.has(copy keys.first_items(depth))
  }
}

// Returns none if the path is in an item that isn't stored.
fn is_among(values: [Value], path: Path, stored: Value, keys: [Key]) -> Bool? {
  claim (result is none) == (item_at(stored, path.lists, keys) is none)
  claim if result is some(answer) {
    answer == any value in values { value.means(path.value_at(stored, keys)) }
  }

  if path.item_in(stored, keys) is none { return none }
  found = path.value_in(stored, keys)
  values.any(value => value.is_same_as(found))
}

pub spec fn Trigger.is_true_of(self, record: Value, keys: [Key]) -> Bool {
  match self {
    :one_of(path, values, _) => item_at(record, path.lists, keys) is not none
      and any value in values { value.means(path.value_at(record, keys)) }
    :none_of(path, values, _) => item_at(record, path.lists, keys) is not none
      and every value in values { not value.means(path.value_at(record, keys)) }
    :all_of(triggers) => every trigger in triggers { trigger.is_true_of(record, keys) }
    :any_of(triggers) => any trigger in triggers { trigger.is_true_of(record, keys) }
    :in_items(depth, items) => items.has(keys[..min(depth, keys.size)])
  }
}
