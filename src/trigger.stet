// A freezing condition, with its paths parsed.
import ./path { Path }
import ./value { Key, Value }

pub type Trigger =
  | one_of(Path, List<Value>)
  | none_of(Path, List<Value>)
  | all_of(List<Trigger>)
  | any_of(List<Trigger>)

// This is only given the stored record, so nothing in an update can turn it on or off. A test of an
// item that isn't stored yet is false, even `none_of`, or an item could be frozen before it's
// added.
pub fn Trigger.holds(self, stored: Value, keys: [Key]) -> Bool {
  match self {
    :one_of(path, values) =>
      path.item_in(stored, keys) is not none and values.has(path.value_in(stored, keys))
    :none_of(path, values) =>
      path.item_in(stored, keys) is not none and not values.has(path.value_in(stored, keys))
    :all_of(triggers) => triggers.all(trigger => trigger.holds(stored, keys))
    :any_of(triggers) => triggers.any(trigger => trigger.holds(stored, keys))
  }
}
