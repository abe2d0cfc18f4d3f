// The conditions under which a field can be frozen.

part of permitted

// Make one with the functions below. Its paths start at the top of the record, as a rule's do. One
// that goes into a list, such as "lines[].shipped", means the item that the frozen field is in.
pub type Condition =
  | one_of(Text, List<RawJson>)
  | none_of(Text, List<RawJson>)
  | all_of(List<Condition>)
  | any_of(List<Condition>)

pub fn equals<T: Json>(path: Str, value: T) -> Condition { :one_of(path, [json.encode_raw(value)]) }

// This and `none_of` are also true of a field that's unset.
pub fn differs<T: Json>(path: Str, value: T) -> Condition {
  :none_of(path, [json.encode_raw(value)])
}

pub fn one_of<T: Json>(path: Str, values: [T]) -> Condition {
  :one_of(path, values.map(value => json.encode_raw(value)))
}

pub fn none_of<T: Json>(path: Str, values: [T]) -> Condition {
  :none_of(path, values.map(value => json.encode_raw(value)))
}

pub fn is_set(path: Str) -> Condition { differs<Int?>(path, none) }
pub fn is_unset(path: Str) -> Condition { equals<Int?>(path, none) }
pub fn all_of(take conditions: List<Condition>) -> Condition { :all_of(conditions) }
pub fn any_of(take conditions: List<Condition>) -> Condition { :any_of(conditions) }
