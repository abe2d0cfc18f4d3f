// A record for trying a value of any type. This isn't a .tests file, so that scripts can use it
// too.
import json { Json }

// `mark` gives an update or a rule another field to be about.
pub data Holder<T> { held: T, mark: Int = 0 }

pub Holder<T: Json> is Json

// The JSON of a Holder, or of an update to one, with this JSON for `held`.
pub fn holding(value: Str) -> Text { "\{\"held\":{value}}" }

pub fn holder_of<T: Json + Owned>(value: Str) -> Holder<T> {
  json.decode<Holder<T>>(holding(value))
}
