// Rules out most names as respellings of a Map's key, if that's one of a few of Stet's own types.
// Those can be read here, with no need for the record's reader or a value.
import format { Layout, Written }
import json { Json }
import time { Date }
import uuid { Uuid }

// Returns the names that may not be keys of this type, or may be among `keys` in another spelling.
pub fn doubtful(take names: List<Text>, keys: [Text], type: Written, layout: Layout) -> List<Text> {
  :named(at) = type else return names

  // allow(may-not-terminate): json refuses a type that's written as itself.
  if layout.types[at].laid is :wrapper(inner, false, _) {
    return doubtful(names, keys, inner, layout)
  }

  match layout.types[at].full_name {
    "std/uuid.Uuid" => misspelled<Uuid>(names, keys)
    "std/time.Date" => misspelled<Date>(names, keys)
    "i128" => misspelled<i128>(names, keys)
    else => names
  }
}

fn misspelled<K: Json + Owned + Key + Copy>(names: [Text], keys: [Text]) -> List<Text> {
  taken = Set.of(keys.filter_map(key => json.try_decode<K>(json.quote(key))))
  names.filter(name => taken.has(json.try_decode<K>(json.quote(name)) else return true))
}
