// What `apply_to` has to know of a caller's type, which is worked out when the program is built.
import format { Layout, Member, Written }
import json { Json }

pub data RecordType {
  layout: Layout,
  omits_defaults: Bool,
  has_optional_defaults: Bool,
  has_unordered: Bool,    // It has a Set, or a Map that's written as pairs.
  has_parsed_keys: Bool,  // It has a Map that's written as an object, whose keys aren't plain text.
  // Some of its JSON is held as it's spelled, which a Tree or a new order would lose.
  keeps_text: Bool,
}

pub const type_of<T: Json>: RecordType = RecordType.of(format.layout<T, json.Format>)

fn RecordType.of(layout: Layout) -> RecordType {
  parts =
    layout.types.flat_map(type => type.laid.parts()).flat_map(with_parts) + with_parts(layout.root)

  has_unordered = parts.any(part => part is :set(_) | :map(_, _, _, :pairs))
  has_raw = layout.types.any(type => type.laid is :by_hand)
    or parts.any(part => part is :unknown | :by_hand("json.RawJson"))

  has_trees = parts.any(part => part is :by_hand("json.Tree" | "json.Number"))
  RecordType {
    layout,
    omits_defaults: has_field(layout, field => field.omits_default),
    has_optional_defaults: has_field(layout, is_optional_with_default),
    has_unordered,
    has_parsed_keys: parts.any(part => part is :map(key, _, _, :object) and key is not :text),
    keeps_text: has_raw or (has_trees and has_unordered),
  }
}

fn with_parts(written: Written) -> List<Written> {
  // allow(may-not-terminate): a type only contains itself by name, and a name has no parts.
  [written] + written.parts().flat_map(part => with_parts(part))
}

fn has_field(layout: Layout, test: fn(Member) -> Bool) -> Bool {
  layout.types.any(type => type.laid is :record(record) and record.members.any(test))
}

pub fn is_optional_with_default(field: Member) -> Bool {
  field.has_default and field.value is :optional(_)
}
