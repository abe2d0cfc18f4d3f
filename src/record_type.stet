// What `apply_to` has to know of a caller's type, which is worked out when the program is built.
import format { Layout, Written }
import json { Json }
import ./defaults { omits_defaults }

pub data RecordType {
  layout: Layout,
  omits_defaults: Bool,
  has_unordered: Bool,  // It has a Set, or a Map that's written as pairs.
}

pub const type_of<T: Json>: RecordType = RecordType.of(format.layout<T, json.Format>)

fn RecordType.of(layout: Layout) -> RecordType {
  parts =
    layout.types.flat_map(type => type.laid.parts()).flat_map(with_parts) + with_parts(layout.root)

  RecordType {
    layout,
    omits_defaults: omits_defaults(layout),
    has_unordered: parts.any(part => part is :set(_) | :map(_, _, _, :pairs)),
  }
}

fn with_parts(written: Written) -> List<Written> {
  // allow(may-not-terminate): a type only contains itself by name, and a name has no parts.
  [written] + written.parts().flat_map(part => with_parts(part))
}
