// What `apply_to` has to know of a caller's type, which is worked out when the program is built.
import format { Declared, Layout, Member, Written }
import json { Json }
import ../core/value { Nulls }
import ./contents { takes_null }

pub data RecordType {
  layout: Layout,
  has_versions: Bool,  // It has a record that's past its first version.
  omits_defaults: Bool,
  nulls: Nulls,           // They're held if it has a place where null isn't the same as missing.
  has_unordered: Bool,    // It has a Set, or a Map that's written as pairs.
  has_parsed_keys: Bool,  // It has a Map that's written as an object, whose keys aren't plain text.
  // Some of its JSON is held as it's spelled, which a Tree or a new order would lose.
  keeps_text: Bool,
  could_lose: Bool,  // Its JSON may not have all that a value does.
}

pub const type_of<T: Json>: RecordType = RecordType.of(format.layout<T, json.Format>)

fn RecordType.of(layout: Layout) -> RecordType {
  parts =
    layout.types.flat_map(type => type.laid.parts()).flat_map(with_parts) + with_parts(layout.root)

  has_unordered = parts.any(part => part is :set(_) | :map(_, _, _, :pairs))
  has_raw = layout.types.any(type => type.laid is :by_hand)
    or parts.any(part => part is :unknown | :by_hand("json.RawJson"))

  has_trees = parts.any(part => part is :by_hand("json.Tree" | "json.Number"))
  holds_nulls = has_raw
    or parts.any(part => part is :by_hand(_) and takes_null(part, layout))
    or parts.any(part => part is :map(_, value, _, :object) and takes_null(value, layout))
    or layout.types.any(type => has_case_for_null(type, layout))
    or has_field(layout, field => field.presence is :omits_none_keeps_null)

  RecordType {
    layout,
    has_versions: layout.types.any(type => type.laid is :record(record) and record.version > 1),
    omits_defaults: has_field(layout, field => field.omits_default),
    nulls: if holds_nulls { :held } else { :missing },
    has_unordered,
    has_parsed_keys: parts.any(part => part is :map(key, _, _, :object) and key is not :text),
    keeps_text: has_raw or (has_trees and has_unordered),
    could_lose: layout.may_lose_a_part()
      or layout.types.any(has_inexact_conversion)
      or parts.any(is_inexact),
  }
}

// The starts of the names of Stet's own types that lose nothing, though their layouts don't say so.
const exact_types: [Str] = [
  "i128",
  "json.Number",
  "json.QuotedInt",
  "json.Tree",
  "sorted/sorted.",
  "std/addr.",
  "std/prelude.Deque<",
  "std/time.",
  "std/u128.",
  "std/uuid.",
  "time.Unix",
]

pub fn is_exact(name: Str) -> Bool { exact_types.any(start => name.starts_with(start)) }

fn has_inexact_conversion(type: Declared) -> Bool {
  type.laid is :stand_in(_, false) | :text(_) | :by_hand and not is_exact(type.full_name)
}

fn is_inexact(part: Written) -> Bool {
  part is :unknown or (part is :by_hand(name) and not is_exact(name))
}

fn has_case_for_null(type: Declared, layout: Layout) -> Bool {
  type.laid is :variant(variant)
    and variant.cases.any(case => case.values is [only] and takes_null(only, layout))
}

fn with_parts(written: Written) -> List<Written> {
  // allow(may-not-terminate): a type only contains itself by name, and a name has no parts.
  [written] + written.parts().flat_map(part => with_parts(part))
}

fn has_field(layout: Layout, test: fn(Member) -> Bool) -> Bool {
  layout.types.any(type => type.laid is :record(record) and record.members.any(test))
}
