// A saved type's JSON has the version of each record in it, and one that has none is upgraded as
// it's read. An update is always in the current version, so `apply_to` works without them.
import format { Layout, Levels, Written, version_member }
import json { Json, Tree }
import ../core/merge { is_same }
import ../core/trees { items_of, member }
import ./contents { Contents }
import ./walk { is_leaf, rewritten }

// Only the outermost type says whether there are versions, so a T that's read as this has none.
pub type Current<T> = distinct T

pub Current<T: Json> is Json

// The same, for writing a T that's borrowed.
type Borrowed<T> { record: read T }

Borrowed<T: Json> is Json {
  fn put_to(self, edit out: json.Out, depth: Levels) { Json.put_to(@record, edit out, depth) }
  fn get_from<I: format.Reader of json.In>(edit _input: I, _: Levels) -> Borrowed<T>? { none }
}

// A record's JSON, with no versions.
pub fn encoded<T: Json>(record: T) -> Text { json.encode_deep(Borrowed { record }) }

// These two read what `encoded` writes.
pub fn decoded<T: Json + Owned>(text: Str) -> T { json.decode<Current<T>>(text).value }

pub fn decoded_strictly<T: Json + Owned>(text: Str) -> T {
  json.decode_strict<Current<T>>(text).value
}

// Leaves out each version that an update repeats. Any other becomes 0, which no reader accepts,
// since one would accept 1, and merging would drop a null. `merge` is the result of merging `sent`,
// and says what case each variant is.
pub fn without_versions(sent: Tree, merge: Tree, written: Written, layout: Layout) -> Tree {
  if is_leaf(sent, written) { return sent }

  contents = Contents.of(merge, written, layout)
  rewritten(sent, contents, element => {
    if element.name == version_member and contents.version is some(current) {
      return if is_same(element.tree, json.from_int(current)) { none } else { json.from_int(0) }
    }

    // A list has the items that were sent, in the same order.
    merged = if element.name is some(name) {
      member(merge, name)
    } else {
      items_of(merge).get(element.at) else element.tree
    }

    without_versions(element.tree, merged, element.written(), layout)
  })
}
