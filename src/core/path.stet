// Says which part of a record a rule is about, as in "owner.email", or "lines[].price" for the
// price of each item in a keyed list. The empty path is the whole record.
import codec
import json
import sha256
import ./value { Key, Value, unset }

// Each of `lists` has the names that lead to a keyed list, from the record or from an item of the
// list before it. `fields` leads on from an item of the last one. So a path, and a key for each of
// its lists, make one place in a record.
pub data Path { lists: List<List<Text>> = [], fields: List<Text> = [] }

// A name needs a backslash before each of these. A path has no wildcards, and a * is refused so
// that one isn't taken for a field that no record has.
const special = ascii_set(`.[]*\`)

pub fn Path.parse(text: Str) -> Path? {
  var path = Path {}, rest = text
  if text.is_empty() { return path }

  loop {
    decreases rest.size

    (name, after) = try cut_name(rest)
    path.fields.push(name)
    rest = after
    if rest.strip_prefix("[]") is some(inside) {
      path.lists.push(replace(edit path.fields, []))
      rest = inside
    }

    if rest.is_empty() { return path }
    rest = try rest.strip_prefix(".")
  }
}

// Returns the name that `text` starts with, and what follows it.
fn cut_name(text: Str) -> (Text, Str)? {
  claim if result is some((_, rest)) { rest.size <= text.size }

  var name = "", rest = text
  loop {
    decreases rest.size

    end = rest.find_in(special) else rest.size
    name.add(rest[..end])
    rest = rest[end..]
    escaped = rest.strip_prefix(`\`) else break
    if not special.has(try escaped.get(0)) { return none }
    name.add(escaped[..1])
    rest = escaped[1..]
  }

  if name.is_empty() { none } else { (name, rest) }
}

// Every name in the path, in order.
pub fn Path.names(self) -> List<Text> { @lists.flat_map(names => copy names) + @fields }

pub fn Path.value_in(self, record: Value, keys: [Key]) -> read Value {
  from record
  claim identical(result, @value_at(record, keys))

  if @item_in(record, keys) is some(item) { descend(item, @fields) } else { unset }
}

// Returns the innermost list item that the place is in, which is the record itself if the path goes
// through no list. Keys that are left over are ignored.
pub fn Path.item_in(self, record: Value, keys: [Key]) -> read Value? {
  from record

  item_under(record, @lists, keys)
}

fn item_under(start: Value, lists: [List<Text>], keys: [Key]) -> read Value? {
  from start
  decreases lists.size
  claim identical(result, item_at(start, lists, keys))

  names = lists.first() else return start

  // allow(deep-input): it goes no deeper than a rule's path.
  item_under(try descend(start, names).item(try keys.first()), lists[1..], keys[1..])
}

fn descend(start: Value, names: [Text]) -> read Value {
  from start
  claim identical(result, field_at(start, names))

  var found: read Value = start
  for name in names { found = found.field(name) }
  found
}

// Returns the keys of each place for which the record has an item.
pub fn Path.places_in(self, record: Value) -> List<List<Key>> { places_under(record, @lists) }

fn places_under(start: Value, lists: [List<Text>]) -> List<List<Key>> {
  decreases lists.size
  claim every keys in result { keys.size == lists.size }
  claim every keys in result { item_at(start, lists, keys) is not none }
  claim every keys: List<Key> {
    if keys.size == lists.size and item_at(start, lists, keys) is not none { result.has(keys) }
  }

  names = lists.first() else return [[]]
  :keyed(list) = descend(start, names) else return []

  var places = List<List<Key>>()
  for key, item in list.items {
    invariant every keys: List<Key> {
      if keys.size == lists.size
          and item_at(start, lists, keys) is not none
          and not _rest.has(keys[0]) {
        places.has(keys)
      }
    }

    // allow(deep-input): it goes no deeper than a rule's path.
    inner = places_under(item, lists[1..])
    places.append(inner.map(rest => [key] + rest))
  }

  places
}

// Writes a place as it's shown to whoever sent the update, such as lines[sku="A7"].price.
pub fn Path.address(self, keys: [Key]) -> Text {
  require keys.size == @lists.size

  var address = ""
  for depth, names in @lists {
    for name in names { address = field_address(address, name) }
    address = item_address(address, keys[depth])
  }

  for name in @fields { address = field_address(address, name) }
  address
}

pub fn field_address(parent: Str, name: Str) -> Text {
  var address = if parent.is_empty() { "" } else { "{parent}." }
  for char in name.chars {
    if u8.of(Int(char)) is some(byte) and special.has(byte) { address.push('\\') }
    add_printably(edit address, char)
  }

  address
}

// Writes each control character as JSON escapes it, so that a name can't forge a line in a log.
pub fn printable(text: Str) -> Text {
  if not text.chars.any(is_control) { return text }

  var written = ""
  for char in text.chars { add_printably(edit written, char) }
  written
}

fn add_printably(edit text: Text, char: Char) {
  if not is_control(char) {
    text.push_char(char)
  } else if char < ' ' {
    text.add(json.quote("{char}").trim_chars("\""))
  } else {
    text.add("\\u{Int(char).hex(4)}")
  }
}

// Some programs end a line at Unicode's line and paragraph separators too.
fn is_control(char: Char) -> Bool { Int(char) is 0..=0x1f | 0x7f..=0x9f | 0x2028 | 0x2029 }

// Like `field_address`, for a name from a record, which may be empty or very long. Changes are told
// apart by their addresses, so no name may be written as another is, or as nothing.
pub fn member_address(parent: Str, name: Str) -> Text {
  start = shortened_parent(parent)
  if name.is_empty() { return "{start}[\"\"]" }
  address = field_address(start, shortened(name))

  // A * in a name is always escaped, so a sender can't choose one that looks like this.
  if name.size > longest_in_full { "{address}*" } else { address }
}

pub fn item_address(list: Str, key: Str) -> Text { "{list}[{key}]" }

const longest_in_full = 200

// A key or a name is repeated for every place under it, so one very long one could make a small
// update fill the memory. The hash keeps different ones apart.
pub fn shortened(text: Str) -> Text {
  if text.size <= longest_in_full { return text }
  "{text.first_bytes(32)}…{codec.hex(sha256.sha256(text))}"
}

const longest_parent = 1_000

// An address is repeated for every change under it too, and a record can nest thousands of names.
// No other address begins with a *.
fn shortened_parent(address: Str) -> Text {
  if address.size <= longest_parent { return address }
  "*{codec.hex(sha256.sha256(address))}"
}

// Claims say what a record has at a place by these definitions.

pub spec fn Path.value_at(self, record: Value, keys: [Key]) -> Value {
  if item_at(record, @lists, keys) is some(item) { field_at(item, @fields) } else { :unset }
}

pub spec fn item_at(start: Value, lists: [List<Text>], keys: [Key]) -> Value? {
  names = lists.first() else return start
  :keyed(list) = field_at(start, names) else return none
  item_at(try list.items.get(try keys.first()), lists[1..], keys[1..])
}

pub spec fn field_at(start: Value, names: [Text]) -> Value {
  name = names.last() else return start
  :object(members) = field_at(start, names[..names.size - 1]) else return :unset
  members.get(name) else :unset
}
