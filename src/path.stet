// Says which part of a record a rule is about, as in "owner.email". The empty path is the whole
// record.
import ./value { Value }

pub data Path { fields: List<Text> }

// A name needs a backslash before each of these. A path has no wildcards, and a * is refused so
// that one isn't taken for a field that no record has.
const special = ascii_set(`.[]*\`)

pub fn Path.parse(text: Str) -> Path? {
  var path = Path { fields: [] }, name = "", is_escaped = false
  if text.is_empty() { return path }

  for char in text.chars {
    if is_escaped {
      if not is_special(char) { return none }
      name.push_char(char)
      is_escaped = false
    } else if char == '\\' {
      is_escaped = true
    } else if char == '.' and not name.is_empty() {
      path.fields.push(replace(edit name, ""))
    } else if is_special(char) {
      return none
    } else {
      name.push_char(char)
    }
  }

  if is_escaped or name.is_empty() { return none }
  path.fields.push(name)
  path
}

fn is_special(char: Char) -> Bool { u8.of(Int(char)) is some(byte) and special.has(byte) }

pub fn Path.value_in(self, record: Value) -> read Value {
  from record

  var found: read Value = record
  for name in @fields { found = found.field(name) }
  found
}

// Writes the path as it's shown to whoever sent the update.
pub fn Path.address(self) -> Text {
  var address = ""
  for name in @fields { add_field(edit address, name) }
  address
}

pub fn add_field(edit address: Text, name: Str) {
  if not address.is_empty() { address.push('.') }
  for char in name.chars {
    if is_special(char) { address.push('\\') }
    address.push_char(char)
  }
}
