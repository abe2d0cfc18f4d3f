// Finds where each value is in a JSON text. json's own readers don't say how a string or a name was
// spelled, or where it is.
import json
import ../core/value { max_levels }

// The value is at `start..end`. If it's an object's member, its name and colon begin at `label`.
pub data Span { label: Size, start: Size, end: Size, parts: List<Span> = [] }

// The text has to be valid JSON.
pub fn Span.of(text: Str) -> Span { span_at(text, 0, 0) }

pub fn Span.without_parts(self) -> Span { Span { label: @label, start: @start, end: @end } }

// Returns the position in `parts` of each of an object's members. A repeated name has its last.
pub fn Span.positions(self, text: Str) -> Map<Text, Size> {
  var positions = Map<Text, Size>()
  for at, part in @parts {
    name = json.unquote(text[part.label..string_end(text, part.label)])
    positions[name else panic("a member has a name")] = at
  }

  positions
}

const between_values = ascii_set(" \t\r\n,:")
const in_word = ascii_set_where(c => c is 'a'..='z' | '0'..='9' | 'E' | '+' | '-' | '.')

fn span_at(text: [u8], label: Size, start: Size) -> Span {
  if text[start] == '"' { return Span { label, start, end: string_end(text, start) } }

  // allow(deep-input): a raw value may be as deep as any JSON that the package takes.
  if text[start] is '[' | '{' { return container_at(text, label, start) }
  Span { label, start, end: text.skip(start + 1, in_word) }
}

fn container_at(text: [u8], label: Size, start: Size) -> Span {
  max_depth max_levels

  var parts = List<Span>(), at: Size = text.skip(start + 1, between_values)
  while text[at] is not ']' | '}' {
    value = if text[start] == '{' { text.skip(string_end(text, at), between_values) } else { at }
    part = span_at(text, at, value)
    at = text.skip(part.end, between_values)
    parts.push(part)
  }

  Span { label, start, end: at + 1, parts }
}

fn string_end(text: [u8], start: Size) -> Size {
  var at: Size = start + 1
  while text[at] != '"' {
    at += if text[at] == '\\' { 2 } else { 1 }
  }

  at + 1
}
