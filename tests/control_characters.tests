// A name from outside can't put a line break, or any other control character, in a log.
import json { Json }
import permitted { Rule }
import ./support/helpers { applied, verdict, violations }

test "a line break in a name is written as JSON escapes it" {
  expect applied([:fixed("")], `{}`, `{"a\nb":1}`) == `a\nb can't change, since the record is fixed`
  expect applied([:fixed("")], `{}`, `{"a\\nb":1}`)
    == `a\\nb can't change, since the record is fixed`
}

type Code = u32 where it <= 0xa0

fn name_of(codes: [Code]) -> Text {
  codes.map(code => "{Char.of(code) else panic("it's a character")}").join("")
}

// The last two aren't control characters, but some programs end a line at them.
fn is_one_line(message: Str) -> Bool {
  message.char_list().all(char => Int(char) is not 0..=0x1f | 0x7f..=0x9f | 0x2028 | 0x2029)
}

data Empty is Json {}

// Each kind of refusal, with the name in each place that its message can have one.
fn messages(name: Str) -> List<Text> {
  var path: Text = name
  for special in [`\`, ".", "[", "]", "*"] { path = path.replace(special, `\` + special) }

  keyed: List<Rule> = [:keyed(path, name), :fixed("")]
  cases: List<(List<Rule>, Str, Str)> = [
    ([:fixed("")], `{}`, `{NAME:1}`),
    ([:fixed(path)], `{NAME:{}}`, `{NAME:{NAME:1}}`),
    (keyed, `{NAME:[]}`, `{NAME:[{NAME:NAME}]}`),
    (keyed, `{}`, `{NAME:{"remove":[NAME]}}`),
    (keyed, `{}`, `{NAME:[{}]}`),
    ([:fixed("{path}.")], `{}`, `{}`),
  ]

  quoted = json.quote(name)
  [verdict([], Empty {}, "\{{quoted}:1}")] + cases.map(((rules, stored, update)) => {
    applied(rules, stored.replace("NAME", quoted), update.replace("NAME", quoted))
  })
}

test "every refusal is one line, whatever a name holds" (codes: List<Code>) {
  name = "<{name_of(codes)}{each("", "\u{2028}", "\u{2029}")}"
  for message in messages(name) { expect message.contains("<") and is_one_line(message) }
}

test "each control character is written as JSON escapes it" {
  name = name_of([Code(each(each(0..=0x1f), each(0x7f..=0x9f)))])
  [listed] = violations([:fixed("")], `{}`, "\{{json.quote(name)}:1}") else panic("one was added")
  path = listed.trim_suffix(": fixed")
  expect json.unquote("\"{path}\"") == name and is_one_line(path)
  if name.bytes[0] < 0x20 { expect "\"{path}\"" == json.quote(name) }
}

test "a name isn't taken for one that's spelled as its escape is" (codes: List<Code>) {
  name = "\n{name_of(codes)}"
  [listed] = violations([:fixed("")], `{}`, "\{{json.quote(name)}:1}") else panic("one was added")
  twin = listed.trim_suffix(": fixed")
  expect violations([:fixed("")], `{}`, "\{{json.quote(name)}:1,{json.quote(twin)}:1}").size == 2
}
