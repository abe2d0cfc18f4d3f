// `apply_to` stores the value that's sent, even if that's written with a null.
import json { Json }
import permitted { Rules }
import ./helpers { tree, verdict }

data Holder<T> { held: T }

Holder<T: Json> is Json

fn holding<T: Json + Owned>(value: Str) -> Holder<T> { json.decode<Holder<T>>(sending(value)) }
fn sending(value: Str) -> Text { "\{\"held\":{value}}" }

// The JSON of the field afterward.
fn updated<T: Json + Owned + Equal>(stored: Str, sent: Str) -> Text {
  record = Rules.new([]).apply_to(holding<T>(stored), tree(sending(sent)))
  json.encode(record).trim_prefix(`{"held":`).trim_suffix("}")
}

type Event = opened(Text?) | closed(Text?)
type State = open | closed(Text?)
data Seat { n: Int, owner: Text? = "desk" }

test "a list without a key takes exactly what's sent" {
  expect updated<List<Event>>(`[{"opened":null},{"closed":null}]`, `[{"closed":null}]`)
    == `[{"closed":null}]`
  expect updated<List<Map<Text, Int?>>>(`[{"ann":null}]`, `[{"bob":null}]`) == `[{"bob":null}]`
  expect updated<List<Seat>>(`[{"n":1,"owner":null}]`, `[{"n":1}]`) == `[{"n":1,"owner":"desk"}]`
}

test "a fixed list refuses an item that holds another none" {
  stored = holding<List<Map<Text, Int?>>>(`[{"ann":null}]`)
  expect verdict([:fixed("held")], stored, sending(`[{"bob":null}]`)) == "held is fixed"
}

test "a case that holds none takes effect" {
  expect updated<State>(`"open"`, `{"closed":null}`) == `{"closed":null}`
}

test "a case that holds none doesn't replace one that isn't cleared" {
  expect updated<Event>(
    `{"opened":"x"}`,
    each(`{"closed":null}`, `{"closed":"y"}`),
  ) fails json.Error { .. }
  expect updated<Event>(`{"opened":"x"}`, `{"opened":null,"closed":"y"}`) == `{"closed":"y"}`
}
