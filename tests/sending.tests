// `apply_to` stores the value that's sent, even if that's written with a null.
import json { Json, Tree }
import permitted { Rules }
import ./support/helpers { tree, verdict }
import ./support/holder { holder_of, holding }
import ./support/values_with_none { Bit, Nones, setting }

// The JSON of the field afterward.
fn updated<T: Json + Owned + Equal>(stored: Str, sent: Str) -> Text {
  record = Rules.new([]).apply_to(holder_of<T>(stored), tree(holding(sent)))
  json.encode(record).trim_prefix(`{"held":`).trim_suffix(`,"mark":0}`)
}

type Event = opened(Text?) | closed(Text?)
type State = open | closed(Text?)
data Seat { n: Int, owner: Text? = "desk" }

test "a list without a key takes exactly what's sent" {
  expect updated<List<Event>>(`[{"opened":null},{"closed":null}]`, `[{"closed":null}]`)
    == `[{"closed":null}]`
  expect updated<List<Map<Text, Int?>>>(`[{"ann":null}]`, `[{"bob":null}]`) == `[{"bob":null}]`
  expect updated<List<Seat>>(`[{"n":1,"owner":null}]`, `[{"n":1}]`) == `[{"n":1,"owner":"desk"}]`
}

test "a fixed list refuses an item that holds another none" {
  stored = holder_of<List<Map<Text, Int?>>>(`[{"ann":null}]`)
  expect verdict([:fixed("held")], stored, holding(`[{"bob":null}]`)) == "held is fixed"
}

test "a case that holds none takes effect" {
  expect updated<State>(`"open"`, `{"closed":null}`) == `{"closed":null}`
}

test "a case that holds none doesn't replace one that isn't cleared" {
  expect updated<Event>(
    `{"opened":"x"}`,
    each(`{"closed":null}`, `{"closed":"y"}`),
  ) fails json.Error { .. }
  expect updated<Event>(`{"opened":"x"}`, `{"opened":null,"closed":"y"}`) == `{"closed":"y"}`
}

test "any list without a key becomes the one that's sent" (was: Nones, now: Nones) {
  for field in ["pairs", "set", "events", "shifts", "seats", "tuple"] {
    expect Rules.new([]).apply_to(was.only(field), setting(field, now.written(field)))
      == now.only(field)
  }
}

test "so does a list in a raw value" {
  lists = [`[{}]`, `[{"a":null}]`, `[{"b":null}]`, `[[{"a":{"b":null}}]]`, `[[{"a":{}}]]`]
  (was, now, place) = (each(lists), each(lists), each("LIST", `{"in":LIST}`))
  expect updated<Tree>(place.replace("LIST", was), place.replace("LIST", now))
    == place.replace("LIST", now)
}

type Job = idle | opened(Int?) | closed(Int?) | paid(Int) | other(json.Unknown)
type Outer = nothing | inner(Job)
data Row { id: Int = 0, job: Job = :idle }

// Sending the case with none has to end as sending it with a 7 does. `stored` and `place` are the
// JSON of a T, and `place` has JOB for what's sent.
fn expect_like_a_value<T: Json + Owned + Equal>(stored: Str, place: Str, sent: Str) {
  with_value = updated<T>(stored, place.replace("JOB", sent)) catch json.Error(_) { "refused" }
  update = place.replace("JOB", sent.replace("7", "null"))
  with_none = updated<T>(stored, update) catch json.Error(_) { "refused" }
  expect with_none == with_value.replace("7", "null")
}

test "a case that holds none takes effect just where one with a value would" (held: Bit?) {
  value = if held is some(bit) { "{bit}" } else { "null" }
  (old, case) =
    (each("idle", "opened", "closed", "paid", "later"), each("opened", "closed", "later"))
  was = match old {
    "idle" => `"idle"`
    "paid" => `{"paid":1}`
    else => "\{\"{old}\":{value}}"
  }

  clear = if old != case and old != "idle" and each(true, false) { "\"{old}\":null," } else { "" }
  sent = "\{{clear}\"{case}\":7}"
  expect_like_a_value<Job>(was, "JOB", sent)
  expect_like_a_value<Job?>(each<Text>(was, "null"), "JOB", "\{\"{case}\":7}")
  expect_like_a_value<Map<Text, Job>>(`{"a":` + was + "}", `{"a":JOB}`, sent)
  expect_like_a_value<Outer>(`{"inner":` + was + "}", `{"inner":JOB}`, sent)
}

test "a case that holds none creates what it's in, as one with a value does" {
  sent = each(`{"closed":7}`, `{"later":7}`)
  expect_like_a_value<Map<Text, Job>>(`{}`, `{"a":JOB}`, sent)
  expect_like_a_value<Map<Text, Row>>(`{}`, `{"a":{"job":JOB}}`, sent)
  expect_like_a_value<Map<Text, Row?>>(`{"a":null}`, `{"a":{"job":JOB}}`, sent)
  expect_like_a_value<Outer>(`"nothing"`, `{"inner":JOB}`, sent)
}

test "a case that holds none and doesn't fit isn't taken for a forbidden removal" {
  expect Rules.new([:fixed("held")]).apply_to(
    holder_of<Event>(`{"opened":"x"}`),
    tree(holding(`{"closed":null}`)),
  ) fails json.Error { .. }
}
