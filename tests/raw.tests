// A RawJson or a json.Unknown holds text, which `apply_to` keeps unless its value is changed.
import json { Json, RawJson }
import permitted { LossyRecord, Rules }
import ./helpers { raw, tree }

data Message is Json { seen: Bool = false, rest: json.Unknown }
data Letter is Json { seen: Bool = false, payload: RawJson }

test "an Unknown with a space in it doesn't block an update" {
  stored = json.decode<Message>(`{"new":{"a": 1}}`)
  expect Rules.new([]).apply_to(stored, tree(`{"seen":true}`)) == Message { ..stored, seen: true }
}

test "a fixed RawJson keeps its text, unless json.encode wouldn't" {
  (rules, update) = (Rules.new([:fixed("payload")]), tree(`{"seen":true}`))
  payload = raw(each(`"Ren\u00e9"`, `{"name":"Ren\u00e9"}`, `"\ud800"`, `{"a":1,"a":2}`))
  expect rules.apply_to(Letter { payload }, update) == Letter { seen: true, payload }
  expect rules.apply_to(Letter { payload: raw(`{"a": 1}`) }, update) fails LossyRecord {}
}
