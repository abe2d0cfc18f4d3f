// `apply_to` rebuilds a record from its JSON, which may not have all that the record does.
import format
import json { Json, RawJson }
import permitted { Rules, SkippedField }
import ./helpers { tree }

// Its JSON has only the number.
type Card { number: Int, pin: Int }

Card is StandIn {
  fn stand_in(self) -> Int { @number }
  fn from_stand_in(take number: Int) -> Card? { Card { number, pin: 0 } }
}

data Holder<T> { kept: T, count: Int = 0 }

Holder<T: Json> is Json

// Updates another field than the one that holds the value, which is fixed.
fn kept_beside_update<T: Json + Owned + Equal>(take kept: T) -> T {
  Rules.new([:fixed("kept")]).apply_to(Holder { kept }, tree(`{"count": 1}`)).kept
}

fn raw(text: Str) -> RawJson { RawJson.read_json(text) else panic("it's JSON") }

test "a fixed field doesn't lose what its stand-in leaves out" {
  expect kept_beside_update(Card { number: 1, pin: 1234 }) fails SkippedField {}
}

test "a fixed RawJson isn't rewritten" {
  payload = raw(each(`{"name":"Ren\u00e9"}`, `{"a": 1}`, `"\ud800"`))
  expect kept_beside_update(payload) fails SkippedField {}
}
