// `apply_to` rebuilds a record from its JSON, which may not have all that the record does.
import bytes
import format
import json { Json }
import permitted { LossyRecord, Misshapen, Rules }
import sorted { SortedMap, SortedSet }
import time
import uuid { Uuid }
import ./support/helpers { raw, tree }
import ./support/holder { Holder, holding }

// Its JSON has only the number.
type Card { number: Int, pin: Int }

Card is StandIn {
  fn stand_in(self) -> Int { @number }
  fn from_stand_in(take number: Int) -> Card? { Card { number, pin: 0 } }
}

// Updates another field than the one that holds the value, which is fixed.
fn kept_beside_update<T: Json + Owned + Equal>(take held: T) -> T {
  Rules.new([:fixed("held")]).apply_to(Holder { held }, tree(`{"mark": 1}`)).held
}

test "a fixed field doesn't lose what its stand-in leaves out" {
  expect kept_beside_update(Card { number: 1, pin: 1234 }) fails LossyRecord {}
}

test "a fixed RawJson isn't rewritten" {
  payload = raw(`{"a": 1}`)
  expect kept_beside_update(payload) fails LossyRecord {}
}

// Reading one changes its text.
type Shout { words: Text }

Shout is Shown, FromText {
  fn text(self) -> Text { @words }
  fn read(text: Str) -> Shout? { Shout { words: text.upper_ascii() } }
}

data Login { name: Text, hash: Text = "" }
data Open { id: Int, rest: format.Flat<Map<Text, Int>> }
data Later is Json { rest: json.Unknown }

Login is Json { skip hash }

// The value is returned as it was. The update is refused only if `is_lossy`.
fn expect_kept<T: Json + Owned + Equal + Copy>(value: T, is_lossy: Bool) {
  if is_lossy {
    expect kept_beside_update(value) fails LossyRecord {}
  } else {
    expect kept_beside_update(value) == value
  }
}

test "a field that's left out is never altered, however its type is written" (
  number: Int,
  text: Text,
  sample: json.Sample,
) {
  pin = each(0, number)
  expect_kept(Card { number, pin }, is_lossy: pin != 0)
  expect_kept([Card { number, pin }], is_lossy: pin != 0)
  expect_kept(Shout { words: text }, is_lossy: text != text.upper_ascii())
  expect_kept(Login { name: "ada", hash: text }, is_lossy: not text.is_empty())

  name = each<Text>("id", text)
  rest = format.Flat(Map.of_pairs([(name, number)]))
  expect_kept(Open { id: 1, rest }, is_lossy: name == "id")

  space = each("", " ")
  written = "[{space}{sample.tree().json()}]"
  expect_kept(raw(written), is_lossy: not space.is_empty())
  expect_kept(json.decode<Later>("\{\"new\":{written}}"), is_lossy: false)
  expect_kept(tree(written), is_lossy: false)
  expect_kept((number, text), is_lossy: false)
}

data Gauge is Json { level: F64, count: Int = 0 }

test "a NaN isn't taken for a loss" {
  after = Rules.new([:fixed("level")]).apply_to(Gauge { level: 0.0 / 0.0 }, tree(`{"count": 1}`))
  expect after.level.is_nan() and after.count == 1
}

data Cached { level: F64, cache: Text = "" }
data Wallet is Json { level: F64, count: Int, card: Card }

Cached is Json { skip cache }

test "an update can't lock a record by sending a NaN" {
  (rules, update) = (Rules.new([]), tree(`{"level":"NaN"}`))
  expect rules.apply_to(Cached { level: 1.0 }, update) fails Misshapen { record: :proposed, .. }

  after = rules.apply_to(rules.apply_to(Gauge { level: 1.0 }, update), tree(`{"count":1}`))
  expect after.level.is_nan() and after.count == 1
}

test "a NaN doesn't hide a loss" {
  stored = Wallet { level: 0.0 / 0.0, count: 0, card: Card { number: 1, pin: 1234 } }
  expect Rules.new([:fixed("card")]).apply_to(stored, tree(`{"count":1}`)) fails LossyRecord {}
}

data Metered<T> { kept: T, level: F64 = 1.0 }

Metered<T: Json> is Json

// A NaN is taken beside the value, both when it's stored and when it's sent, exactly if `is_plain`.
fn expect_nan<T: Json + Owned + Equal + Copy>(written: Str, is_plain: Bool) {
  (rules, kept) = (Rules.new([]), json.decode<Metered<T>>("\{\"kept\":{written}}").kept)
  (stored, update) = (Metered { kept, level: 0.0 / 0.0 }, tree(`{"level":"NaN"}`))
  if is_plain {
    expect rules.apply_to(stored, tree(`{"level":1}`)) == Metered { kept }
    expect rules.apply_to(Metered { kept }, update).kept == kept
  } else {
    expect rules.apply_to(stored, tree(`{"level":1}`)) fails LossyRecord {}
    expect rules.apply_to(Metered { kept }, update) fails Misshapen { record: :proposed, .. }
  }
}

// Its JSON has only the tens.
type Rough { number: Int }

Rough is Json {
  fn put_to(self, edit out: json.Out, _: format.Levels) { out.put_int(@number / 10 * 10) }

  fn get_from<I: format.Reader of json.In>(edit input: I, _: format.Levels) -> Rough? {
    Rough { number: try input.int() }
  }
}

data Rollback { rest: bytes.Unknown }
type Choice = nothing | number(Int)

test "a NaN is refused exactly if the type could lose something, at any depth" {
  expect_nan<Card>("1", is_plain: false)
  expect_nan<Map<Text, List<Card?>>>("\{}", is_plain: false)
  expect_nan<Shout>(`"A"`, is_plain: false)
  expect_nan<Rough>("10", is_plain: false)
  expect_nan<Login>(`{"name":"ada"}`, is_plain: false)
  expect_nan<Open>(`{"id":1}`, is_plain: false)
  expect_nan<json.RawJson>("1", is_plain: false)
  expect_nan<Later>("\{}", is_plain: false)
  expect_nan<Rollback>("\{}", is_plain: false)

  expect_nan<(Text, Set<Int>, Map<Int, Bool>, Choice)>(
    `["NaN",[1],[],{"number":1}]`,
    is_plain: true,
  )
  expect_nan<(json.Tree, json.Number, json.QuotedInt, i128)>(`[[1.0],1.0,"1","1"]`, is_plain: true)
  expect_nan<List<(Uuid, Moment, time.Date, time.Timestamp, time.Seconds, time.UnixSeconds)>>(
    "[]",
    is_plain: true,
  )
  expect_nan<(Deque<Int>, SortedSet<Int>, SortedMap<Int, Int>)>("[[1],[1],[]]", is_plain: true)
}

test "a record that's returned can be updated again" (number: Int) {
  (rules, stored) = (Rules.new([]), Holder { held: Rough { number: 0 } })
  update = tree(holding("{number}"))
  if number % 10 == 0 {
    expect rules.apply_to(rules.apply_to(stored, update), tree("\{}")).held == Rough { number }
  } else {
    expect rules.apply_to(stored, update) fails Misshapen { record: :proposed, .. }
  }
}
