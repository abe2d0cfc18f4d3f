// Whether a type writes its defaults makes no difference to the rules.
import format
import json { Json }
import permitted { Forbidden, Rule, Rules, equals, is_unset }
import time
import ./support/helpers { tree }
import ./support/holder { Holder, holder_of }

type Small = Int where -1 <= it <= 1
type Stage = not_begun | done
type Price = Decimal(2)

Stage is Json { casing = :kebab }

// These two have the same fields.
data Full {
  n: Small = 0,
  text: Text = "a",
  flag: Bool = true,
  big: u64 = 1,
  huge: i128 = 1,
  price: Price = 1.50,
  ratio: F32 = 0.1,
  stage: Stage = :not_begun,
  at: Moment = Moment.epoch(),
  seconds: time.Seconds = time.Seconds(1500ms),
  ms: time.Milliseconds = time.Milliseconds(1500us),
  list: List<Int> = [],
  begun: List<Int> = [1],
  bytes: List<u8> = [],
  letters: List<Ascii> = [],
  set: Set<Int> = Set(),
  names: Map<Text, Int> = Map(),
  pairs: Map<Int, Int> = Map(),
}

data Terse {
  n: Small = 0,
  text: Text = "a",
  flag: Bool = true,
  big: u64 = 1,
  huge: i128 = 1,
  price: Price = 1.50,
  ratio: F32 = 0.1,
  stage: Stage = :not_begun,
  at: Moment = Moment.epoch(),
  seconds: time.Seconds = time.Seconds(1500ms),
  ms: time.Milliseconds = time.Milliseconds(1500us),
  list: List<Int> = [],
  begun: List<Int> = [1],
  bytes: List<u8> = [],
  letters: List<Ascii> = [],
  set: Set<Int> = Set(),
  names: Map<Text, Int> = Map(),
  pairs: Map<Int, Int> = Map(),
}

Full is Json
Terse is Json { omits_defaults = true }

// The new record, written with all its defaults, or else the message of the refusal.
fn outcome<T: Json + Owned + Equal>(rule: Rule, stored: Str, update: Str) -> Text {
  after = Rules.new([rule]).apply_to(json.decode<T>(stored), tree(update)) catch e { return "{e}" }
  json.encode(json.decode<Full>(json.encode(after)))
}

// A record that has this field from `drawn`, or with `is_default` has its default.
fn only(name: Str, drawn: Full, is_default: Bool) -> Text {
  value = tree(json.encode(if is_default { Full {} } else { drawn })).get(name) else :null
  json.from_members([(name, value)]).json()
}

test "a field of any kind is judged alike whether or not its default is written" (
  was: Full,
  now: Full,
  from_default: Bool,
  to_default: Bool,
) {
  :object(defaults) = tree(json.encode(Full {})) else panic("a record is an object")
  for at, name in defaults.names {
    (stored, update) = (only(name, was, from_default), only(name, now, to_default))
    rules: List<Rule> = [
      :fixed(name),
      :write_once(name),
      :increasing(name),
      :append_only(name),
      :frozen_when("", equals(name, defaults.values[at])),
      :frozen_when("", is_unset(name)),
    ]

    for rule in rules {
      expect outcome<Terse>(rule, stored, update) == outcome<Full>(rule, stored, update)
    }
  }
}

data Count { n: Small = 0 }
data Flattened { own: Int = 0, inner: format.Flat<Count> }
data Entries { own: Int = 0, rest: format.Flat<Map<Text, Count>> }
type Named = empty | one(Count) | two(Int, Count)
type Tagged = empty | one(Count)
type Untagged = number(Int) | one(Count)
type Masked { count: Count }
data Chain { count: Count, next: Box<Chain>? }

Count is Json { omits_defaults = true }
Tagged is Json { tag = :member("type") }
Untagged is Json { tag = :untagged }

Masked is StandIn {
  fn stand_in(self) -> Count { @count }
  fn from_stand_in(take count: Count) -> Masked? { Masked { count } }
}

// `written` is the JSON of a T, with N for the number in the Count that it holds.
fn expect_seen<T: Json + Owned + Equal>(written: Str, n: Small) {
  held = written.replace("N", "{n}")
  stored = holder_of<T>(held)
  rules = Rules.new([:frozen_when("mark", equals("held", tree(held)))])
  expect rules.apply_to(stored, tree(`{"mark": 1}`)) fails Forbidden { .. }
  expect rules.apply_to(stored, tree(`{}`)) == stored
}

test "a default is seen wherever its record is held" {
  n = each(0, 1)
  expect_seen<Count?>(`{"n":N}`, n)
  expect_seen<Frozen<Count>>(`{"n":N}`, n)
  expect_seen<List<List<Count>>>(`[[{"n":N}]]`, n)
  expect_seen<[Count; 1]>(`[{"n":N}]`, n)
  expect_seen<Set<Count>>(`[{"n":N}]`, n)
  expect_seen<(Int, Count)>(`[7,{"n":N}]`, n)
  expect_seen<Map<Text, Count>>(`{"a":{"n":N}}`, n)
  expect_seen<Map<Int, Count>>(`[[7,{"n":N}]]`, n)
  expect_seen<Flattened>(`{"own":7,"n":N}`, n)
  expect_seen<Entries>(`{"own":7,"a":{"n":N}}`, n)
  expect_seen<List<Named>>(`["empty",{"one":{"n":N}},{"two":[7,{"n":N}]}]`, n)
  expect_seen<List<Tagged>>(`[{"type":"empty"},{"type":"one","n":N}]`, n)
  expect_seen<List<Untagged>>(`[7,{"n":N}]`, n)
  expect_seen<Masked>(`{"n":N}`, n)
  expect_seen<json.AsText<Count>>(`{"n":N}`, n)
  expect_seen<Chain>(`{"count":{"n":N},"next":{"count":{"n":N}}}`, n)
}

test "an item whose key is its default is paired" {
  rules = Rules.new([:keyed("held", "n"), :fixed("held[].n")])
  stored = Holder<List<Count>> { held: [Count {}, Count { n: 1 }] }
  expect rules.apply_to(stored, tree(`{"held": [{"n": 1}, {"n": 0}]}`)).held
    == stored.held.reversed()
  expect rules.apply_to(stored, tree(`{"held": [{"n": 1}]}`)) fails Forbidden { .. }
}
