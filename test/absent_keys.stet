// Sends null for many keys that a Map doesn't have. Each has to be told from another spelling of a
// key that it does have, which mustn't take a read of the Map's values for each.
import format
import json { Json }
import permitted { Rules }
import uuid { Uuid }
import ../tests/support/holder { holder_of, holding }

const count = 25_000

fn id(number: Int) -> Text { "\"aaaaaaaa-aaaa-4aaa-8aaa-{number.zero_pad(12)}\"" }

fn joined(size: Int, piece: fn(Int) -> Text) -> Text {
  List.filled_by(size, at => piece(at)).join(",")
}

fn object(members: [Text]) -> Text { "\{{members.join(",")}}" }
fn nulls() -> Text { joined(count, at => "{id(count + at)}:null") }
fn numbers() -> Text { "[{joined(100_000, at => "{at}")}]" }

// Each is the JSON of a T.
fn timed<T: Json + Owned + Equal>(stored: Str, sent: Str, expected: Str) -> Duration {
  (record, update) = (holder_of<T>(stored), json.parse(holding(sent)).tree())
  start = Clock.monotonic()
  after = Rules.new([]).apply_to(record, update)
  elapsed = Clock.monotonic() - start
  if after != holder_of<T>(expected) { panic("the wrong record") }
  elapsed
}

fn expect_comparable(name: Str, elapsed: Duration, usual: Duration) {
  Console.print("{name}: updated in {elapsed}, against {usual}")
  if elapsed > usual * 20 + 1s { panic("the nulls took too long") }
}

type ById = Map<Uuid, List<Int>>

fn large_first_entry() {
  (large, empty) = ("{id(0)}:{numbers()}", "{id(1)}:[]")
  (first, second, sent) = (object([large, empty]), object([empty, large]), object([nulls()]))
  usual = timed<ById>(second, sent, second)
  expect_comparable("large first entry", timed<ById>(first, sent, first), usual)
  elapsed = timed<ById>(`{}`, object([large, nulls()]), object([large]))
  expect_comparable("large new entry", elapsed, usual)
}

// A key of the caller's own, which only its reader understands.
type Code { letters: Text }

Code is Shown, FromText {
  fn text(self) -> Text { @letters }
  fn read(text: Str) -> Code? { Code { letters: text.lower_ascii() } }
}

type Filled = List<Int> where not it.is_empty()
type Address = Text where it.contains("@")
data Profile { address: Address, notes: Text, scores: Filled, by_name: Map<Text, Int> }
type Shares<K: Key> = Map<K, Int> where it.values().sum() == 100
type Full<K: Key> = Map<K, Int> where it.size <= 10_000
data Row<K: Key> { shares: Shares<K> }
data Open<K: Key> { id: Int, rest: format.Flat<Map<K, List<Int>>> }
type Tagged<K: Key> = closed | open(Open<K>)

Tagged<K: Json + Key> is Json { tag = :member("type") }

// The nulls change nothing. `Plain` has Text for T's keys, so it needs no search for them.
fn expect_quick<T: Json + Owned + Equal, Plain: Json + Owned + Equal>(
  name: Str,
  stored: Str,
  sent: Str,
) {
  expect_comparable(name, timed<T>(stored, sent, stored), timed<Plain>(stored, sent, stored))
}

fn whatever_it_holds<K: Json + Owned + Equal + Key>() {
  sent = object([nulls()])
  lists = object([joined(3, at => "{id(at)}:{numbers()}")])
  expect_quick<Map<K, List<Int>>, Map<Text, List<Int>>>("only large entries", lists, sent)
  expect_quick<Map<K, json.Tree>, Map<Text, json.Tree>>("large raw entries", lists, sent)

  tagged = object([`"type":"open","id":1`, "{id(0)}:{numbers()}"])
  expect_quick<Tagged<K>, Tagged<Text>>("a flattened Map in a case", tagged, sent)

  profile = object([
    `"address":"ada@example.com"`,
    "\"notes\":\"{"n".repeat(500_000)}\"",
    "\"scores\":{numbers()}",
    "\"by_name\":{object([joined(count, at => "{id(at)}:1")])}",
  ])

  profiles = object(["{id(0)}:{profile}"])
  expect_quick<Map<K, Profile>, Map<Text, Profile>>("a large record", profiles, sent)

  full = object([joined(10_000, at => "{id(at)}:1")])
  expect_quick<Full<K>, Full<Text>>("a full Map", full, sent)

  rows = object([joined(count, at => "\"{at}\":\{\"shares\":\{{id(0)}:100}}")])
  in_each = rows.replace("{id(0)}:100", "{id(1)}:null")
  expect_quick<Map<Text, Row<K>>, Map<Text, Row<Text>>>("many Maps with a where", rows, in_each)
}

type Long = List<Int> where it.size >= 100_000

// These two are only quick for one of Stet's own key types.
fn whatever_uuids_hold() {
  lists = object(["{id(0)}:{numbers()}"])
  expect_quick<Map<Uuid, Long>, Map<Text, Long>>("no small value", lists, object([nulls()]))

  many = object([joined(count, at => "{id(at)}:1")])
  twice = joined(count, at => "{id(count + at)}:null,{id(count + at).upper_ascii()}:null")
  expect_quick<Map<Uuid, Int>, Map<Text, Int>>("two spellings", many, object([twice]))
}

fn main() {
  large_first_entry()
  whatever_it_holds<Uuid>()
  whatever_it_holds<Code>()
  whatever_uuids_hold()
}
