// Sends null for many keys that a Map doesn't have. Each has to be told from another spelling of a
// key that it does have, which mustn't take a read of the Map's values for each.
import json { Json }
import permitted { Rules }
import uuid { Uuid }

const count = 25_000

data Holder<T> { held: T }

Holder<T: Json> is Json

fn id(number: Int) -> Text { "\"aaaaaaaa-aaaa-4aaa-8aaa-{number.zero_pad(12)}\"" }

fn joined(size: Int, piece: fn(Int) -> Text) -> Text {
  List.filled_by(size, at => piece(at)).join(",")
}

fn holding(value: Str) -> Text { "\{\"held\":{value}}" }
fn object(members: [Text]) -> Text { "\{{members.join(",")}}" }
fn nulls() -> Text { joined(count, at => "{id(count + at)}:null") }
fn numbers() -> Text { "[{joined(100_000, at => "{at}")}]" }

// Each is the JSON of a T.
fn timed<T: Json + Owned + Equal>(stored: Str, sent: Str, expected: Str) -> Duration {
  (record, update) = (json.decode<Holder<T>>(holding(stored)), json.parse(holding(sent)).tree())
  start = Clock.monotonic()
  after = Rules.new([]).apply_to(record, update)
  elapsed = Clock.monotonic() - start
  if after != json.decode<Holder<T>>(holding(expected)) { panic("the wrong record") }
  elapsed
}

fn expect_comparable(name: Str, elapsed: Duration, usual: Duration) {
  Console.print("{name}: updated in {elapsed}, against {usual}")
  if elapsed > usual * 20 + 1s { panic("the nulls took too long") }
}

type ById = Map<Uuid, List<Int>>

fn large_first_entry() {
  (large, empty) = ("{id(0)}:{numbers()}", "{id(1)}:[]")
  (first, second, sent) = (object([large, empty]), object([empty, large]), object([nulls()]))
  usual = timed<ById>(second, sent, second)
  expect_comparable("large first entry", timed<ById>(first, sent, first), usual)
  elapsed = timed<ById>(`{}`, object([large, nulls()]), object([large]))
  expect_comparable("large new entry", elapsed, usual)
}

fn main() { large_first_entry() }
