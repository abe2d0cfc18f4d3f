// A Map's key may have several spellings, and clearing its entry must never silently do nothing.
import format
import json { Json }
import permitted { Rules }
import time
import uuid { Uuid }
import ./support/helpers { tree, verdict }
import ./support/holder { Holder, holder_of, holding }

const no_rules = Rules.new([])
const stored_id = "aaaaaaaa-aaaa-4aaa-8aaa-aaaaaaaaaaaa"

data Access is Json { grants: Map<Uuid, Int> }

fn grant(id: Str, value: Str) -> Text { "\{\"grants\":\{\"{id}\":{value}}}" }

test "clearing an entry under another spelling is refused, as setting it is" {
  stored = json.decode<Access>(grant(stored_id, "1"))
  expect no_rules.apply_to(stored, tree(grant(stored_id, "null"))).grants.is_empty()

  capitals = stored_id.upper_ascii()
  expect no_rules.apply_to(stored, tree(grant(capitals, "null"))) fails json.Error { .. }

  name = each<Text>(capitals, stored_id[1..])
  expect verdict([], stored, grant(name, "null")) == verdict([], stored, grant(name, "2"))

  other = grant("bbbbbbbb-bbbb-4bbb-8bbb-bbbbbbbbbbbb", "null")
  expect no_rules.apply_to(stored, tree(other)) == stored
}

type Letter = a | b | c
data Name { letter: Letter, is_capital: Bool }

fn Letter.id(self) -> Text { stored_id.replace("a", @name) }

fn Name.text(self) -> Text {
  if @is_capital { @letter.id().upper_ascii() } else { @letter.id() }
}

// A key of the caller's own, which only the record's reader understands.
type Code { id: Uuid }

Code is Shown, FromText {
  fn text(self) -> Text { "{@id}" }
  fn read(text: Str) -> Code? { Code { id: try Uuid.read(text) } }
}

data Grant { note: Text? }
data Noted { note: Text? } where note == "x"
type AtMostOne<K: Key> = Map<K, Grant> where it.size <= 1
type AtMostTwo<K: Key> = Map<K, Grant> where it.size <= 2
data Team<K: Key> { id: Int, grants: Map<K, Grant> }
data Open<K: Key> { note: Text?, grants: format.Flat<Map<K, Grant>> }
type Tagged<K: Key> = closed | open(Open<K>)

Tagged<K: Json + Key> is Json { tag = :member("type") }

// `written` is the JSON of a T, with ENTRIES for those of the Map that it holds.
fn expect_cleared<T: Json + Owned + Equal>(written: Str, held: Set<Letter>, names: Set<Name>) {
  rules = Rules.new(if written.starts_with("[") { [:keyed("held", "id")] } else { [] })
  stored = holder_of<T>(with_entries(written, held.map(key => key.id()), `{"note":"x"}`))
  sent = names.map(name => name.text())
  kept = held.filter(letter => not names.has(Name { letter, is_capital: false }))
  update = tree(holding(with_entries(written, sent, "null")))
  if names.any(name => kept.has(name.letter)) {
    inside = tree(holding(with_entries(written, sent, `{"note":null}`)))
    expect rules.apply_to(stored, update) fails json.Error { .. }
    expect rules.apply_to(stored, inside) fails json.Error { .. }
  } else {
    expect rules.apply_to(stored, update)
      == holder_of<T>(with_entries(written, kept.map(key => key.id()), `{"note":"x"}`))
  }
}

fn with_entries(written: Str, names: [Text], value: Str) -> Text {
  entries = names.map(name => "\"{name}\":{value}").join(",")
  written.replace("ENTRIES", entries).replace(",}", "}")
}

test "an update is refused exactly if an entry that it clears would still be there" (
  held: Set<Letter>,
  names: Set<Name>,
) {
  expect_cleared_anywhere<Uuid>(held, names)
  expect_cleared_anywhere<Code>(held, names)
}

fn expect_cleared_anywhere<K: Json + Owned + Equal + Key>(held: Set<Letter>, names: Set<Name>) {
  expect_cleared<Map<K, Grant>>(`{ENTRIES}`, held, names)
  expect_cleared<Map<K, Noted>>(`{ENTRIES}`, held, names)
  expect_cleared<Map<Text, Map<K, Grant>?>>(`{"x":{ENTRIES},"y":{ENTRIES}}`, held, names)
  expect_cleared<Tagged<K>>(`{"type":"open","note":null,ENTRIES}`, held, names)
  expect_cleared<List<Team<K>>>(`[{"id":1,"grants":{}},{"id":2,"grants":{ENTRIES}}]`, held, names)
  if held.size <= 1 { expect_cleared<AtMostOne<K>>(`{ENTRIES}`, held, names) }
  if held.size <= 2 { expect_cleared<AtMostTwo<K>>(`{ENTRIES}`, held, names) }
}

test "a Map that's written as pairs has no names to clear" (held: Map<Letter, Int>) {
  expect (verdict([], Holder { held }, `{"held":{"a":null}}`) == "accepted") == held.is_empty()
}

type Limits = by_tier(Map<Int, Int>) | flat(Int)

Limits is Json { tag = :untagged }

test "nor has one that's in an untagged variant" {
  stored = Holder { held: Limits.by_tier(Map.of_pairs([(1, 5)])) }
  expect no_rules.apply_to(stored, tree(`{"held":{"1":null}}`)) fails json.Error { .. }
}

type Id = distinct Uuid

test "a name that isn't a key is refused among any number that are, whatever the key's type" {
  others = List.filled_by(20, at => stored_id[..34] + at.zero_pad(2))
  (at, name) = (each(0, 7, 20), each<Text>("x", stored_id.upper_ascii()))
  update = holding(with_entries(`{ENTRIES}`, others[..at] + [name] + others[at..], "null"))
  stored = with_entries(`{ENTRIES}`, [stored_id], "1")
  expected =
    verdict([], holder_of<Map<Uuid, Int>>(stored), holding(with_entries(`{ENTRIES}`, [name], "2")))
  expect expected != "accepted"
  expect verdict([], holder_of<Map<Uuid, Int>>(stored), update) == expected
  expect verdict([], holder_of<Map<Id, Int>>(stored), update) == expected
  expect no_rules.apply_to(holder_of<Map<Code, Int>>(stored), tree(update)) fails json.Error { .. }
}

test "a number or a date is a key in any spelling that its type reads" {
  numbers = Holder { held: Map.of_pairs<i128, Int>([(1, 5)]) }
  dates = holder_of<Map<time.Date, Int>>(`{"2027-01-07":5}`)
  expect verdict([], numbers, `{"held":{"2":null,"+2":null}}`) == "accepted"
  expect verdict([], dates, `{"held":{"2027-01-08":null}}`) == "accepted"
  expect no_rules.apply_to(numbers, tree(`{"held":{"+1":null}}`)) fails json.Error { .. }
  expect no_rules.apply_to(dates, tree(`{"held":{"2027-02-30":null}}`)) fails json.Error { .. }
}
