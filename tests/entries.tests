// A Map's key may have several spellings, and clearing its entry must never silently do nothing.
import format
import json { Json }
import permitted { Rules }
import uuid { Uuid }
import ./helpers { tree, verdict }

const no_rules = Rules.new([])
const stored_id = "aaaaaaaa-aaaa-4aaa-8aaa-aaaaaaaaaaaa"

data Access is Json { grants: Map<Uuid, Int> }

fn grant(id: Str, value: Str) -> Text { "\{\"grants\":\{\"{id}\":{value}}}" }

test "clearing an entry under another spelling is refused, as setting it is" {
  stored = json.decode<Access>(grant(stored_id, "1"))
  expect no_rules.apply_to(stored, tree(grant(stored_id, "null"))).grants.is_empty()

  capitals = stored_id.upper_ascii()
  expect no_rules.apply_to(stored, tree(grant(capitals, "null"))) fails json.Error { .. }

  name = each<Text>(capitals, stored_id[1..])
  expect verdict([], stored, grant(name, "null")) == verdict([], stored, grant(name, "2"))

  other = grant("bbbbbbbb-bbbb-4bbb-8bbb-bbbbbbbbbbbb", "null")
  expect no_rules.apply_to(stored, tree(other)) == stored
}

type Letter = a | b | c
data Name { letter: Letter, is_capital: Bool }

fn Letter.id(self) -> Text { stored_id.replace("a", @name) }

fn Name.text(self) -> Text {
  if @is_capital { @letter.id().upper_ascii() } else { @letter.id() }
}

data Grant { note: Text? }
type Grants = Map<Uuid, Grant>
type AtMostOne = Grants where it.size <= 1
type AtMostTwo = Grants where it.size <= 2
data Holder<T> { held: T }
data Team { id: Int, grants: Grants }
data Open { note: Text?, grants: format.Flat<Grants> }
type Tagged = closed | open(Open)

Holder<T: Json> is Json
Tagged is Json { tag = :member("type") }

// `written` is the JSON of a T, with ENTRIES for those of the Map that it holds.
fn expect_cleared<T: Json + Owned + Equal>(written: Str, held: Set<Letter>, names: Set<Name>) {
  rules = Rules.new(if written.starts_with("[") { [:keyed("held", "id")] } else { [] })
  stored = json.decode<Holder<T>>(holding(written, held.map(key => key.id()), `{"note":"x"}`))
  sent = names.map(name => name.text())
  kept = held.filter(letter => not names.has(Name { letter, is_capital: false }))
  if names.any(name => kept.has(name.letter)) {
    expect rules.apply_to(stored, tree(holding(written, sent, "null"))) fails json.Error { .. }
    expect rules.apply_to(stored, tree(holding(written, sent, `{"note":null}`))) fails json.Error {
      ..,
    }
  } else {
    expect rules.apply_to(stored, tree(holding(written, sent, "null")))
      == json.decode<Holder<T>>(holding(written, kept.map(key => key.id()), `{"note":"x"}`))
  }
}

fn holding(written: Str, names: [Text], value: Str) -> Text {
  entries = names.map(name => "\"{name}\":{value}").join(",")
  "\{\"held\":{written.replace("ENTRIES", entries).replace(",}", "}")}}"
}

test "an update is refused exactly if an entry that it clears would still be there" (
  held: Set<Letter>,
  names: Set<Name>,
) {
  expect_cleared<Grants>(`{ENTRIES}`, held, names)
  expect_cleared<Map<Text, Grants?>>(`{"x":{ENTRIES},"y":{ENTRIES}}`, held, names)
  expect_cleared<Tagged>(`{"type":"open","note":null,ENTRIES}`, held, names)
  expect_cleared<List<Team>>(`[{"id":1,"grants":{}},{"id":2,"grants":{ENTRIES}}]`, held, names)
  if held.size <= 1 { expect_cleared<AtMostOne>(`{ENTRIES}`, held, names) }
  if held.size <= 2 { expect_cleared<AtMostTwo>(`{ENTRIES}`, held, names) }
}

test "a Map that's written as pairs has no names to clear" (held: Map<Letter, Int>) {
  expect (verdict([], Holder { held }, `{"held":{"a":null}}`) == "accepted") == held.is_empty()
}

type Limits = by_tier(Map<Int, Int>) | flat(Int)

Limits is Json { tag = :untagged }

test "nor has one that's in an untagged variant" {
  stored = Holder { held: Limits.by_tier(Map.of_pairs([(1, 5)])) }
  expect no_rules.apply_to(stored, tree(`{"held":{"1":null}}`)) fails json.Error { .. }
}
