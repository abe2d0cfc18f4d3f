// An update is always in the current version of a saved type, so nothing in it is upgraded.
import json { Json }
import permitted { Forbidden, Rule, Rules, equals }
import ./support/helpers { tree }

data Stock { items: List<Item> }
data Item { name: Text, price: Int }  // The price is in cents.
data ItemV1 { name: Text, price: u32 }

Stock is Json { is_saved = true }
ItemV1 is Json

Item is Json {
  version = 2
  fn upgrade(take old: ItemV1) -> Item { Item { name: old.name, price: Int(old.price) * 100 } }
}

const stock = Stock { items: [Item { name: "tea", price: 300 }] }
const by_name = Rules.new([:keyed("items", "name")])

test "a price is stored as it's sent" {
  expect by_name.apply_to(stock, tree(`{"items":{"add":[{"name":"jam","price":350}]}}`)).items
    == [Item { name: "tea", price: 300 }, Item { name: "jam", price: 350 }]
}

test "a list can be sent again, with or without the current version" {
  rules = Rules.new(each<List<Rule>>([], [:fixed("items")]))
  update = each(
    `{"items":[{"name":"tea","price":300}]}`,
    `{"items":[{"stet_version":2,"name":"tea","price":300}]}`,
  )

  expect rules.apply_to(stock, tree(update)) == stock
}

test "any other version is refused" {
  update = `{"items":{"change":[{"name":"tea","stet_version":N}]}}`
  expect by_name.apply_to(stock, tree(update.replace("N", each("1", "null")))) fails json.Error {
    path: "items[0].stet_version",
    ..,
  }
}

test "a condition's value doesn't need a version" {
  rules = Rules.new([:frozen_when("items", equals("items", stock.items))])
  expect rules.apply_to(stock, tree(`{"items":[]}`)) fails Forbidden { .. }
}

data Bill { status: Text, customer: Client? }
data Client { phone: Text? }
data ClientV1 is Json { tel: Text? }

Bill is Json { is_saved = true }

Client is Json {
  version = 2
  fn upgrade(take old: ClientV1) -> Client { Client { phone: old.tel } }
}

test "a version doesn't keep an object from being created or removed for an editable field" {
  rules = Rules.new([:frozen_when("", equals("status", "paid")), :editable("customer.phone")])
  bill = Bill { status: "paid", customer: none }
  created = rules.apply_to(bill, tree(`{"customer":{"phone":"2"}}`))
  expect created == Bill { ..bill, customer: Client { phone: "2" } }
  expect rules.apply_to(created, tree(`{"customer":null}`)) == bill
}

// The rest compare a saved type with a twin that has no versions.

type Small = Int where 0 <= it <= 2
data Bare is Json { id: Small, n: Small? }
data Third { id: Small, n: Small? }
data Second { id: Small }

Second is Json {
  version = 2
  fn upgrade(take _old: ItemV1) -> Second { Second { id: 0 } }
}

Third is Json {
  version = 3
  fn upgrade(take old: Second) -> Third { Third { id: old.id, n: 2 } }
}

type Named<T> = empty | one(T)
type Tagged<T> = empty | one(T)

data Places<T: Key> {
  field: T,
  optional: T?,
  list: List<T>,
  set: Set<T>,
  entries: Map<Bool, T>,
  by_name: Map<Text, T>,
  named: Named<T>,
  tagged: Tagged<T>,
  keyed: List<T>,
}

data Saved { held: Places<Third>, mark: Int = 0 }
data Twin is Json { held: Places<Bare>, mark: Int = 0 }

Saved is Json { is_saved = true }
Tagged<T: Json> is Json { tag = :member("type") }

// Only the outermost type says whether versions are written, so this leaves them out.
data Envelope<T> { record: T }

Envelope<T: Json> is Json

fn outcome<T: Json + Owned + Equal>(rules: [Rule], stored: Twin, update: Str) -> Text {
  envelope = json.decode<Envelope<T>>("\{\"record\":{json.encode(stored)}}")
  record = envelope.record
  after = Rules.new(rules).apply_to(record, tree(update)) catch e {
    return if e is Forbidden(refusal) { json.encode_deep(refusal.violations) } else { "{e}" }
  }

  json.encode(Envelope { record: after })
}

fn twin(take held: Places<Bare>) -> Twin {
  held.keyed = Map.of(held.keyed, item => (item.id, item)).values()
  Twin { held }
}

// Cuts the text before the first field of each record. A Map's key may be "id" too.
fn pieces_of(text: Str) -> List<Text> {
  var marked: Text = text
  for id in 0..=2 { marked = marked.replace("\"id\":{id}", "\n\"id\":{id}") }
  marked.lines().map(line => copy line)
}

test "versions make no difference to any answer, wherever their records are held" (
  was: Places<Bare>,
  now: Places<Bare>,
) {
  (stored, sent) = (twin(was), json.encode(twin(each(was, now))))
  versioned = json.decode<Envelope<Saved>>("\{\"record\":{json.encode(stored)}}").record
  for rule in [Rule.editable("mark"), Rule.fixed("held"), Rule.append_only("held.keyed")] {
    rules: List<Rule> = [:keyed("held.keyed", "id"), rule]
    expected = outcome<Twin>(rules, stored, sent)
    expect outcome<Saved>(rules, stored, sent) == expected
    expect outcome<Saved>(rules, stored, pieces_of(sent).join(`"stet_version":3,`)) == expected
  }

  conditions = [equals("", stored), equals("", versioned), equals("held.list", versioned.held.list)]
  for condition in conditions {
    expect outcome<Saved>([:frozen_when("mark", condition)], stored, `{"mark":1}`)
      == outcome<Twin>([:fixed("mark")], stored, `{"mark":1}`).replace("fixed", "frozen")
  }
}

test "a version that isn't the current one is refused in any record" (
  was: Places<Bare>,
  place: Size,
) {
  (stored, version) = (twin(was), each("1", "2", "4", "null", `"3"`, `{"a":null}`))
  pieces = pieces_of(json.encode(stored))
  at = 1 + place % (pieces.size - 1)
  update = "{pieces[..at].join("")}\"stet_version\":{version},{pieces[at..].join("")}"
  expect outcome<Saved>([], stored, update).ends_with(`": isn't a version that can be read here`)
}

data Notes is Json { by_name: Map<Text, Int>, rest: json.Tree }

test "a Map's key or a raw value's member can have the same name as a version" {
  stored = Notes { by_name: Map(), rest: :null }
  update = `{"by_name":{"stet_version":1},"rest":{"stet_version":5}}`
  expect json.encode(Rules.new([]).apply_to(stored, tree(update))) == update
}
