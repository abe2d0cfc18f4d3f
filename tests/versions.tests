// An update is always in the current version of a saved type, so nothing in it is upgraded.
import json { Json }
import permitted { Forbidden, Rule, Rules, equals }
import ./helpers { tree }

data Stock { items: List<Item> }
data Item { name: Text, price: Int }  // The price is in cents.
data ItemV1 { name: Text, price: u32 }

Stock is Json { is_saved = true }
ItemV1 is Json

Item is Json {
  version = 2
  fn upgrade(take old: ItemV1) -> Item { Item { name: old.name, price: Int(old.price) * 100 } }
}

const stock = Stock { items: [Item { name: "tea", price: 300 }] }
const by_name = Rules.new([:keyed("items", "name")])

test "a price is stored as it's sent" {
  expect by_name.apply_to(stock, tree(`{"items":{"add":[{"name":"jam","price":350}]}}`)).items
    == [Item { name: "tea", price: 300 }, Item { name: "jam", price: 350 }]
}

test "a list can be sent again, with or without the current version" {
  rules = Rules.new(each<List<Rule>>([], [:fixed("items")]))
  update = each(
    `{"items":[{"name":"tea","price":300}]}`,
    `{"items":[{"stet_version":2,"name":"tea","price":300}]}`,
  )

  expect rules.apply_to(stock, tree(update)) == stock
}

test "any other version is refused" {
  update = `{"items":{"change":[{"name":"tea","stet_version":N}]}}`
  expect by_name.apply_to(stock, tree(update.replace("N", each("1", "null")))) fails json.Error {
    path: "items[0].stet_version",
    ..,
  }
}

test "a condition's value doesn't need a version" {
  rules = Rules.new([:frozen_when("items", equals("items", stock.items))])
  expect rules.apply_to(stock, tree(`{"items":[]}`)) fails Forbidden { .. }
}

data Bill { status: Text, customer: Client? }
data Client { phone: Text? }
data ClientV1 is Json { tel: Text? }

Bill is Json { is_saved = true }

Client is Json {
  version = 2
  fn upgrade(take old: ClientV1) -> Client { Client { phone: old.tel } }
}

test "a version doesn't keep an object from being created or removed for an editable field" {
  rules = Rules.new([:frozen_when("", equals("status", "paid")), :editable("customer.phone")])
  bill = Bill { status: "paid", customer: none }
  created = rules.apply_to(bill, tree(`{"customer":{"phone":"2"}}`))
  expect created == Bill { ..bill, customer: Client { phone: "2" } }
  expect rules.apply_to(created, tree(`{"customer":null}`)) == bill
}
