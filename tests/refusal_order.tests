// An update that has several faults is refused for the one that `apply_to` comes to first.
import json { Json, RawJson }
import permitted { Conflict, Forbidden, LossyRecord, Rule, Rules }
import uuid { Uuid }
import ./support/helpers { raw, tree, verdict }

data Line { sku: Text }
data Order is Json { id: Int, lines: List<Line>, grants: Map<Uuid, Int>, raw: RawJson? = none }

const declared: List<Rule> = [:fixed("id"), :keyed("lines", "sku")]
const rules = Rules.new(declared)
const grantee = "aaaaaaaa-aaaa-4aaa-8aaa-aaaaaaaaaaaa"

fn order() -> Order {
  json.decode<Order>(`{"id":1,"lines":[{"sku":"a"}],"grants":{"` + grantee + `":1}}`)
}

const stale = `"lines":{"remove":["z"]},`
const unknown = `"extra":1,`
const forbidden = `"id":2,`

// Each update also clears the grant under another spelling of its key.
fn update(faults: Str) -> Text { "\{{faults}\"grants\":\{\"{grantee.upper_ascii()}\":null}}" }

test "a lossy record comes before anything that's wrong with the update" {
  stored = Order { ..order(), raw: raw("[1, 2]") }
  expect rules.apply_to(stored, tree(update(stale + unknown + forbidden))) fails LossyRecord {}
}

test "a stale edit comes before a field that doesn't fit" {
  sent = update(stale + unknown + forbidden)
  expect rules.apply_to(order(), tree(sent)) fails Conflict { .. }
  expect verdict(declared, order(), sent) == `lines[sku="z"] isn't there`
}

test "a field that doesn't fit comes before a violation" {
  sent = update(unknown + forbidden)
  expect rules.apply_to(order(), tree(sent)) fails json.Error { .. }
  expect verdict(declared, order(), sent) == `"extra" isn't a known field`
}

test "a violation comes before a Map's respelled key" {
  expect rules.apply_to(order(), tree(update(forbidden))) fails Forbidden { .. }
  expect verdict(declared, order(), update(forbidden)) == "id is fixed"
  expect rules.apply_to(order(), tree(update(""))) fails json.Error { .. }
}
