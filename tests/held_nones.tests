// In `apply_to`, a Map's entry or a variant's case that holds none is part of its parent's value.
import json { Json }
import permitted { Forbidden, Rule, Rules, equals, is_unset }
import ./helpers { tree, verdict }

data Order is Json { status: Text, approvals: Map<Text, Text?> = Map() }

fn order(approvals: Str) -> Order {
  json.decode<Order>(`{"status":"paid","approvals":` + approvals + "}")
}

const awaited = `{"ann":null,"bob":null}`

test "a frozen order keeps its awaited approvals" {
  (rules, stored) = ([Rule.frozen_when("", equals("status", "paid"))], order(awaited))
  expect verdict(rules, stored, `{"approvals":null}`)
    == "approvals.ann can't change, since the record is frozen; "
      + "approvals.bob can't change, since the record is frozen"

  update = each(`{"approvals":{"ann":null,"bob":null}}`, `{"approvals":{"cy":null}}`)
  expect Rules.new(rules).apply_to(stored, tree(update)) == stored
}

test "an append-only Map keeps an entry that holds none" {
  expect Rules.new([:append_only("approvals")])
    .apply_to(order(awaited), tree(`{"approvals":null}`)) fails Forbidden { .. }
}

test "the entry itself is unset, and can be filled in" {
  rule = each<Rule>(:append_only("approvals"), :write_once("approvals.ann"))
  expect Rules.new([rule]).apply_to(order(awaited), tree(`{"approvals":{"ann":"yes"}}`))
    == order(`{"ann":"yes","bob":null}`)
  expect verdict([:frozen_when("", is_unset("approvals.ann"))], order(awaited), `{"status":""}`)
    == "status can't change, since the record is frozen"
}

type Event = opened(Text?) | closed(Text?)
data Events is Json { m: Map<Int, Event> }
data Latest is Json { n: Int = 0, e: Event = :closed(none) }

Event is Json

test "a fixed event can't go from opened to closed, though both hold none" {
  events = json.decode<Events>(`{"m":[[1,{"opened":null}],[2,{"opened":"x"}]]}`)
  expect verdict([:fixed("m")], events, `{"m":[[2,{"opened":"x"}],[1,{"closed":null}]]}`)
    == "m is fixed"
  expect Rules.new([:fixed("e")])
    .apply_to(Latest { e: :opened(none) }, tree(`{"e":null}`)) fails Forbidden { .. }
}

test "a condition tells two cases apart, though both hold none" {
  rule: Rule = :frozen_when("n", equals("e", Event.closed(none)))
  expect verdict([rule], Latest { e: :opened(none) }, `{"n":1}`) == "accepted"
  expect verdict([rule], Latest { e: :closed(none) }, `{"n":1}`) == "n is frozen"
}
