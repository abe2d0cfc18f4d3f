// What null means for a Map's entry, in `apply_to`. One that holds none is part of its Map's value.
import json { Json }
import permitted { Forbidden, Misshapen, Rule, Rules, equals, is_unset }
import ../support/helpers { change_a, tree, verdict }
import ../support/values_with_none { Bit, Nones, Who }

data Scores is Json { by_name: Map<Text, Int?> }

test "null still removes a Map's entry" {
  stored = Scores { by_name: Map.of_pairs<Text, Int?>([("a", 1)]) }
  expect Rules.new([]).apply_to(stored, tree(`{"by_name": {"a": null}}`)).by_name.is_empty()
}

data Doc { id: Int, grants: Map<Text, Text> = Map.of_pairs<Text, Text>([("everyone", "read")]) }
data Library is Json { docs: List<Doc> = [] }

test "a new document doesn't get the default grant that's cleared" {
  rules = Rules.new([:keyed("docs", "id")])
  expect rules.apply_to(
    Library {},
    tree(`{"docs":{"add":[{"id":1,"grants":{"everyone":null}}]}}`),
  ).docs == [Doc { id: 1, grants: Map() }]
  expect rules.apply_to(Library {}, tree(`{"docs":{"add":[{"id":1}]}}`)).docs == [Doc { id: 1 }]
}

data Ship { carrier: Text? = "post", days: Int = 3 }
data Fleet is Json { ships: Map<Text, Ship> = Map() }

test "clearing something in an entry that isn't there doesn't create it" {
  expect Rules.new([]).apply_to(Fleet {}, tree(`{"ships":{"a":{"carrier":null}}}`)) == Fleet {}
}

data Order is Json { status: Text, approvals: Map<Text, Text?> = Map() }

fn order(approvals: Str) -> Order {
  json.decode<Order>(`{"status":"paid","approvals":` + approvals + "}")
}

const awaited = `{"ann":null,"bob":null}`

test "a frozen order keeps its awaited approvals" {
  (rules, stored) = ([Rule.frozen_when("", equals("status", "paid"))], order(awaited))
  expect verdict(rules, stored, `{"approvals":null}`)
    == "approvals.ann can't change, since the record is frozen; "
      + "approvals.bob can't change, since the record is frozen"

  update = each(`{"approvals":{"ann":null,"bob":null}}`, `{"approvals":{"cy":null}}`)
  expect Rules.new(rules).apply_to(stored, tree(update)) == stored
}

test "an append-only Map keeps an entry that holds none" {
  expect Rules.new([:append_only("approvals")])
    .apply_to(order(awaited), tree(`{"approvals":null}`)) fails Forbidden { .. }
}

test "the entry itself is unset, and can be filled in" {
  rule = each<Rule>(:append_only("approvals"), :write_once("approvals.ann"))
  expect Rules.new([rule]).apply_to(order(awaited), tree(`{"approvals":{"ann":"yes"}}`))
    == order(`{"ann":"yes","bob":null}`)
  expect verdict([:frozen_when("", is_unset("approvals.ann"))], order(awaited), `{"status":""}`)
    == "status can't change, since the record is frozen"
}

test "an append-only Map loses no entry, and only fills in those that hold none" (
  was: Map<Who, Bit?>,
  sent: Map<Who, Bit?>?,
) {
  (stored, update) = (Nones { entries: was }, "\{\"entries\":{written(sent)}}")
  now = Rules.new([]).apply_to(stored, tree(update)).entries
  has_grown = was.all((who, held) => now.get(who) is some(kept) and (held is none or kept == held))
  expect (verdict([:append_only("entries")], stored, update) == "accepted") == has_grown
}

fn written(entries: Map<Who, Bit?>?) -> Text {
  if entries is some(map) { json.encode(map) } else { "null" }
}

data Visit { at: Moment, approvals: Map<Text, Text?> = Map() }
data Diary is Json { visits: List<Visit> }

test "an item whose key is respelled doesn't lose an entry that holds none" {
  stored = Diary { visits: [Visit { at: Moment.epoch(), approvals: order(awaited).approvals }] }
  update = tree(`{"visits":[{"at":"1970-01-01T00:00:00Z"}]}`)
  expect Rules.new([:keyed("visits", "at")]).apply_to(stored, update) fails Misshapen {
    problem: :respelled_key,
    ..,
  }
}

test "a violation shows the entries that hold none, and `check` still takes them as missing" {
  _ = Rules.new([:increasing("approvals")])
      .apply_to(order(awaited), tree(`{"approvals":null}`)) catch Forbidden(refusal) {
    expect refusal.violations.map(found => found.before.json()) == [awaited]
    expect change_a([:fixed("a")], awaited, `{}`) == []
    return
  }

  expect false
}
