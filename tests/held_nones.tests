// In `apply_to`, a Map's entry or a variant's case that holds none is part of its parent's value.
import json { Json, Tree }
import permitted { Forbidden, Misshapen, Rule, Rules, differs, equals, is_set, is_unset }
import ./support/helpers { change_a, tree, verdict }
import ./support/values_with_none { Bit, Nones, Who, fields, setting }

data Order is Json { status: Text, approvals: Map<Text, Text?> = Map() }

fn order(approvals: Str) -> Order {
  json.decode<Order>(`{"status":"paid","approvals":` + approvals + "}")
}

const awaited = `{"ann":null,"bob":null}`

test "a frozen order keeps its awaited approvals" {
  (rules, stored) = ([Rule.frozen_when("", equals("status", "paid"))], order(awaited))
  expect verdict(rules, stored, `{"approvals":null}`)
    == "approvals.ann can't change, since the record is frozen; "
      + "approvals.bob can't change, since the record is frozen"

  update = each(`{"approvals":{"ann":null,"bob":null}}`, `{"approvals":{"cy":null}}`)
  expect Rules.new(rules).apply_to(stored, tree(update)) == stored
}

test "an append-only Map keeps an entry that holds none" {
  expect Rules.new([:append_only("approvals")])
    .apply_to(order(awaited), tree(`{"approvals":null}`)) fails Forbidden { .. }
}

test "the entry itself is unset, and can be filled in" {
  rule = each<Rule>(:append_only("approvals"), :write_once("approvals.ann"))
  expect Rules.new([rule]).apply_to(order(awaited), tree(`{"approvals":{"ann":"yes"}}`))
    == order(`{"ann":"yes","bob":null}`)
  expect verdict([:frozen_when("", is_unset("approvals.ann"))], order(awaited), `{"status":""}`)
    == "status can't change, since the record is frozen"
}

type Event = opened(Text?) | closed(Text?)
data Events is Json { m: Map<Int, Event> }
data Latest is Json { n: Int = 0, e: Event = :closed(none) }

Event is Json

test "a fixed event can't go from opened to closed, though both hold none" {
  events = json.decode<Events>(`{"m":[[1,{"opened":null}],[2,{"opened":"x"}]]}`)
  expect verdict([:fixed("m")], events, `{"m":[[2,{"opened":"x"}],[1,{"closed":null}]]}`)
    == "m is fixed"
  expect Rules.new([:fixed("e")])
    .apply_to(Latest { e: :opened(none) }, tree(`{"e":null}`)) fails Forbidden { .. }
}

test "a condition tells two cases apart, though both hold none" {
  rule: Rule = :frozen_when("n", equals("e", Event.closed(none)))
  expect verdict([rule], Latest { e: :opened(none) }, `{"n":1}`) == "accepted"
  expect verdict([rule], Latest { e: :closed(none) }, `{"n":1}`) == "n is frozen"
}

// A rule may only refuse an update that would change the value, and has to refuse each that would.
fn expect_locked<T: Json + Owned + Equal>(stored: T, field: Str, update: Tree) {
  changed = Rules.new([]).apply_to(stored, update) catch json.Error(_) { return }
  rules: List<Rule> = [:fixed(""), :write_once(field), :frozen_when(field, is_set("mark"))]
  for rule in rules {
    if changed == stored {
      expect Rules.new([rule]).apply_to(stored, update) == stored
    } else {
      expect Rules.new([rule]).apply_to(stored, update) fails Forbidden { .. }
    }
  }
}

test "a locked value stays equal to what it was, however it holds none" (was: Nones, now: Nones) {
  for field in fields {
    for sent in [Tree.null, was.written(field), now.written(field)] {
      expect_locked(was.only(field), field, setting(field, sent))
    }
  }
}

test "a condition agrees with ==, however a value holds none" (was: Nones, other: Nones) {
  now = each(was, other)
  for field in fields {
    (stored, value) = (was.only(field), now.written(field))
    is_equal = stored == now.only(field)
    for (condition, is_met) in [
      (equals(field, value), is_equal),
      (differs(field, value), not is_equal),
    ] {
      expect verdict([:frozen_when("mark", condition)], stored, `{"mark":1}`)
        == if is_met { "mark is frozen" } else { "accepted" }
    }
  }
}

test "an append-only Map loses no entry, and only fills in those that hold none" (
  was: Map<Who, Bit?>,
  sent: Map<Who, Bit?>?,
) {
  (stored, update) = (Nones { entries: was }, "\{\"entries\":{written(sent)}}")
  now = Rules.new([]).apply_to(stored, tree(update)).entries
  has_grown = was.all((who, held) => now.get(who) is some(kept) and (held is none or kept == held))
  expect (verdict([:append_only("entries")], stored, update) == "accepted") == has_grown
}

fn written(entries: Map<Who, Bit?>?) -> Text {
  if entries is some(map) { json.encode(map) } else { "null" }
}

data Raw is Json { mark: Int = 0, held: Tree = json.from_members([]) }

test "a raw value's null member is part of it too" {
  values = [`{}`, `{"a":null}`, `{"a":{"b":null}}`, `[{"a":null}]`, `[{"b":null}]`, `[{}]`]
  (was, now) = (tree(each(values)), tree(each(values)))
  expect_locked(Raw { held: was }, "held", setting("held", each<Tree>(now, :null)))
  expect verdict([:frozen_when("mark", equals("held", now))], Raw { held: was }, `{"mark":1}`)
    == if was == now { "mark is frozen" } else { "accepted" }
}

data Visit { at: Moment, approvals: Map<Text, Text?> = Map() }
data Diary is Json { visits: List<Visit> }

test "an item whose key is respelled doesn't lose an entry that holds none" {
  stored = Diary { visits: [Visit { at: Moment.epoch(), approvals: order(awaited).approvals }] }
  update = tree(`{"visits":[{"at":"1970-01-01T00:00:00Z"}]}`)
  expect Rules.new([:keyed("visits", "at")]).apply_to(stored, update) fails Misshapen {
    problem: :respelled_key,
    ..,
  }
}

test "a violation shows the entries that hold none, and `check` still takes them as missing" {
  _ = Rules.new([:increasing("approvals")])
      .apply_to(order(awaited), tree(`{"approvals":null}`)) catch Forbidden(refusal) {
    expect refusal.violations.map(found => found.before.json()) == [awaited]
    expect change_a([:fixed("a")], awaited, `{}`) == []
    return
  }

  expect false
}
