// In `apply_to`, order is no part of the value of a Set, or of a Map that's written as pairs.
import format
import json { Json }
import permitted { Rule, Rules, any_of, differs, equals }
import ./support/helpers { tree, verdict }
import ./support/holder { Holder }

data User is Json { roles: Set<Text>, limit: Int = 5 }

const user = User { roles: Set.of<Text>(["b", "a"]) }

test "a fixed Set can be sent in another order" {
  expect Rules.new([:fixed("roles")]).apply_to(user, tree(`{"roles":["a","b"]}`)) == user
  expect verdict([:fixed("roles")], user, `{"roles":["a","c"]}`) == "roles is fixed"
}

test "a Set meets a condition whose value has another order" {
  rule: Rule = :frozen_when("limit", equals("roles", Set.of<Text>(["a", "b"])))
  expect verdict([rule], user, `{"limit":900}`) == "limit is frozen"
}

data ListedUser is Json { roles: List<Text> }

test "an append-only Set gains members in any position, and a List doesn't" {
  rule: Rule = :append_only("roles")
  (grown, altered) = (`{"roles":["c","a","b"]}`, `{"roles":["a","c"]}`)
  expect Rules.new([rule]).apply_to(user, tree(grown)).roles == Set.of<Text>(["a", "b", "c"])
  expect verdict([rule], user, altered) == "roles can only be added to"
  expect verdict([rule], ListedUser { roles: ["b", "a"] }, each(grown, altered))
    == "roles can only be added to"
}

data Grid is Json { cells: Map<(Int, Int), Int> }

test "a fixed Map's pairs can be sent in another order" {
  stored = Grid { cells: Map.of_pairs([((2, 2), 1), ((1, 1), 5)]) }
  update = tree(`{"cells":[[[1,1],5],[[2,2],1]]}`)
  expect Rules.new([:fixed("cells")]).apply_to(stored, update) == stored
  expect verdict([:fixed("cells")], stored, `{"cells":[[[1,1],6],[[2,2],1]]}`) == "cells is fixed"
}

type Small = Int where 0 <= it <= 2

// Every rule and condition has to agree with `==`.
fn expect_judged_by_value<T: Json + Owned + Equal + Copy>(was: T, now: T) {
  (stored, update) = (Holder { held: was }, json.encode(Holder { held: now }))
  rules: List<Rule> = [:fixed(""), :write_once("held"), :frozen_when("held", equals("mark", 0))]
  for rule in rules {
    expect (verdict([rule], stored, update) == "accepted") == (was == now)
  }

  conditions = [
    (equals("held", now), was == now),
    (any_of([equals("", Holder { held: now })]), was == now),
    (differs("held", now), was != now),
  ]

  for (condition, is_met) in conditions {
    expect verdict([:frozen_when("mark", condition)], stored, `{"mark":1}`)
      == if is_met { "mark is frozen" } else { "accepted" }
  }
}

data Badge { note: Small?, level: Small = 0 }
data Bag { items: Set<Small> }
data Row { items: List<Small> }
type Group = bag(Bag) | row(Row)
type Loose = one(Int) | many(Set<Small>)

Badge is Json {
  omits_defaults = true
  writes_null = true
}

Group is Json { tag = :member("type") }
Loose is Json { tag = :untagged }

fn badges(numbers: [Small]) -> Set<Badge> {
  Set.of(numbers.map(n => Badge { note: if n == 1 { none } else { n }, level: n }))
}

fn sets_by_number(numbers: [Small]) -> Map<Small, Set<Small>> {
  Map.of(numbers, n => (n, Set.of(numbers)))
}

fn sets_by_name(numbers: [Small]) -> Map<Text, Set<Small>> {
  Map.of_pairs<Text, Set<Small>>([("a", Set.of(numbers))])
}

test "values are the same to the rules exactly if they're equal" (
  was: List<Small>,
  other: List<Small>,
) {
  now = each(was.reversed(), other)
  expect_judged_by_value(was, now)
  expect_judged_by_value(Set.of(was), Set.of(now))
  expect_judged_by_value([(7, Set.of(was))], [(7, Set.of(now))])
  expect_judged_by_value(Set.of([was, [1]]), Set.of<List<Small>>([[1], now]))
  expect_judged_by_value(badges(was), badges(now))
  expect_judged_by_value(sets_by_number(was), sets_by_number(now))
  expect_judged_by_value(sets_by_name(was), sets_by_name(now))
  expect_judged_by_value(Loose.many(Set.of(was)), Loose.many(Set.of(now)))
}

test "a condition's value may leave out the defaults that its type does" (badge: Badge) {
  expect_judged_by_value(badge, badge)
}

test "an append-only Set or Map may gain members, and never loses or alters one" (
  was: Map<Small, Small>,
  now: Map<Small, Small>,
) {
  rules: List<Rule> = [:append_only("held")]
  expect (verdict(rules, Holder { held: was }, json.encode(Holder { held: now })) == "accepted")
    == was.all((key, value) => now.get(key) == value)

  (before, after) = (Holder { held: Set.of(was.keys()) }, Holder { held: Set.of(now.keys()) })
  expect (verdict(rules, before, json.encode(after)) == "accepted")
    == after.held.has_all(before.held)
}

data Seat { count: Small, id: Small }

fn seats(counts: Map<Small, Small>) -> Holder<Set<Seat>> {
  Holder { held: Set.of(counts.map((id, count) => Seat { count, id })) }
}

test "a keyed Set is refused for its items' changes, and never for their order" (
  was: Map<Small, Small>,
  now: Map<Small, Small>,
) {
  lost = was.count((id, count) => now.get(id) != count)
  added = now.count((id, _) => not was.has(id))
  for (rule, expected) in [(Rule.append_only("held"), lost), (Rule.fixed("held"), lost + added)] {
    found = verdict([:keyed("held", "id"), rule], seats(was), json.encode(seats(now)))
    expect (found == "accepted") == (expected == 0)
    expect found.count("held[id=") == expected and found.count("; ") == max(expected - 1, 0)
  }
}

data Shelf { id: Int, group: format.Flat<Group>, mark: Int = 0 }

test "each item of a keyed list has a Set or a List, as its own case says" (
  numbers: Set<Small>,
  other: Set<Small>,
) {
  (was, now) = (numbers.keys(), each(numbers.keys().reversed(), other.keys()))
  shelves = [
    Shelf { id: 1, group: format.Flat(Group.bag(Bag { items: numbers })) },
    Shelf { id: 2, group: format.Flat(Group.row(Row { items: was })) },
  ]

  rules: List<Rule> = [
    :keyed("held", "id"),
    :frozen_when("held[].mark", equals("held[].items", now)),
    :append_only("held[].items"),
  ]

  update = `{"held":[{"id":2,"mark":1,"items":NOW},{"id":1,"mark":1,"items":NOW}]}`
  found = verdict(rules, Holder { held: shelves }, update.replace("NOW", json.encode(now)))
  expect found.contains("held[id=1].mark is frozen") == (Set.of(now) == numbers)
  expect found.contains("held[id=2].mark is frozen") == (now == was)
  expect found.contains("held[id=1].items can only") == not Set.of(now).has_all(numbers)
  expect found.contains("held[id=2].items can only") == (now.first_items(was.size) != was)
}
