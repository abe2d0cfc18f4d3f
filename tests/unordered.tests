// In `apply_to`, order is no part of the value of a Set, or of a Map that's written as pairs.
import json { Json }
import permitted { Rule, Rules, equals }
import ./helpers { tree, verdict }

data User is Json { roles: Set<Text>, limit: Int = 5 }

const user = User { roles: Set.of<Text>(["b", "a"]) }

test "a fixed Set can be sent in another order" {
  expect Rules.new([:fixed("roles")]).apply_to(user, tree(`{"roles":["a","b"]}`)) == user
  expect verdict([:fixed("roles")], user, `{"roles":["a","c"]}`) == "roles is fixed"
}

test "a Set meets a condition whose value has another order" {
  rule: Rule = :frozen_when("limit", equals("roles", Set.of<Text>(["a", "b"])))
  expect verdict([rule], user, `{"limit":900}`) == "limit is frozen"
}

data ListedUser is Json { roles: List<Text> }

test "an append-only Set gains members in any position, and a List doesn't" {
  rule: Rule = :append_only("roles")
  (grown, altered) = (`{"roles":["c","a","b"]}`, `{"roles":["a","c"]}`)
  expect Rules.new([rule]).apply_to(user, tree(grown)).roles == Set.of<Text>(["a", "b", "c"])
  expect verdict([rule], user, altered) == "roles can only be added to"
  expect verdict([rule], ListedUser { roles: ["b", "a"] }, each(grown, altered))
    == "roles can only be added to"
}

data Grid is Json { cells: Map<(Int, Int), Int> }

test "a fixed Map's pairs can be sent in another order" {
  stored = Grid { cells: Map.of_pairs([((2, 2), 1), ((1, 1), 5)]) }
  update = tree(`{"cells":[[[1,1],5],[[2,2],1]]}`)
  expect Rules.new([:fixed("cells")]).apply_to(stored, update) == stored
  expect verdict([:fixed("cells")], stored, `{"cells":[[[1,1],6],[[2,2],1]]}`) == "cells is fixed"
}
