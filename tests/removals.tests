// When an update doesn't fit the type, `apply_to` only lists removals that are sure to be changes.
import json { Json }
import permitted { Rule, Rules }
import ./helpers { tree, verdict }

data Ticket is Json { id: Int, rank: Int = 0, state: Text = "new" }

test "clearing a field that has its default is never listed" {
  rules: List<Rule> = [:fixed("id"), :fixed("rank")]
  update = tree(`{"rank":null,"state":1}`)
  expect Rules.new(rules).apply_to(Ticket { id: 1 }, update) fails json.Error { path: "state", .. }
  expect verdict(rules, Ticket { id: 1 }, `{"id":null,"rank":null}`) == "id is fixed"
  expect verdict(rules, Ticket { id: 1, rank: 4 }, `{"id":null,"rank":null}`)
    == "id is fixed; rank is fixed"
}
