// When an update doesn't fit the type, `apply_to` only lists removals that are sure to be changes.
import json { Json }
import permitted { Forbidden, Rule, Rules, Violation, is_set }
import time
import ./support/helpers { tree, verdict }
import ./support/holder { Holder }

data Ticket is Json { id: Int, rank: Int = 0, state: Text = "new" }

test "clearing a field that has its default is never listed" {
  rules: List<Rule> = [:fixed("id"), :fixed("rank")]
  update = tree(`{"rank":null,"state":1}`)
  expect Rules.new(rules).apply_to(Ticket { id: 1 }, update) fails json.Error { path: "state", .. }
  expect verdict(rules, Ticket { id: 1 }, `{"id":null,"rank":null}`) == "id is fixed"
  expect verdict(rules, Ticket { id: 1, rank: 4 }, `{"id":null,"rank":null}`)
    == "id is fixed; rank is fixed"
}

type Small = Int where -1 <= it <= 1
data Look { size: Small? }

table Tier | code: Int {
  low      | 10
  high     | 20
}

Tier is Json {
  fn written_as(self) -> Int { @code }
}

// Its own conversion gives it a size, if it's read without one.
type Frame { size: Small }

Frame is StandIn {
  fn stand_in(self) -> Look { Look { size: @size } }
  fn from_stand_in(take look: Look) -> Frame? { Frame { size: look.size else 0 } }
}

data Settings {
  required: Small,
  optional: Small?,
  frame: Frame,
  preset: Small? = 1,
  number: Small = 0,
  text: Text = "a",
  letter: Char = 'a',
  tier: Tier = :low,
  quoted: json.QuotedInt = json.QuotedInt(1),
  wait: time.Seconds = time.Seconds(1500ms),
  since: time.UnixSeconds = time.UnixSeconds(5),
  list: List<Small> = [],
  begun: Set<Small> = Set.of<Small>([1, 0]),
  look: Look = Look { size: 1 },
}

Settings is Json

fn listed<T: Json + Owned + Equal>(rules: [Rule], stored: T, update: Str) -> List<Violation> {
  _ = Rules.new(rules).apply_to(stored, tree(update)) catch e {
    if e is Forbidden(refusal) { return refusal.violations }
  }

  []
}

test "beside a value that doesn't fit, a refusal lists just what it would without it" (
  drawn: Settings,
) {
  held = each(drawn, Settings { required: 0, optional: none, frame: Frame { size: 0 } })
  sure = ["required", "optional", "preset", "number", "text", "letter", "tier", "wait", "look.size"]
  unsure = ["quoted", "since", "list", "begun", "look", "frame", "frame.size"]
  for path in sure[..] + unsure[..] {
    (name, inner) = path.cut('.')
    sent = "\"held\":\{\"{name}\":{if inner is none { "null" } else { `{"size":null}` }}}"
    rules: List<Rule> = [
      :fixed("held"),
      :fixed("held.look.size"),
      :write_once("held.{path}"),
      :increasing("held.{path}"),
      :append_only("held.{path}"),
      :frozen_when("held.{path}", is_set("mark")),
    ]

    for rule in rules {
      found = listed([rule], Holder { held }, "\{{sent},\"mark\":0.5}")
      if found.is_empty() and unsure.has(path) { continue }
      expect found == listed([rule], Holder { held }, "\{{sent}}")
    }
  }
}

data Event { at: Moment, note: Text }

test "an item or an entry that's sent in another spelling isn't listed as removed" {
  events = Holder<List<Event>> { held: [Event { at: Moment.epoch(), note: "x" }] }
  rules: List<Rule> = [:keyed("held", "at"), :fixed("held[].note")]
  respelled = `{"held":[{"at":"1970-01-01T00:00:00Z","note":"x"}],"mark":""}`
  expect Rules.new(rules).apply_to(events, tree(respelled)) fails json.Error { path: "mark", .. }
  expect listed(rules, events, `{"held":[],"mark":""}`).size == 1

  entries = Holder { held: Map.of_pairs<i128, Int>([(1, 5)]) }
  expect listed([:fixed("held.1")], entries, `{"held":{"1":null,"+1":5},"mark":""}`) == []
  expect listed([:fixed("held.1")], entries, `{"held":{"1":null},"mark":""}`).size == 1
}

type Work = idle | ticket(Ticket)

Work is Json { tag = :member("type") }

test "a case's default isn't listed when it's the tag that doesn't fit" {
  stored = Holder { held: Work.ticket(Ticket { id: 1 }) }
  update = tree("\{\"held\":\{\"rank\":null,\"type\":{each("null", `"tocket"`)}}}")
  expect Rules.new([:fixed("held.rank")]).apply_to(stored, update) fails json.Error { .. }
  expect verdict([:fixed("held.type")], stored, `{"held":{"type":null}}`) == "held.type is fixed"
}
