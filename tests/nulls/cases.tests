// What null means for a variant's case, in `apply_to`. One that holds none is a case like any
// other.
import json { Json }
import permitted { Forbidden, Rule, Rules, equals }
import ../support/helpers { held_after, tree, verdict }
import ../support/holder { holder_of, holding }
import ../support/values_with_none { Bit }

type Event is Json = opened(Text?) | closed(Text?)
type State = open | closed(Text?)

test "a case that holds none takes effect" {
  expect held_after<State>(`"open"`, `{"closed":null}`) == `{"closed":null}`
}

test "a case that holds none doesn't replace one that isn't cleared" {
  expect held_after<Event>(
    `{"opened":"x"}`,
    each(`{"closed":null}`, `{"closed":"y"}`),
  ) fails json.Error { .. }
  expect held_after<Event>(`{"opened":"x"}`, `{"opened":null,"closed":"y"}`) == `{"closed":"y"}`
}

type Job = idle | opened(Int?) | closed(Int?) | paid(Int) | other(json.Unknown)
type Outer = nothing | inner(Job)
data Row { id: Int = 0, job: Job = :idle }

// Sending the case with none has to end as sending it with a 7 does. `stored` and `place` are the
// JSON of a T, and `place` has JOB for what's sent.
fn expect_like_a_value<T: Json + Owned + Equal>(stored: Str, place: Str, sent: Str) {
  with_value = held_after<T>(stored, place.replace("JOB", sent)) catch json.Error(_) { "refused" }
  update = place.replace("JOB", sent.replace("7", "null"))
  with_none = held_after<T>(stored, update) catch json.Error(_) { "refused" }
  expect with_none == with_value.replace("7", "null")
}

test "a case that holds none takes effect just where one with a value would" (held: Bit?) {
  value = if held is some(bit) { "{bit}" } else { "null" }
  (old, case) =
    (each("idle", "opened", "closed", "paid", "later"), each("opened", "closed", "later"))
  was = match old {
    "idle" => `"idle"`
    "paid" => `{"paid":1}`
    else => "\{\"{old}\":{value}}"
  }

  clear = if old != case and old != "idle" and each(true, false) { "\"{old}\":null," } else { "" }
  sent = "\{{clear}\"{case}\":7}"
  expect_like_a_value<Job>(was, "JOB", sent)
  expect_like_a_value<Job?>(each<Text>(was, "null"), "JOB", "\{\"{case}\":7}")
  expect_like_a_value<Map<Text, Job>>(`{"a":` + was + "}", `{"a":JOB}`, sent)
  expect_like_a_value<Outer>(`{"inner":` + was + "}", `{"inner":JOB}`, sent)
}

test "a case that holds none creates what it's in, as one with a value does" {
  sent = each(`{"closed":7}`, `{"later":7}`)
  expect_like_a_value<Map<Text, Job>>(`{}`, `{"a":JOB}`, sent)
  expect_like_a_value<Map<Text, Row>>(`{}`, `{"a":{"job":JOB}}`, sent)
  expect_like_a_value<Map<Text, Row?>>(`{"a":null}`, `{"a":{"job":JOB}}`, sent)
  expect_like_a_value<Outer>(`"nothing"`, `{"inner":JOB}`, sent)
}

test "a case that holds none and doesn't fit isn't taken for a forbidden removal" {
  expect Rules.new([:fixed("held")]).apply_to(
    holder_of<Event>(`{"opened":"x"}`),
    tree(holding(`{"closed":null}`)),
  ) fails json.Error { .. }
}

data Ship { carrier: Text? = "post", days: Int = 3 }
type Way = pickup | post(Ship) | either(Ship?)
data Route { id: Int, way: Way = :pickup }
data Plan is Json { routes: List<Route> = [], way: Way = :pickup, spare: Way? = none }

test "a case that only clears things is taken too, unless its variant would be none" {
  (sent, way) = each(
    (`{"post":{"carrier":null}}`, Way.post(Ship { carrier: none })),
    (`{"either":{"carrier":null}}`, Way.either(none)),
  )

  update = `{"routes":[{"id":1,"way":WAY}],"way":WAY,"spare":WAY}`.replace("WAY", sent)
  expect Rules.new([:keyed("routes", "id")]).apply_to(Plan {}, tree(update))
    == Plan { routes: [Route { id: 1, way }], way }
}

data Events is Json { m: Map<Int, Event> }
data Latest is Json { n: Int = 0, e: Event = :closed(none) }

test "a fixed event can't go from opened to closed, though both hold none" {
  events = json.decode<Events>(`{"m":[[1,{"opened":null}],[2,{"opened":"x"}]]}`)
  expect verdict([:fixed("m")], events, `{"m":[[2,{"opened":"x"}],[1,{"closed":null}]]}`)
    == "m is fixed"
  expect Rules.new([:fixed("e")])
    .apply_to(Latest { e: :opened(none) }, tree(`{"e":null}`)) fails Forbidden { .. }
}

test "a condition tells two cases apart, though both hold none" {
  rule: Rule = :frozen_when("n", equals("e", Event.closed(none)))
  expect verdict([rule], Latest { e: :opened(none) }, `{"n":1}`) == "accepted"
  expect verdict([rule], Latest { e: :closed(none) }, `{"n":1}`) == "n is frozen"
}
