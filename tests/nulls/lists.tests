// In `apply_to`, a list without a key takes exactly the nulls that are sent.
import json { Tree }
import permitted { Rules }
import ../support/helpers { held_after, verdict }
import ../support/holder { holder_of, holding }
import ../support/values_with_none { Event, Nones, setting }

data Seat { n: Int, owner: Text? = "desk" }

test "a list without a key takes exactly what's sent" {
  expect held_after<List<Event>>(`[{"opened":null},{"closed":null}]`, `[{"closed":null}]`)
    == `[{"closed":null}]`
  expect held_after<List<Map<Text, Int?>>>(`[{"ann":null}]`, `[{"bob":null}]`) == `[{"bob":null}]`
  expect held_after<List<Seat>>(`[{"n":1,"owner":null}]`, `[{"n":1}]`) == `[{"n":1,"owner":"desk"}]`
}

test "a fixed list refuses an item that holds another none" {
  stored = holder_of<List<Map<Text, Int?>>>(`[{"ann":null}]`)
  expect verdict([:fixed("held")], stored, holding(`[{"bob":null}]`)) == "held is fixed"
}

test "any list without a key becomes the one that's sent" (was: Nones, now: Nones) {
  for field in ["pairs", "set", "events", "shifts", "seats", "tuple"] {
    expect Rules.new([]).apply_to(was.only(field), setting(field, now.written(field)))
      == now.only(field)
  }
}

test "so does a list in a raw value" {
  lists = [`[{}]`, `[{"a":null}]`, `[{"b":null}]`, `[[{"a":{"b":null}}]]`, `[[{"a":{}}]]`]
  (was, now, place) = (each(lists), each(lists), each("LIST", `{"in":LIST}`))
  expect held_after<Tree>(place.replace("LIST", was), place.replace("LIST", now))
    == place.replace("LIST", now)
}
