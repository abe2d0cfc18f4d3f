// A type may read a key in several spellings, or give it a default, so `apply_to` can end up with a
// stored item's key where the update didn't have it.
import json { Json }
import permitted { Misshapen, Rules }
import ./support/helpers { tree }

data Event { at: Moment, note: Text = "", count: Int = 0 }
data Diary is Json { events: List<Event> }

test "an item doesn't lose its omitted fields when its key is spelled in another way" {
  stored = Diary { events: [Event { at: Moment.epoch(), note: "keep" }] }
  update = tree(`{"events": [{"at": "1970-01-01T00:00:00Z", "count": 1}]}`)
  expect Rules.new([:keyed("events", "at")]).apply_to(stored, update) fails Misshapen {
    record: :proposed,
    path: `events[at="1970-01-01T00:00:00.000Z"]`,
    problem: :respelled_key,
  }
}

data Task { id: Int = 0, note: Text? }
data Board is Json { tasks: List<Task> }

test "items don't lose their omitted fields when another is sent without its key" {
  stored = Board { tasks: [Task { id: 1, note: "keep" }] }
  update = tree(`{"tasks": [{"id": 1}, {"note": "new"}]}`)
  expect Rules.new([:keyed("tasks", "id")]).apply_to(stored, update) fails Misshapen {
    record: :proposed,
    path: "tasks",
    problem: :missing_key(1),
  }
}

// A QuotedInt is written in quotes, and is also read without them.
data Part { id: json.QuotedInt, note: Text = "", count: Int = 0 }
data Unit { id: json.QuotedInt, note: Text = "", count: Int = 0, parts: List<Part> = [] }
data Plant is Json { units: List<Unit> }

const rules = Rules.new([:keyed("units", "id"), :keyed("units[].parts", "id")])

type Id = Int where 0 <= it <= 2
data Sent { is_quoted: Bool, count: Id? }

fn Sent.members(self, id: Id) -> Text {
  key = if @is_quoted { "\"{id}\"" } else { "{id}" }
  if @count is some(count) { "\"id\":{key},\"count\":{count}" } else { "\"id\":{key}" }
}

test "an item is merged with the stored one, or refused, in any spelling of its key" (
  sent: Map<Id, (Sent, Map<Id, Sent>)>,
) {
  // Units 0 and 1 are stored, and each has parts 0 and 1.
  parts = [0, 1].map(id => Part { id: json.QuotedInt(id), note: "part" })
  stored = Plant { units: [0, 1].map(id => Unit { id: json.QuotedInt(id), note: "unit", parts }) }
  expected = sent.map((id, (unit, inner)) => Unit {
    id: json.QuotedInt(id),
    note: if id < 2 { "unit" } else { "" },
    count: unit.count else 0,
    parts: inner.map((part_id, part) => Part {
      id: json.QuotedInt(part_id),
      note: if id < 2 and part_id < 2 { "part" } else { "" },
      count: part.count else 0,
    }),
  })

  units = sent.map((id, (unit, inner)) => {
    items = inner.map((part_id, part) => "\{{part.members(part_id)}}")
    "\{{unit.members(id)},\"parts\":[{items.join(",")}]}"
  })

  update = tree("\{\"units\":[{units.join(",")}]}")
  is_respelled = sent.any((id, (unit, inner)) => {
    id < 2
      and (not unit.is_quoted or inner.any((part_id, part) => part_id < 2 and not part.is_quoted))
  })

  if is_respelled {
    expect rules.apply_to(stored, update) fails Misshapen { record: :proposed, .. }
  } else {
    expect rules.apply_to(stored, update) == Plant { units: expected }
  }
}

test "an item's current value can be sent with its key in any spelling" {
  stored = Diary { events: [Event { at: Moment.epoch(), note: "keep" }] }
  update = tree(`{"events": [{"at": "1970-01-01T00:00:00Z", "note": "keep"}]}`)
  expect Rules.new([:keyed("events", "at"), :fixed("")]).apply_to(stored, update) == stored
}

data Plan is Json { tasks: List<Task> = [Task { id: 1, note: "start here" }] }

test "a keyed list that's cleared takes its default, even if that has a stored key" {
  stored = Plan { tasks: [Task { id: 1, note: "mine" }] }
  expect Rules.new([:keyed("tasks", "id")]).apply_to(stored, tree(`{"tasks": null}`)) == Plan {}
}
