// A type may read a key in several spellings, or give it a default, so `apply_to` can end up with a
// stored item's key where the update didn't have it.
import json { Json }
import permitted { Misshapen, Rules }
import ./helpers { tree }

data Event { at: Moment, note: Text = "", count: Int = 0 }
data Diary is Json { events: List<Event> }

test "an item doesn't lose its omitted fields when its key is spelled in another way" {
  stored = Diary { events: [Event { at: Moment.epoch(), note: "keep" }] }
  update = tree(`{"events": [{"at": "1970-01-01T00:00:00Z", "count": 1}]}`)
  expect Rules.new([:keyed("events", "at")]).apply_to(stored, update) fails Misshapen { .. }
}

data Task { id: Int = 0, note: Text? }
data Board is Json { tasks: List<Task> }

test "items don't lose their omitted fields when another is sent without its key" {
  stored = Board { tasks: [Task { id: 1, note: "keep" }] }
  update = tree(`{"tasks": [{"id": 1}, {"note": "new"}]}`)
  expect Rules.new([:keyed("tasks", "id")]).apply_to(stored, update) fails Misshapen {
    record: :proposed,
    path: "tasks",
    problem: :missing_key(1),
  }
}
