// Values that hold none in each way that a type can, for the tests that draw them.
import json { Json, Tree }
import ./helpers { tree }

pub type Bit = Int where 0 <= it <= 1
pub type Who = ann | bob
pub type Event = idle | opened(Bit?) | closed(Bit?) | paid(Bit)
pub data Seat { owner: Bit? = 1, note: Bit?, twice: Bit?? }

pub Who is Shown, FromText {
  fn text(self) -> Text { @name }
  fn read(text: Str) -> Who? { Who.from_name(text) }
}

pub Event is Json

pub data Nones {
  mark: Int = 0,
  entries: Map<Who, Bit?> = Map(),
  named: Map<Text, Bit?> = Map(),
  event: Event = :closed(none),
  seat: Seat = Seat { note: none, twice: none },
  pairs: Map<Bit, Event> = Map(),
  set: Set<Event> = Set(),
  events: List<Event> = [],
  shifts: List<Map<Who, Bit?>> = [],
  seats: List<Seat> = [],
  tuple: (Event, Seat?) = (:idle, none),
}

pub Nones is Json

pub const fields: List<Text> = [
  "entries", "named", "event", "seat", "pairs", "set", "events", "shifts", "seats", "tuple",
]

pub fn Nones.written(self, field: Str) -> Tree { tree(json.encode(self)).get(field) else :null }

pub fn setting(field: Str, take value: Tree) -> Tree { json.from_members([(field, value)]) }

// The same record, with every other field at its default.
pub fn Nones.only(self, field: Str) -> Nones {
  json.decode<Nones>(setting(field, @written(field)).json())
}
