// `apply_to` tells an omitted optional field from a cleared one, whatever its default.
import json { Json }
import permitted { Forbidden, Rules }
import ./support/helpers { tree }

type Small = Int where 0 <= it <= 2

data Seat is Json { id: Small, plain: Small?, preset: Small? = 1 }
data Room is Json { preset: Small? = 1, seat: Seat?, keyed: List<Seat>, whole: List<Seat> }

// In these, none is a field that's omitted, and some(none) is one that's sent as null.
data SeatUpdate { id: Small, plain: Small??, preset: Small?? }
data Update is Json { preset: Small??, seat: SeatUpdate?, keyed: List<SeatUpdate> }

fn updated(stored: Seat?, sent: SeatUpdate) -> Seat {
  seat = stored else Seat { id: sent.id, plain: none }
  Seat { id: sent.id, plain: sent.plain else seat.plain, preset: sent.preset else seat.preset }
}

const rules = Rules.new([:keyed("keyed", "id")])

fn without_repeats<T: Copy + Owned>(items: [T], id: fn(T) -> Int) -> List<T> {
  var seen = Set<Int>()
  items.filter(item => seen.add(id(item)))
}

test "an optional field has what's sent, or else what's stored, or else its default" (
  room: Room,
  update: Update,
) {
  stored = Room { ..room, keyed: without_repeats(room.keyed, seat => seat.id) }
  sent = Update { ..update, keyed: without_repeats(update.keyed, seat => seat.id) }
  expect rules.apply_to(stored, tree(json.encode(sent))) == Room {
    preset: sent.preset else stored.preset,
    seat: if sent.seat is some(seat) { updated(stored.seat, seat) } else { stored.seat },
    keyed: sent.keyed.map(
      seat => updated(stored.keyed.first_where(was => was.id == seat.id), seat)
    ),
    whole: stored.whole,
  }
}

test "a list that's replaced whole has the nulls that are sent" (stored: Room, seats: List<Seat>) {
  update = tree(json.object().put("whole", seats).finish())
  expect Rules.new([]).apply_to(stored, update) == Room { ..stored, whole: seats }
}

test "the rules see that an optional field is cleared, even from its default" {
  stored = Room { seat: none, keyed: [], whole: [] }
  expect Rules.new([:write_once("preset")])
    .apply_to(stored, tree(`{"preset": null}`)) fails Forbidden { .. }
}

data Scores is Json { by_name: Map<Text, Int?> }

test "null still removes a Map's entry" {
  stored = Scores { by_name: Map.of_pairs<Text, Int?>([("a", 1)]) }
  expect rules.apply_to(stored, tree(`{"by_name": {"a": null}}`)).by_name.is_empty()
}
