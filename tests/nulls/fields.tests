// What null means for a field, in `apply_to`. One that's cleared differs from one that's left out,
// whatever its default, and in something new too.
import json { Json }
import permitted { Forbidden, Rules }
import ../support/helpers { tree }
import ../support/values_with_none { Bit }

type Small = Int where 0 <= it <= 2

data Seat is Json { id: Small, plain: Small?, preset: Small? = 1 }
data Room is Json { preset: Small? = 1, seat: Seat?, keyed: List<Seat>, whole: List<Seat> }

// In these, none is a field that's omitted, and some(none) is one that's sent as null.
data SeatUpdate { id: Small, plain: Small??, preset: Small?? }
data Update is Json { preset: Small??, seat: SeatUpdate?, keyed: List<SeatUpdate> }

fn updated(stored: Seat?, sent: SeatUpdate) -> Seat {
  seat = stored else Seat { id: sent.id, plain: none }
  Seat { id: sent.id, plain: sent.plain else seat.plain, preset: sent.preset else seat.preset }
}

const rules = Rules.new([:keyed("keyed", "id")])

fn without_repeats<T: Copy + Owned>(items: [T], id: fn(T) -> Int) -> List<T> {
  var seen = Set<Int>()
  items.filter(item => seen.add(id(item)))
}

test "an optional field has what's sent, or else what's stored, or else its default" (
  room: Room,
  update: Update,
) {
  stored = Room { ..room, keyed: without_repeats(room.keyed, seat => seat.id) }
  sent = Update { ..update, keyed: without_repeats(update.keyed, seat => seat.id) }
  expect rules.apply_to(stored, tree(json.encode(sent))) == Room {
    preset: sent.preset else stored.preset,
    seat: if sent.seat is some(seat) { updated(stored.seat, seat) } else { stored.seat },
    keyed: sent.keyed.map(
      seat => updated(stored.keyed.first_where(was => was.id == seat.id), seat)
    ),
    whole: stored.whole,
  }
}

test "a list that's replaced whole has the nulls that are sent" (stored: Room, seats: List<Seat>) {
  update = tree(json.object().put("whole", seats).finish())
  expect Rules.new([]).apply_to(stored, update) == Room { ..stored, whole: seats }
}

test "the rules see that an optional field is cleared, even from its default" {
  stored = Room { seat: none, keyed: [], whole: [] }
  expect Rules.new([:write_once("preset")])
    .apply_to(stored, tree(`{"preset": null}`)) fails Forbidden { .. }
}

data Ship { carrier: Text? = "post", days: Int = 3 }
data Line { sku: Text, ship: Ship = Ship {} }
data Shop is Json { lines: List<Line> = [], rush: Line? = none }
data BareLine { sku: Text, ship: Ship }
data BareShop is Json { lines: List<BareLine> }

const by_sku = Rules.new([:keyed("lines", "sku")])

fn shop_after(update: Str) -> Shop { by_sku.apply_to(Shop {}, tree(update)) }

test "a new line doesn't get the default carrier that's cleared" {
  (update, ship) = (`{"lines":[{"sku":"c","ship":{"carrier":null}}]}`, Ship { carrier: none })
  expect shop_after(update).lines == [Line { sku: "c", ship }]
  expect by_sku.apply_to(BareShop { lines: [] }, tree(update)).lines
    == [BareLine { sku: "c", ship }]
  expect shop_after(`{"rush":{"sku":"c","ship":{"carrier":null}}}`).rush == Line { sku: "c", ship }
}

test "an optional object that would be none stays none" {
  expect shop_after(`{"rush":{"ship":{"carrier":null}}}`) == Shop {}
}

// The rest draw an update for a Parcel, in which none is a field that's left out, and some(none) is
// one that's sent as null. Each default differs from what its type's own defaults would give.

data Label { text: Bit? = 1, size: Bit = 0 }
data Wrap { label: Label = Label { size: 1 } }

data Parcel {
  id: Int,
  label: Label = Label { size: 1 },
  preset: Label? = Label { size: 1 },
  optional: Label? = none,
  wrap: Wrap = Wrap { label: Label { text: 0 } },
  grants: Map<Text, Bit> = Map.of_pairs<Text, Bit>([("text", 1), ("other", 1)]),
}

data SentLabel { text: Bit??, size: Bit?? }
data SentWrap { label: SentLabel? }

data Sent is Json {
  label: SentLabel?,
  preset: SentLabel?,
  optional: SentLabel?,
  wrap: SentWrap?,
  grants: SentLabel?,
}

fn SentLabel.label(self) -> Label {
  Label { text: @text else 1, size: if @size is some(some(size)) { size } else { 0 } }
}

fn SentLabel.grants(self) -> Map<Text, Bit> {
  var grants = Map<Text, Bit>()
  if @text is some(some(bit)) { grants["text"] = bit }
  if @size is some(some(bit)) { grants["size"] = bit }
  grants
}

fn SentLabel.only_clears(self) -> Bool {
  @grants().is_empty() and (@text is not none or @size is not none)
}

fn Sent.parcel(self) -> Parcel {
  var parcel = Parcel { id: 1 }
  if @label is some(sent) { parcel.label = sent.label() }
  if @preset is some(sent) { parcel.preset = sent.label() }
  if @optional is some(sent) and not sent.only_clears() { parcel.optional = sent.label() }
  if @wrap is some(wrap) {
    parcel.wrap = if wrap.label is some(sent) { Wrap { label: sent.label() } } else { Wrap {} }
  }

  if @grants is some(sent) { parcel.grants = sent.grants() }
  parcel
}

type Named = empty | full(Parcel)
type Tagged = empty | full(Parcel)

Tagged is Json { tag = :member("type") }

data Depot is Json {
  keyed: List<Parcel> = [],
  optional: Parcel? = none,
  by_name: Map<Text, Parcel> = Map(),
  named: Named = :empty,
  tagged: Tagged = :empty,
}

test "whatever is new has what's sent, and defaults only for what's left out" (sent: Sent) {
  members = "\"id\":1,{json.encode(sent).trim_prefix("\{").trim_suffix("}")}".trim_suffix(",")
  update = `{"keyed":{"add":[{M}]},"optional":{M},"by_name":{"a":{M}},"named":{"full":{M}},`
    + `"tagged":{"type":"full",M}}`

  parcel = sent.parcel()
  expect Rules.new([:keyed("keyed", "id")]).apply_to(Depot {}, tree(update.replace("M", members)))
    == Depot {
      keyed: [parcel],
      optional: parcel,
      by_name: Map.of_pairs<Text, Parcel>([("a", parcel)]),
      named: :full(parcel),
      tagged: :full(parcel),
    }
}
