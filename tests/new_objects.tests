// In something new, an object that only clears things is taken as it's sent.
import json { Json }
import permitted { Rules }
import ./support/helpers { tree }

data Doc { id: Int, grants: Map<Text, Text> = Map.of_pairs<Text, Text>([("everyone", "read")]) }
data Ship { carrier: Text? = "post", days: Int = 3 }
data Line { sku: Text, ship: Ship = Ship {} }
data Shop is Json { docs: List<Doc> = [], lines: List<Line> = [], rush: Line? = none }

const rules = Rules.new([:keyed("docs", "id"), :keyed("lines", "sku")])

fn updated(update: Str) -> Shop { rules.apply_to(Shop {}, tree(update)) }

test "a new document doesn't get the default grant that's cleared" {
  expect updated(`{"docs":{"add":[{"id":1,"grants":{"everyone":null}}]}}`).docs
    == [Doc { id: 1, grants: Map() }]
  expect updated(`{"docs":{"add":[{"id":1}]}}`).docs == [Doc { id: 1 }]
}

data BareLine { sku: Text, ship: Ship }
data BareShop is Json { lines: List<BareLine> }

test "a new line doesn't get the default carrier that's cleared" {
  (update, ship) = (`{"lines":[{"sku":"c","ship":{"carrier":null}}]}`, Ship { carrier: none })
  expect updated(update).lines == [Line { sku: "c", ship }]
  expect rules.apply_to(BareShop { lines: [] }, tree(update)).lines == [BareLine { sku: "c", ship }]
  expect updated(`{"rush":{"sku":"c","ship":{"carrier":null}}}`).rush == Line { sku: "c", ship }
}

test "an optional object that would be none stays none" {
  expect updated(`{"rush":{"ship":{"carrier":null}}}`) == Shop {}
}

type Way = pickup | post(Ship) | either(Ship?)
data Route { id: Int, way: Way = :pickup }
data Plan is Json { routes: List<Route> = [], way: Way = :pickup, spare: Way? = none }

test "a case that only clears things is taken too, unless its variant would be none" {
  (sent, way) = each(
    (`{"post":{"carrier":null}}`, Way.post(Ship { carrier: none })),
    (`{"either":{"carrier":null}}`, Way.either(none)),
  )

  update = `{"routes":[{"id":1,"way":WAY}],"way":WAY,"spare":WAY}`.replace("WAY", sent)
  expect Rules.new([:keyed("routes", "id")]).apply_to(Plan {}, tree(update))
    == Plan { routes: [Route { id: 1, way }], way }
}

data Fleet is Json { ships: Map<Text, Ship> = Map() }

test "clearing something in an entry that isn't there doesn't create it" {
  expect Rules.new([]).apply_to(Fleet {}, tree(`{"ships":{"a":{"carrier":null}}}`)) == Fleet {}
}

// The rest draw an update for a Parcel, in which none is a field that's left out, and some(none) is
// one that's sent as null. Each default differs from what its type's own defaults would give.

type Bit = Int where 0 <= it <= 1
data Label { text: Bit? = 1, size: Bit = 0 }
data Wrap { label: Label = Label { size: 1 } }

data Parcel {
  id: Int,
  label: Label = Label { size: 1 },
  preset: Label? = Label { size: 1 },
  optional: Label? = none,
  wrap: Wrap = Wrap { label: Label { text: 0 } },
  grants: Map<Text, Bit> = Map.of_pairs<Text, Bit>([("text", 1), ("other", 1)]),
}

data SentLabel { text: Bit??, size: Bit?? }
data SentWrap { label: SentLabel? }

data Sent is Json {
  label: SentLabel?,
  preset: SentLabel?,
  optional: SentLabel?,
  wrap: SentWrap?,
  grants: SentLabel?,
}

fn SentLabel.label(self) -> Label {
  Label { text: @text else 1, size: if @size is some(some(size)) { size } else { 0 } }
}

fn SentLabel.grants(self) -> Map<Text, Bit> {
  var grants = Map<Text, Bit>()
  if @text is some(some(bit)) { grants["text"] = bit }
  if @size is some(some(bit)) { grants["size"] = bit }
  grants
}

fn SentLabel.only_clears(self) -> Bool {
  @grants().is_empty() and (@text is not none or @size is not none)
}

fn Sent.parcel(self) -> Parcel {
  var parcel = Parcel { id: 1 }
  if @label is some(sent) { parcel.label = sent.label() }
  if @preset is some(sent) { parcel.preset = sent.label() }
  if @optional is some(sent) and not sent.only_clears() { parcel.optional = sent.label() }
  if @wrap is some(wrap) {
    parcel.wrap = if wrap.label is some(sent) { Wrap { label: sent.label() } } else { Wrap {} }
  }

  if @grants is some(sent) { parcel.grants = sent.grants() }
  parcel
}

type Named = empty | full(Parcel)
type Tagged = empty | full(Parcel)

Tagged is Json { tag = :member("type") }

data Depot is Json {
  keyed: List<Parcel> = [],
  optional: Parcel? = none,
  by_name: Map<Text, Parcel> = Map(),
  named: Named = :empty,
  tagged: Tagged = :empty,
}

test "whatever is new has what's sent, and defaults only for what's left out" (sent: Sent) {
  members = "\"id\":1,{json.encode(sent).trim_prefix("\{").trim_suffix("}")}".trim_suffix(",")
  update = `{"keyed":{"add":[{M}]},"optional":{M},"by_name":{"a":{M}},"named":{"full":{M}},`
    + `"tagged":{"type":"full",M}}`

  parcel = sent.parcel()
  expect Rules.new([:keyed("keyed", "id")]).apply_to(Depot {}, tree(update.replace("M", members)))
    == Depot {
      keyed: [parcel],
      optional: parcel,
      by_name: Map.of_pairs<Text, Parcel>([("a", parcel)]),
      named: :full(parcel),
      tagged: :full(parcel),
    }
}
