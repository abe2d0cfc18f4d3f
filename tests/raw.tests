// A RawJson or a json.Unknown holds text, which `apply_to` keeps unless its value is changed.
import format
import json { Json, RawJson, Tree }
import permitted { LossyRecord, Rule, Rules }
import ./support/helpers { raw, tree }
import ./support/holder { holder_of, holding }

data Message is Json { seen: Bool = false, rest: json.Unknown }
data Letter is Json { seen: Bool = false, payload: RawJson }

test "an Unknown with a space in it doesn't block an update" {
  stored = json.decode<Message>(`{"new":{"a": 1}}`)
  expect Rules.new([]).apply_to(stored, tree(`{"seen":true}`)) == Message { ..stored, seen: true }
}

test "a fixed RawJson keeps its text, unless json.encode wouldn't" {
  (rules, update) = (Rules.new([:fixed("payload")]), tree(`{"seen":true}`))
  payload = raw(each(`"Ren\u00e9"`, `{"name":"Ren\u00e9"}`, `"\ud800"`, `{"a":1,"a":2}`))
  expect rules.apply_to(Letter { payload }, update) == Letter { seen: true, payload }
  expect rules.apply_to(Letter { payload: raw(`{"a": 1}`) }, update) fails LossyRecord {}

  compact = json.encode_raw(raw(`{"a": 1}`))
  expect rules.apply_to(Letter { payload: compact }, update).payload == compact
}

// Each is stored in one way, and sent again in another.
table Sample | stored: Str                  | sent: Str {
  escape     | `"Ren\u00e9"`                | `"René"`
  slash      | `["\/","\\\"]"]`             | `["/","\\\"]"]`
  half       | `"\ud800"`                   | `"\ud800"`
  number     | `1.0E1`                      | `10`
  members    | `{"\u0062":1,"a":[{},null]}` | `{"a":[{},null],"b":1}`
  repeated   | `{"a":1,"a":2}`              | `{"a":2}`
}

data Entry { id: json.QuotedInt, count: Int = 0, payload: RawJson?, rest: json.Unknown }
type Named = known(RawJson) | other(json.Unknown)
type Tagged = known(Letter) | other(json.Unknown)
data Event { id: Int, body: format.Flat<Tagged> }

Entry is Json { omits_defaults = true }
Tagged is Json { tag = :member("type") }

// Writes `item` for each sample, with its text for RAW and its number for ID.
fn list_of(item: Str, samples: [Sample], text_of: fn(Sample) -> Text) -> Text {
  items = samples.map(sample => item.replace("ID", "{Int(sample)}").replace("RAW", text_of(sample)))
  "[{items.join(",")}]"
}

// T is written as a list of `item`s, which are all left out, and then some are sent as `resent`.
fn expect_kept<T: Json + Owned + Equal>(rules: [Rule], item: Str, resent: Str, kept: [Sample]) {
  stored = holder_of<T>(list_of(item, Sample.all, sample => sample.stored))
  expect Rules.new(rules).apply_to(stored, tree(`{"mark":1}`)).held == stored.held
  expect Rules.new(rules)
      .apply_to(stored, tree(holding(list_of(resent, kept, sample => sample.sent))))
    == holder_of<T>(list_of(item, kept, sample => sample.stored))
}

test "a raw value that's left out or sent again keeps its text, wherever it moves" (
  samples: Set<Sample>,
) {
  kept = samples.keys()
  expect_kept<List<RawJson>>([], "RAW", "RAW", kept)
  expect_kept<Set<RawJson>>([], "RAW", "RAW", kept)
  expect_kept<Map<Int, RawJson>>([], "[ID,RAW]", "[ID,RAW]", kept)
  expect_kept<Map<json.QuotedInt, RawJson>>([], `["ID",RAW]`, "[ID,RAW]", kept)
  expect_kept<List<Map<Text, RawJson>>>([], `{"a":RAW}`, `{"a":RAW}`, kept)
  expect_kept<List<Named>>([], `{"known":RAW}`, `{"known":RAW}`, kept)
  expect_kept<List<Named>>([], `{ "new" : RAW }`, `{"new":RAW}`, kept)
  expect_kept<List<Event>>(
    [],
    `{"id":ID,"type" : "\u0078","a": RAW}`,
    `{"a":RAW,"type":"x","id":ID}`,
    kept,
  )

  entry = `{"id":"ID","payload":RAW,"\u007a" : [ RAW ],"y": 1}`
  whole = `{"y":1,"z":[RAW],"payload":RAW,"id":ID}`
  expect_kept<List<Entry>>([], entry, whole, kept)
  expect_kept<List<Entry>>([:keyed("held", "id")], entry, each(whole, `{"id":"ID"}`), kept)
}

test "a Tree in a fixed Map isn't respelled when the pairs are sent in another order" {
  stored = holder_of<Map<Int, Tree>>(`[[1,1.0],[2,{"b":1,"a":2}]]`)
  update = tree(`{"held":[[2,{"a":2,"b":1}],[1,1]]}`)
  expect Rules.new([:fixed("held")]).apply_to(stored, update) == stored
}

test "a raw value that's changed gets the value that `apply` gives it" (
  was: json.Sample,
  sent: json.Sample,
) {
  (before, update) = (
    json.from_members([("seen", Tree.bool(false)), ("a", was.tree())]),
    json.from_members([("a", sent.tree())]),
  )

  // `apply` would keep a list's item that differs only in its nulls, so it's given none to keep.
  emptied = Rules.new([]).apply(before, without_items(update))
  after = Rules.new([]).apply_to(json.decode<Message>(json.pretty(before.json())), update)
  expect json.normalize(json.encode(after))
    == json.normalize(Rules.new([]).apply(emptied, update).json())
}

fn without_items(value: Tree) -> Tree {
  if value is :list(_) { return :list([]) }
  :object(fields) = value else return value
  json.from_members(
    List.filled_by(fields.names.size, at => (fields.names[at], without_items(fields.values[at])))
  )
}

test "what's left out of a raw value isn't altered, even if a Tree can't hold it" {
  stored = Letter { payload: raw(`{"a":"\ud800","b":1}`) }
  expect Rules.new([]).apply_to(stored, tree(`{"payload":{"b":2}}`)).payload.text()
    == `{"a":"\ud800","b":2}`
}

data Sized is Json { payload: RawJson, size: Int, seen: Bool = false }
  where payload.text().size == size

test "a type that tests its raw text is given the stored one" {
  stored = Sized { payload: raw(`"\u00e9"`), size: 8 }
  expect Rules.new([]).apply_to(stored, tree(`{"seen":true}`)).payload == stored.payload
}

test "a name that the type doesn't have is refused, even beside a raw value that repeats one" {
  stored = Letter { payload: raw(`{"a":1,"a":2}`) }
  expect Rules.new([]).apply_to(stored, tree(`{"sene":true}`)) fails json.Error { .. }
}
