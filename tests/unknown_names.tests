// A name that the type doesn't have is refused with a json.Error that says which, and where.
import format
import json { Json, RawJson }
import permitted { Rules }
import ./support/helpers { raw, tree, verdict }

data Ship { carrier: Text? = "post", days: Int = 3 }
data Line { sku: Text, ship: Ship = Ship {} }
data Shop is Json { lines: List<Line> = [] }

test "a mistyped name is named, with no line or column" {
  (update, path) = each(
    (`{"extra":1}`, "extra"),
    (`{"lines":[{"sku":"c","ship":{"speed":1}}]}`, "lines[0].ship.speed"),
  )

  expect Rules.new([:keyed("lines", "sku")]).apply_to(Shop {}, tree(update)) fails json.Error { .. }
  expect verdict([:keyed("lines", "sku")], Shop {}, update) == "\"{path}\" isn't a known field"
}

type Named = empty | one(Ship)
type Tagged = empty | one(Ship)
data Flattened { inner: format.Flat<Ship> }
data BesideRaw<T> { held: T?, payload: RawJson? = none }

Tagged is Json { tag = :member("type") }
BesideRaw<T: Json> is Json

// `sent` is the JSON of a T, with MEMBER in the record at `path`. A raw value that repeats a name
// has the record read in another way.
fn expect_named<T: Json + Owned + Equal>(sent: Str, path: Str, name: Str) {
  update = tree("\{\"held\":{sent.replace("MEMBER", "\"{name}\":1")}}")
  for payload in [raw("1"), raw(`{"a":1,"a":2}`)] {
    _ = Rules.new([])
        .apply_to(BesideRaw<T> { held: none, payload }, update) catch json.Error(error) {
      expect error.path == "{path}.{name}" and error.offset is none
      expect "{error}" == "\"{path}.{name}\" isn't a known field"
      continue
    }

    expect false
  }
}

test "any name is named, wherever its record is held" (letters: List<Bool>) {
  name = "x" + letters.first_items(20).map(is_plain => if is_plain { "y" } else { "é " }).join("")
  expect_named<Ship>(`{MEMBER}`, "held", name)
  expect_named<Flattened>(`{"days":1,MEMBER}`, "held", name)
  expect_named<List<Ship>>(`[{},{MEMBER}]`, "held[1]", name)
  expect_named<Set<Ship>>(`[{MEMBER}]`, "held[0]", name)
  expect_named<(Int, Ship)>(`[1,{MEMBER}]`, "held[1]", name)
  expect_named<Map<Text, Ship>>(`{"ann":{MEMBER}}`, "held.ann", name)
  expect_named<Named>(`{"one":{MEMBER}}`, "held.one", name)
  expect_named<Tagged>(`{"type":"one",MEMBER}`, "held", name)
  expect_named<Tagged>(`{MEMBER,"type":"empty"}`, "held", name)
}
