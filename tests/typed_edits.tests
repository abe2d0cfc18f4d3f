import json { Json, RawJson }
import permitted { Conflict, Misshapen, Rule, Rules }
import uuid { Uuid }
import ./support/helpers { raw, tree, verdict }

data Part { id: Uuid }
data Line { sku: Uuid, n: Int = 1, parts: List<Part> = [] }
data Invoice is Json { lines: List<Line> }
data Basket is Json { lines: Set<Line> }

const keyed: List<Rule> = [:keyed("lines", "sku"), :keyed("lines[].parts", "id")]

// $a and $b stand for two UUIDs, and $A and $B for the same ones in capitals.
fn lines(value: Str) -> Text {
  (a, b) = (`"aaaaaaaa-aaaa-4aaa-8aaa-aaaaaaaaaaaa"`, `"bbbbbbbb-bbbb-4bbb-8bbb-bbbbbbbbbbbb"`)
  lower = value.replace("$a", a).replace("$b", b)
  `{"lines":` + lower.replace("$A", a.upper_ascii()).replace("$B", b.upper_ascii()) + "}"
}

fn invoice(items: Str) -> Invoice { json.decode<Invoice>(lines(items)) }
fn basket(items: Str) -> Basket { json.decode<Basket>(lines(items)) }

fn edited<T: Json + Owned + Equal>(stored: T, edits: Str) -> T {
  Rules.new(keyed).apply_to(stored, tree(lines(edits)))
}

const one_line = `[{"sku":$a,"n":5}]`

test "a typed list takes edits, and a new item takes its defaults" {
  stored = invoice(one_line)
  expect edited(stored, each(`{"add":[{"sku":$b}]}`, `{"add":[{"sku":$B}]}`))
    == invoice(`[{"sku":$a,"n":5},{"sku":$b,"n":1}]`)
  expect edited(stored, `{"add":[{"sku":$b}],"move":[{"key":$a}]}`)
    == invoice(`[{"sku":$b,"n":1},{"sku":$a,"n":5}]`)
  expect edited(stored, `{"remove":[$a]}`).lines == []
  expect edited(stored, `{"change":[{"sku":$a,"n":"many"}]}`) fails json.Error { .. }
  expect edited(stored, `{"change":[{"sku":$a,"n":"many"}],"remove":[$b]}`) fails Conflict { .. }
}

test "a stored key in another spelling isn't there" {
  edits = each(
    `{"remove":[$A]}`,
    `{"change":[{"sku":$A,"n":5}]}`,
    `{"move":[{"key":$A}]}`,
    `{"move":[{"key":$a,"before":$A}]}`,
  )

  expect edited(invoice(one_line), edits) fails Conflict { .. }
}

// Reading this keeps only the last line that has each key.
type Index { by_sku: Map<Uuid, Line> }

Index is StandIn {
  fn stand_in(self) -> List<Line> { @by_sku.values() }
  fn from_stand_in(take items: List<Line>) -> Index? {
    Index { by_sku: Map.of(items, line => (line.sku, line)) }
  }
}

data Stock is Json { lines: Index }

test "a stored key can't be added in another spelling, even if that would change nothing" {
  edits = each(
    `{"add":[{"sku":$A}]}`,
    `{"add":[{"sku":$A,"n":5}]}`,
    `{"remove":[$a],"add":[{"sku":$A}]}`,
    `{"remove":[$a],"add":[{"sku":$A,"n":5}]}`,
    `{"remove":[$a],"add":[{"sku":$B},{"sku":$A,"n":5}]}`,
  )

  expect edited(invoice(one_line), edits) fails Misshapen { record: :proposed, .. }
  expect edited(json.decode<Stock>(lines(one_line)), edits) fails Misshapen {
    record: :proposed,
    ..,
  }
}

test "a Set refuses a respelled key, and its own reader does if the items are equal" {
  expect edited(basket(one_line), `{"add":[{"sku":$A}]}`) fails Misshapen { record: :proposed, .. }
  expect edited(basket(one_line), `{"add":[{"sku":$A,"n":5}]}`) fails json.Error { .. }
}

test "an inner list's key can't be respelled, and nor can that of the item that it's in" {
  (edits, path) = each(
    (`{"change":[{"sku":$a,"parts":{"remove":[$b],"add":[{"id":$B}]}}]}`, "].parts"),
    (`[{"sku":$a,"parts":{"remove":[$b],"add":[{"id":$B}]}}]`, "].parts"),
    (`[{"sku":$A,"parts":{"add":[{"id":$b}]}}]`, "lines"),
  )

  expect verdict(keyed, invoice(`[{"sku":$a,"parts":[{"id":$b}]}]`), lines(edits))
    .ends_with("{path} has a new item that respells another's key, in the proposed record")
}

test "a Set keeps its order under edits, and a refusal shows it sorted" {
  stored = basket(`[{"sku":$b},{"sku":$a}]`)
  expect json.encode(edited(stored, `{}`)) == json.encode(stored)

  twice = basket(
    each(`[{"sku":$a},{"sku":$a,"n":2},{"sku":$b}]`, `[{"sku":$b},{"sku":$a},{"sku":$a,"n":2}]`)
  )
  expect edited(twice, `{}`) fails Misshapen { record: :stored, problem: :repeated_key(2), .. }
}

data Row { id: Int, owner: Text? = "desk", extra: RawJson?, grants: Map<Uuid, Int> = Map() }
data Sheet is Json { lines: List<Row>? = [Row { id: 9, extra: none }] }

const by_id = Rules.new([:keyed("lines", "id")])

test "edits clear optional fields, keep raw text, and refuse a null that misses a Map's entry" {
  first = `{"id":1,"extra":["\u0041",1.50]}`
  stored = json.decode<Sheet>(lines("[{first}," + `{"id":2,"grants":{$a:1}}]`))
  update = tree(lines(`{"change":[{"id":2,"owner":null}],"move":[{"key":1}]}`))
  rows = by_id.apply_to(stored, update).lines else []
  expect rows.map(row => (row.id, row.owner is none)) == [(2, true), (1, false)]
  expect rows[1].extra == raw(`["\u0041",1.50]`)

  missed = tree(lines(`{"change":[{"id":2,"grants":{$A:null}}]}`))
  expect by_id.apply_to(stored, missed) fails json.Error { .. }
}

test "an unset list stays unset, and doesn't take its default" {
  expect by_id.apply_to(Sheet { lines: none }, tree(lines(`{}`))).lines is none
}

data Crate { id: Int, spares: List<Crate>? = [], slots: List<Part> = [] }
data Depot is Json { lines: List<Crate> = [] }

test "in a new item, edits that add nothing leave a list as null would" {
  rules = Rules.new([
    :keyed("lines", "id"),
    :keyed("lines[].spares", "id"),
    :keyed("lines[].slots", "id"),
  ])
  update = tree(lines(`{"add":[{"id":1,"spares":{},"slots":{}}]}`))
  expect rules.apply_to(Depot {}, update).lines == [Crate { id: 1, spares: none }]
}

data Kit { id: Int, tools: List<Kit> = [Kit { id: 9, tools: [] }] }
data Shed is Json { lines: List<Kit> = [] }

test "in a new item, edits start from an empty list, and not from its default" {
  rules = Rules.new([:keyed("lines", "id"), :keyed("lines[].tools", "id")])
  update = tree(lines(`{"add":[{"id":1,"tools":{"add":[{"id":2}]}}]}`))
  expect rules.apply_to(Shed {}, update).lines == [Kit { id: 1, tools: [Kit { id: 2 }] }]
}
