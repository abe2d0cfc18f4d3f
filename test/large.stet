// Runs the built package on records that are long, wide and deep. Work that grew with the square of
// their size would make this time out.
import json { Json, Tree }
import permitted { Conflict, Forbidden, Rules, equals }

const count = 100_000

fn tree(text: Str) -> Tree {
  json.parse_with(text, json.Options { max_depth: 10_000 }).tree()
}

fn joined(piece: fn(Int) -> Text) -> Text { List.filled_by(count, at => piece(at)).join(",") }

fn expect_violations(name: Str, expected: Int, rules: Rules, stored: Str, update: Str) {
  (before, sent) = (tree(stored), tree(update))
  start = Clock.monotonic()
  var found = 0
  _ = rules.apply(before, sent) catch Forbidden(forbidden) { found = forbidden.violations.size }
  Console.print("{name}: {found} violations in {Clock.monotonic() - start}")
  if found != expected { panic("the wrong number of violations") }
}

fn long_list() {
  rules = Rules.new([
    :keyed("a", "id"),
    :fixed("a[].id"),
    :increasing("a[].n"),
    :frozen_when("a", equals("paid", true)),
  ])

  items = joined(at => "\{\"id\":{at},\"n\":5}")
  reversed = joined(at => "\{\"id\":{count - 1 - at},\"n\":6}")
  update = "\{\"a\":[{reversed}]}"
  expect_violations("long list", 0, rules, "\{\"a\":[{items}]}", update)
  expect_violations(
    "frozen long list",
    count + 1,
    rules,
    "\{\"paid\":true,\"a\":[{items}]}",
    update,
  )
}

fn editable_fields() {
  rules = Rules.new([:keyed("a", "id"), :fixed(""), :editable("a[].info.memo")])
  stored = "\{\"a\":[{joined(at => "\{\"id\":{at},\"n\":5}")}]}"
  update = "\{\"a\":[{joined(at => "\{\"id\":{at},\"n\":5,\"info\":\{\"memo\":1}}")}]}"
  expect_violations("editable fields", 0, rules, stored, update)
  expect_violations(
    "editable and fixed fields",
    count,
    rules,
    stored,
    update.replace(`"n":5`, `"n":6`),
  )
}

fn wide_object() {
  stored = "\{{joined(at => "\"f{at}\":1")}}"
  update = "\{{joined(at => "\"f{at}\":null")}}"
  expect_violations("wide object", count, Rules.new([:append_only("")]), stored, update)
}

// Each inner item's path has the outer key in it.
fn long_key() {
  rules = Rules.new([:keyed("a", "id"), :keyed("a[].b", "id"), :fixed("a[].b[].id")])
  stored =
    "\{\"a\":[\{\"id\":\"{"k".repeat(1_000_000)}\",\"b\":[{joined(at => "\{\"id\":{at}}")}]}]}"
  expect_violations("long key", count, rules, stored, `{"a":null}`)
}

fn nested(levels: Int, leaf: Str) -> Text { `{"a":`.repeat(levels) + leaf + "}".repeat(levels) }

fn deep_object() {
  rules = Rules.new([:fixed("")])
  expect_violations("deep object", 1, rules, nested(4_095, "1"), nested(4_095, "2"))
  expect_violations("deep removal", 1, rules, nested(4_095, "1"), `{"a":null}`)
  _ = rules.apply(tree("\{}"), tree(nested(9_000, "1"))) catch TooDeep {} { return }
  panic("a record that's too deep was accepted")
}

// Each change's path goes through all the levels above it.
fn deep_and_wide_object() {
  name = "\"{"n".repeat(200)}\""
  stored = nested(1_000, "\{}").replace(`"a"`, name)
  update = nested(1_000, "\{{joined(at => "\"f{at}\":1")}}").replace(`"a"`, name)
  expect_violations("deep and wide object", count, Rules.new([:fixed("")]), stored, update)
}

data Row { id: Int = 0, owner: Text? = "desk" }
data Sheet is Json { rows: List<Row> }

Row is Json { omits_defaults = true }

fn long_typed_list() {
  rules = Rules.new([:keyed("rows", "id"), :fixed("rows[].id")])
  stored = Sheet { rows: List.filled_by(count, id => Row { id }) }
  update = tree("\{\"rows\":[{joined(at => "\{\"id\":{at},\"owner\":null}")}]}")
  start = Clock.monotonic()
  rows = rules.apply_to(stored, update).rows
  Console.print("long typed list: updated in {Clock.monotonic() - start}")
  if rows != List.filled_by(count, id => Row { id, owner: none }) { panic("the wrong rows") }
}

fn rows(value: Str) -> Text { "\{\"rows\":{value}}" }
fn row(id: Int, owner: Str = "a") -> Text { "\{\"id\":{id},\"owner\":\"{owner}\"}" }
fn edits(verb: Str, entries: Str) -> Tree { tree(rows("\{\"{verb}\":[{entries}]}")) }

const keyed_rows = Rules.new([:keyed("rows", "id")])

fn expect_edited(verb: Str, entries: Str, expected: Str) {
  (stored, update) = (rows("[{joined(at => row(at))}]"), edits(verb, entries))
  (before, sheet) = (tree(stored), json.decode<Sheet>(stored))
  start = Clock.monotonic()
  after = keyed_rows.apply(before, update)
  middle = Clock.monotonic()
  typed = keyed_rows.apply_to(sheet, update)
  Console.print("{verb}: edited in {middle - start}, and typed in {Clock.monotonic() - middle}")
  record = rows("[{expected}]")
  if after.json() != record or typed != json.decode<Sheet>(record) { panic("the wrong rows") }
}

fn many_edits() {
  (all, more) = (joined(at => row(at)), joined(at => row(count + at)))
  reversed = joined(at => row(count - 1 - at))
  expect_edited("remove", joined(at => "{at}"), "")
  expect_edited("change", joined(at => row(count - 1 - at, "b")), joined(at => row(at, "b")))
  expect_edited("add", more, "{all},{more}")
  expect_edited("move", joined(at => "\{\"key\":{count - 1 - at}}"), reversed)
  expect_edited("move", joined(at => "\{\"key\":{at},\"before\":{max(at - 1, 0)}}"), reversed)

  (stored, update) = (tree(rows("[{all}]")), edits("change", more))
  start = Clock.monotonic()
  var found = 0
  _ = keyed_rows.apply(stored, update) catch Conflict(conflict) { found = conflict.items.size }
  Console.print("stale edits: {found} found in {Clock.monotonic() - start}")
  if found != count { panic("the wrong number of stale keys") }
}

data Part { id: Int }
data Kit { id: Int, parts: List<Part> }
data Shelf is Json { rows: List<Kit> }

fn many_inner_edits() {
  rules = Rules.new([:keyed("rows", "id"), :keyed("rows[].parts", "id")])
  stored = Shelf { rows: List.filled_by(count, id => Kit { id, parts: [Part { id: 0 }] }) }
  inner = `{"remove":[0],"add":[{"id":1}]}`
  update = edits("change", joined(at => "\{\"id\":{at},\"parts\":{inner}}"))
  start = Clock.monotonic()
  kits = rules.apply_to(stored, update).rows
  Console.print("inner edits: edited in {Clock.monotonic() - start}")
  if kits != List.filled_by(count, id => Kit { id, parts: [Part { id: 1 }] }) {
    panic("the wrong kits")
  }
}

data Store is Json { ids: Set<Int>, counts: Map<i128, Int>, rest: json.Unknown }

fn long_collections() {
  rules = Rules.new([:append_only("ids"), :fixed("counts"), :fixed("deep")])
  (ids, counts) = (joined(at => "{at}"), joined(at => "\"{at}\":1"))
  stored =
    json.decode<Store>("\{\"ids\":[{ids}],\"counts\":\{{counts}},\"deep\": {nested(4_000, "1")}}")
  (reversed, nulls) = (joined(at => "{count - at}"), joined(at => "\"{count + at}\":null"))
  update = tree("\{\"ids\":[{reversed},0],\"counts\":\{{nulls}}}")
  start = Clock.monotonic()
  after = rules.apply_to(stored, update)
  Console.print("long collections: updated in {Clock.monotonic() - start}")
  if after.ids.size != count + 1 or after.rest != stored.rest { panic("the wrong record") }
}

type State = open | closed(Text?)
data Job { id: Int, state: State = :open, approvals: Map<Text, Text?> }
data Board is Json { rows: List<Job> }

fn many_nones() {
  rules = Rules.new([:keyed("rows", "id"), :fixed("rows[].approvals")])
  items = joined(at => "\{\"id\":{at},\"approvals\":\{\"ann\":null}}")
  stored = json.decode<Board>(rows("[{items}]"))
  change = `"stet_version":1,"state":{"closed":null}`
  update = edits("change", joined(at => "\{\"id\":{at},{change}}"))
  start = Clock.monotonic()
  jobs = rules.apply_to(stored, update).rows
  Console.print("many nones: edited in {Clock.monotonic() - start}")
  if jobs != stored.rows.map(job => Job { ..job, state: :closed(none) }) { panic("the wrong jobs") }
}

fn main() {
  long_collections()
  many_nones()
  long_list()
  editable_fields()
  long_typed_list()
  many_edits()
  many_inner_edits()
  wide_object()
  long_key()
  deep_object()
  deep_and_wide_object()
}
