import json
import permitted { Conflict, Misshapen, Rule, Rules, equals }
import ./support/helpers { applied, tree }

const keyed: List<Rule> = [:keyed("lines", "sku")]

const invoice =
  `{"status":"paid","lines":[{"sku":"a","n":1},{"sku":"b","n":2,"note":"x"},{"sku":"c","n":3}]}`

fn lines(value: Str) -> Text { `{"lines":` + value + "}" }
fn paid(items: Str) -> Text { `{"status":"paid","lines":` + items + "}" }
fn edited(edits: Str, rules: [Rule] = []) -> Text { applied(keyed + rules, invoice, lines(edits)) }

test "items are removed, changed in place and added at the end" {
  expect edited(`{"add":[{"sku":"e"},{"sku":"d"}],"change":[{"sku":"b","n":5}],"remove":["a"]}`)
    == paid(`[{"sku":"b","n":5,"note":"x"},{"sku":"c","n":3},{"sku":"e"},{"sku":"d"}]`)
  expect edited(`{"remove":["c","a","b"]}`) == paid("[]")
  expect edited(each(`{}`, `{"add":null,"remove":[]}`)) == invoice
}

test "an unset list stays unset, and gets no parent, unless something is added" {
  rules: List<Rule> = [:keyed("a.lines", "sku")]
  stored = each(`{}`, `{"a":null}`, `{"a":{}}`, `{"a":{"lines":null}}`)
  expect applied(rules, stored, each(`{"a":{"lines":{}}}`, `{"a":{"lines":{"add":[]}}}`)) == stored
  expect applied(rules, stored, `{"a":{"lines":{"add":[{"sku":1}]}}}`)
    == `{"a":{"lines":[{"sku":1}]}}`
  expect applied(rules, stored, `{"a":{"lines":{"remove":[1]}}}`) == "a.lines[sku=1] isn't there"
}

test "a conflict can be shown as text, or written as JSON" {
  update = tree(lines(`{"add":[{"sku":"a"}],"remove":[7]}`))
  _ = Rules.new(keyed).apply(tree(invoice), update) catch Conflict(conflict) {
    expect "{conflict}" == `lines[sku="a"] is already there; lines[sku=7] isn't there`
    expect json.encode(conflict)
      == `{"items":[{"path":"lines[sku=\"a\"]","reason":"already_there"},`
        + `{"path":"lines[sku=7]","reason":"not_there"}]}`
    return
  }

  expect false
}

test "malformed edits blame the proposed record, even if they're stale too" {
  (edits, fault) = each(
    (`{"a":null}`, "has an edit that isn't remove, change, add or move"),
    (`{"remove":"a"}`, "needs a list for remove"),
    (`{"remove":[true]}`, "has no string or number as a key in entry 0 of remove"),
    (`{"add":[{"n":1}]}`, "has no string or number as a key in entry 0 of add"),
    (`{"change":[{"sku":"x"},"a"]}`, "has no string or number as a key in entry 1 of change"),
    (`{"remove":["x","a"],"add":[{"sku":"a"}]}`, "repeats a key in entry 0 of add"),
    (
      `{"move":[{"key":"a","after":"b"}]}`,
      "has a member that isn't key or before in entry 0 of move",
    ),
    (`{"move":[{"before":"b"}]}`, "has no string or number as a key in entry 0 of move"),
    (`{"move":[{"key":"a","before":[]}]}`, "has no string or number as a key in entry 0 of move"),
    (`{"move":[{"key":"x"},"a"]}`, "has no string or number as a key in entry 1 of move"),
    (`{"remove":[1,1.0]}`, "repeats a key in entry 1 of remove"),
  )

  expect edited(edits) == "lines {fault}, in the proposed record"
}

test "a stored list that can't be paired takes no edits, but can be sent back" {
  stored = lines(each(`[{"sku":"a"},{"sku":"a"}]`, `[1]`, `1`, `{"a":1}`, `{"remove":["b"]}`))
  update = lines(each(`{"remove":["a"]}`, `{}`, `{"add":null}`))
  expect Rules.new(keyed).apply(tree(stored), tree(update)) fails Misshapen {
    record: :stored,
    path: "lines",
    ..,
  }

  expect applied(keyed, stored, stored) == stored
}

test "part of an object that's stored in place of a list can be sent back" {
  stored = lines(`{"a":1,"b":2}`)
  expect applied(keyed, stored, lines(`{"a":1.0}`)) == stored
}

test "check takes no edits, and nor does a list without a key" {
  update = lines(`{"remove":["a"]}`)
  expect Rules.new(keyed).check(tree(invoice), tree(update)) fails Misshapen {
    record: :proposed,
    path: "lines",
    problem: :not_a_list,
  }

  expect applied([], invoice, update) == paid(`{"remove":["a"]}`)
}

test "the rules judge the record that results" {
  rules: List<Rule> = [:fixed("lines[].sku"), :increasing("lines[].n")]
  expect edited(`{"change":[{"sku":"c","n":0}],"remove":["a"]}`, rules)
    == `lines[sku="a"].sku is fixed; lines[sku="a"].n can't be cleared; `
      + `lines[sku="c"].n can't decrease`
}

test "moves come last, however the edits are written, and are carried out in turn" {
  expect edited(
    `{"move":[{"key":"d","before":"b"},{"key":"b"}],"add":[{"sku":"d","n":4}],`
      + `"change":[{"sku":"b","note":null}],"remove":["a"]}`
  ) == paid(`[{"sku":"d","n":4},{"sku":"c","n":3},{"sku":"b","n":2}]`)
  expect edited(`{"add":null,"move":[{"key":"b","before":"b"}]}`) == invoice
  expect edited(`{"move":[{"key":"a","before":null},{"key":"a","before":"b"}]}`) == invoice
}

test "each stale key is listed once, in the order written, and before any violation" {
  update = `{"status":"draft","lines":{"add":[{"sku":"a","n":1}],"change":[{"sku":"x","n":9}],`
    + `"remove":["c","y"],"move":[{"key":"x","before":"c"}]}}`
  expect applied(each(keyed, keyed + [Rule.fixed("status")]), invoice, update)
    == `lines[sku="a"] is already there; lines[sku="x"] isn't there; `
      + `lines[sku="y"] isn't there; lines[sku="c"] isn't there`
  expect edited(`{"move":[{"before":1,"key":2},{"key":3,"before":3}],"remove":[1]}`)
    == "lines[sku=1] isn't there; lines[sku=2] isn't there; lines[sku=3] isn't there"
}

test "an append-only list takes new items only at its end" {
  rules = [Rule.append_only("lines")]
  expect edited(`{"add":[{"sku":"d"}]}`, rules) == invoice.replace("]", `,{"sku":"d"}]`)
  expect edited(`{"add":[{"sku":"d"}],"move":[{"key":"d","before":"a"}]}`, rules)
    == "lines can only be added to"
}

test "a frozen list takes only edits that leave it as it was" {
  rules = [Rule.frozen_when("lines", equals("status", "paid"))]
  expect edited(`{"change":[{"sku":"a","n":1.0}],"move":[{"key":"a","before":"b"}]}`, rules)
    == invoice
  expect edited(`{"move":[{"key":"a"}]}`, rules) == "lines is frozen"
}

const nested = keyed + [Rule.keyed("lines[].parts", "id")]
const kit = `{"lines":[{"sku":"a","parts":[{"id":1},{"id":"1"}]},{"sku":"b"}]}`

fn kit_after(sent: Str) -> Text { applied(nested, kit, lines(sent)) }

test "edits can be inside other edits, or inside a whole list" {
  expect kit_after(
    `{"change":[{"sku":"a","parts":{"remove":[1.0]}},{"sku":"b","parts":{"add":[{"id":2}]}}]}`
  ) == lines(`[{"sku":"a","parts":[{"id":"1"}]},{"sku":"b","parts":[{"id":2}]}]`)
  expect kit_after(`[{"sku":"b","parts":{"add":[]}},{"sku":"a","parts":{"remove":["1",1]}}]`)
    == lines(`[{"sku":"b"},{"sku":"a","parts":[]}]`)
  expect kit_after(`{"remove":["a"],"add":[{"sku":"c","parts":{"add":[{"id":1}]}}]}`)
    == lines(`[{"sku":"b"},{"sku":"c","parts":[{"id":1}]}]`)
}

test "nothing inside a stale item is listed, but it may be malformed" {
  expect kit_after(
    `{"change":[{"sku":"b","parts":{"remove":[1]}},{"sku":"z","parts":{"remove":[1]}}]}`
  ) == `lines[sku="b"].parts[id=1] isn't there; lines[sku="z"] isn't there`
  expect kit_after(`{"change":[{"sku":"z","parts":{"remove":1}}]}`)
    == `lines[sku="z"].parts needs a list for remove, in the proposed record`
}

test "anything else that's misshapen is reported before a conflict too" {
  expect kit_after(`{"remove":["z"],"change":[{"sku":"b","parts":[{"id":1},{"id":1}]}]}`)
    == `lines[sku="b"].parts repeats a key in item 1, in the proposed record`
  expect applied(keyed, "[]", lines(`{"remove":["z"]}`)) == "the stored record isn't an object"
}

test "a whole list with edits in it has to be paired, unless it's sent back" {
  item = `{"sku":"a","parts":{"remove":[1]}}`
  (once, twice) = (lines("[{item}]"), lines("[{item},{item}]"))
  expect applied(nested, kit, twice) == "lines repeats a key in item 1, in the proposed record"
  expect applied(nested, twice, once) == "lines repeats a key in item 1, in the stored record"
  expect applied(nested, twice, twice) == twice
}
