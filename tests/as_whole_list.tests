// Sends one change to `apply_to` as edits and as a whole list, which have to end in the same way.
import json { Json }
import permitted { Rule, Rules, equals }
import random { Rng }
import ./support/helpers { tree }

data Row { id: Int, n: Int = 1, owner: Text? = "desk" }
data Sheet is Json { rows: List<Row> }
data Pile is Json { rows: Set<Row> }

const marks: List<Rule> = [
  :fixed("rows[].id"),
  :increasing("rows[].n"),
  :write_once("rows[].owner"),
  :append_only("rows"),
  :frozen_when("rows[].n", equals("rows[].owner", "ann")),
]

const fields: List<Text> = ["", `,"n":0`, `,"n":2`, `,"n":null`, `,"owner":null`, `,"owner":"ann"`]

// `named` has the keys of the items that the edits are about.
data Change { edits: Text, whole: Text, named: Set<Int> }

fn item(id: Int, rest: Str) -> Text { "\{\"id\":{id}{rest}}" }
fn draw_item(edit rng: Rng, id: Int) -> Text { item(id, fields[rng.below(fields.size)]) }

fn draw_change(edit rng: Rng, stored: [Int]) -> Change {
  var order = copy stored, sent = Map<Int, Text>(), named = Set<Int>()
  var removes = List<Text>(), changes = List<Text>(), adds = List<Text>(), moves = List<Text>()
  for id in 0..8 {
    if rng.below(3) > 0 { continue }
    named.add(id)
    sent[id] = draw_item(edit rng, id)
    if not stored.has(id) {
      adds.push(sent[id])
      order.push(id)
    } else if rng.below(2) == 0 {
      changes.push(sent[id])
    } else {
      removes.push("{id}")
      order.retain(other => other != id)
    }
  }

  while not order.is_empty() and rng.below(2) == 0 {
    id = order.remove(rng.below(order.size))
    at = rng.below(order.size + 1)
    moves.push("\{\"key\":{id},\"before\":{json.encode(order.get(at))}}")
    order.insert(at, id)
    named.add(id)
  }

  lists = [("move", moves), ("add", adds), ("change", changes), ("remove", removes)]
  Change {
    edits: "\{{lists.map(((verb, entries)) => "\"{verb}\":[{entries.join(",")}]").join(",")}}",
    whole: "[{order.map(id => sent.get(id) else item(id, "")).join(",")}]",
    named,
  }
}

fn rows(value: Str) -> Text { "\{\"rows\":{value}}" }

fn outcome<T: Json + Owned + Equal>(rules: Rules, stored: T, sent: Str) -> Text {
  json.encode(rules.apply_to(stored, tree(rows(sent)))) catch error { "{error}" }
}

const only_keyed: List<Rule> = [:keyed("rows", "id")]

test "typed edits end as the whole list does, and leave the other items alone" (seed: Int) {
  var rng = random.new(seed), ids = List.filled_by(8, id => Int(id))
  rng.shuffle(edit ids)
  ids.truncate(rng.below(8))
  sheet = json.decode<Sheet>(
    rows("[{ids.map(id => draw_item(edit rng, id).replace(`"n":null`, `"n":3`)).join(",")}]")
  )

  change = draw_change(edit rng, ids)
  rules = Rules.new(only_keyed + marks.filter(_ => rng.below(4) == 0))
  pile = Pile { rows: Set.of(sheet.rows) }
  expect outcome(rules, sheet, change.edits) == outcome(rules, sheet, change.whole)
  expect outcome(rules, pile, change.edits) == outcome(rules, pile, change.whole)

  after = Rules.new(only_keyed).apply_to(sheet, tree(rows(change.edits)))
  expect after.rows.filter(row => not change.named.has(row.id))
    == sheet.rows.filter(row => not change.named.has(row.id))
}
