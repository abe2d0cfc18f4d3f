// In something new, an object that only clears things is taken as it's sent.
import json { Json }
import permitted { Rules }
import ./helpers { tree }

data Doc { id: Int, grants: Map<Text, Text> = Map.of_pairs<Text, Text>([("everyone", "read")]) }
data Ship { carrier: Text? = "post", days: Int = 3 }
data Line { sku: Text, ship: Ship = Ship {} }
data Shop is Json { docs: List<Doc> = [], lines: List<Line> = [], rush: Line? = none }

const rules = Rules.new([:keyed("docs", "id"), :keyed("lines", "sku")])

fn updated(update: Str) -> Shop { rules.apply_to(Shop {}, tree(update)) }

test "a new document doesn't get the default grant that's cleared" {
  expect updated(`{"docs":{"add":[{"id":1,"grants":{"everyone":null}}]}}`).docs
    == [Doc { id: 1, grants: Map() }]
  expect updated(`{"docs":{"add":[{"id":1}]}}`).docs == [Doc { id: 1 }]
}

data BareLine { sku: Text, ship: Ship }
data BareShop is Json { lines: List<BareLine> }

test "a new line doesn't get the default carrier that's cleared" {
  (update, ship) = (`{"lines":[{"sku":"c","ship":{"carrier":null}}]}`, Ship { carrier: none })
  expect updated(update).lines == [Line { sku: "c", ship }]
  expect rules.apply_to(BareShop { lines: [] }, tree(update)).lines == [BareLine { sku: "c", ship }]
  expect updated(`{"rush":{"sku":"c","ship":{"carrier":null}}}`).rush == Line { sku: "c", ship }
}

test "an optional object that would be none stays none" {
  expect updated(`{"rush":{"ship":{"carrier":null}}}`) == Shop {}
}
