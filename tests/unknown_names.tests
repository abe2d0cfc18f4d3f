// A name that the type doesn't have is refused with a json.Error that says which, and where.
import json { Json }
import permitted { Rules }
import ./helpers { tree, verdict }

data Ship { carrier: Text? = "post", days: Int = 3 }
data Line { sku: Text, ship: Ship = Ship {} }
data Shop is Json { lines: List<Line> = [] }

test "a mistyped name is named, with no line or column" {
  (update, path) = each(
    (`{"extra":1}`, "extra"),
    (`{"lines":[{"sku":"c","ship":{"speed":1}}]}`, "lines[0].ship.speed"),
  )

  expect Rules.new([:keyed("lines", "sku")]).apply_to(Shop {}, tree(update)) fails json.Error { .. }
  expect verdict([:keyed("lines", "sku")], Shop {}, update) == "\"{path}\" isn't a known field"
}
