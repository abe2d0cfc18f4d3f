// Keeps a type's defaults from hiding a value from the rules.
import decimal
import format { Layout, Member, TimeUnit, Written }
import json { Tree }
import ./contents { Contents, unwrapped }
import ./record_type { RecordType }
import ./walk { is_leaf, rewritten }

// Returns a value's JSON as it would be if no type in it said `omits_defaults`.
pub fn with_defaults(take value: Tree, written: Written, type: RecordType) -> Tree {
  if not type.omits_defaults { return value }
  filled(value, written, type.layout)
}

fn filled(tree: Tree, written: Written, layout: Layout) -> Tree {
  if is_leaf(tree, written) { return tree }

  contents = Contents.of(tree, written, layout)
  var whole = rewritten(tree, contents, element => filled(element.tree, element.written(), layout))
  for field in contents.fields {
    if field.omits_default and tree.get(field.name) is none {
      _ = whole.put(field.name, omitted_default(field, layout))
    }
  }

  whole
}

// A layout only has the defaults that could be left out.
pub fn known_default(field: Member, layout: Layout) -> Tree? {
  if field.omits_default or field.default is not none {
    omitted_default(field, layout)
  } else {
    none
  }
}

// A default is only left out if it's a single value, or is empty.
fn omitted_default(field: Member, layout: Layout) -> Tree {
  scalar = field.default else return match unwrapped(field.value, layout) {
    :bytes | :ascii => :text("")
    :map(_, _, _, :object) => json.from_members([])
    else => :list([])
  }

  text: Text = match scalar {
    :bool(answer) => json.encode(answer)
    :int(number) => json.encode(number)
    :uint(number) => json.encode(number)
    :float(number) => json.encode(number)
    :text(words) => json.encode(words)
    :moment(moment) => json.encode(moment)
    :decimal(units, places) => decimal.text(units, places)
    :duration(micros) => TimeUnit.milliseconds.count_text(micros)
  }

  Tree.read_json(text) else panic("a single value is written as JSON")
}
