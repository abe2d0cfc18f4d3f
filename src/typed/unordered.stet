// The rules compare lists in order. So they're shown each Set, and each Map that's written as
// pairs, in an order that depends only on what it holds.
import format { Written }
import json { Tree }
import ../core/pairing { paired_or_new }
import ../core/shape { Shape }
import ../core/trees { items_of, member }
import ../core/value { Nulls }
import ./contents { Contents, ListKind }
import ./identities { identities }
import ./record_type { RecordType }

// Sorts each of them, but puts what `stored` doesn't have last, so that any growth is at the end.
pub fn in_order(take record: Tree, stored: Tree, shape: Shape, type: RecordType) -> Tree {
  claim if not type.has_unordered { succeeds and identical(result, old record) }

  if not type.has_unordered { return record }
  ordered(record, stored, shape, type.layout.root, type)
}

pub fn ordered(tree: Tree, stored: Tree, shape: Shape, written: Written, type: RecordType) -> Tree {
  if written is :anything { return tree }

  match tree {
    :list(items) => {
      contents = Contents.of(tree, written, type.layout)
      were = paired_or_new(stored, items, shape)
      inner = List.filled_by(
        items.size,
        at => ordered(items[at], were[at], shape, contents.item(at), type),
      )

      if contents.list_kind is not :set | :pairs { return :list(inner) }
      :list(sorted(inner, items_of(stored), shape, contents.list_kind, type.nulls))
    }
    :object(fields) => {
      contents = Contents.of(tree, written, type.layout)
      var members = List<(Str, Tree)>()
      for at, name in fields.names {
        (part, was) = (fields.values[at], member(stored, name))
        members.push((name, ordered(part, was, shape.field(name), contents.member(name), type)))
      }

      json.from_members(members)
    }
    :null | :bool(_) | :number(_) | :text(_) => tree
  }
}

fn sorted(
  take items: List<Tree>,
  stored: [Tree],
  shape: Shape,
  kind: ListKind,
  nulls: Nulls,
) -> List<Tree> {
  kept = Set.of(identities(stored, shape, kind, nulls))
  ids = identities(items, shape, kind, nulls)
  var ranks = List.filled_by(ids.size, at => (not kept.has(ids[at]), ids[at][..], at))
  ranks.sort()
  ranks.map(((_, _, at)) => replace(edit items[at], :null))
}
