// The rules compare lists in order. So they're shown each Set, and each Map that's written as
// pairs, in an order that depends only on what it holds.
import format { Written }
import json { Tree }
import ../core/shape { Shape }
import ../core/trees { items_of }
import ../core/value { Nulls }
import ./contents { Contents, ListKind }
import ./identities { identities }
import ./record_type { RecordType }
import ./walk { is_leaf, rewritten_beside }

// Sorts each of them, but puts what `stored` doesn't have last, so that any growth is at the end.
pub fn ordered(tree: Tree, stored: Tree, shape: Shape, written: Written, type: RecordType) -> Tree {
  if is_leaf(tree, written) { return tree }

  contents = Contents.of(tree, written, type.layout)
  inner = rewritten_beside(tree, stored, shape, contents, (element, was, its_shape) => {
    ordered(element.tree, was, its_shape, element.written(), type)
  })

  if contents.list_kind is not :set | :pairs { return inner }
  match take inner {
    :list(items) => :list(sorted(items, items_of(stored), shape, contents.list_kind, type.nulls))
    other => other
  }
}

fn sorted(
  take items: List<Tree>,
  stored: [Tree],
  shape: Shape,
  kind: ListKind,
  nulls: Nulls,
) -> List<Tree> {
  kept = Set.of(identities(stored, shape, kind, nulls))
  ids = identities(items, shape, kind, nulls)
  var ranks = List.filled_by(ids.size, at => (not kept.has(ids[at]), ids[at][..], at))
  ranks.sort()
  ranks.map(((_, _, at)) => replace(edit items[at], :null))
}
