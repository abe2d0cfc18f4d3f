// Writes a typed record as the rules see it, so that its JSON differs just if its value does.
import format { Layout, Written, version_member }
import json { Tree }
import ../core/shape { Shape }
import ../core/trees { has_null_member }
import ./contents { Contents }
import ./record_type { RecordType }
import ./unordered { in_order }
import ./walk { is_leaf, rewritten }

// `stored` is how they see the stored record, or null if this is that record.
pub fn as_seen(take record: Tree, stored: Tree, shape: Shape, type: RecordType) -> Tree {
  claim if type.nulls is :missing and not type.has_unordered {
    succeeds and identical(result, old record)
  }

  if type.nulls is :held and has_null_member(record) {
    record = stripped(record, type.layout.root, type.layout)
  }

  in_order(record, stored, shape, type)
}

// Leaves out versions, and each null that's the same as a missing member.
pub fn stripped(tree: Tree, written: Written, layout: Layout) -> Tree {
  if is_leaf(tree, written) { return tree }

  contents = Contents.of(tree, written, layout)
  rewritten(tree, contents, element => {
    if element.name is some(name) {
      if name == version_member and contents.version is not none { return none }
      if element.tree is :null and not contents.holds_null(name, layout) { return none }
    }

    stripped(element.tree, element.written(), layout)
  })
}
