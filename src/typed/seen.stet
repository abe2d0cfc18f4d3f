// Writes a typed record as the rules see it, so that its JSON differs just if its value does.
import format { Layout, Written, version_member }
import json { Tree }
import ../core/shape { Shape }
import ../core/trees { has_null_member }
import ./contents { Contents }
import ./record_type { RecordType }
import ./unordered { in_order }

// `stored` is how they see the stored record, or null if this is that record.
pub fn as_seen(take record: Tree, stored: Tree, shape: Shape, type: RecordType) -> Tree {
  claim if type.nulls is :missing and not type.has_unordered {
    succeeds and identical(result, old record)
  }

  if type.nulls is :held and has_null_member(record) {
    record = stripped(record, type.layout.root, type.layout)
  }

  in_order(record, stored, shape, type)
}

// Leaves out versions, and each null that's the same as a missing member.
pub fn stripped(tree: Tree, written: Written, layout: Layout) -> Tree {
  if written is :anything { return tree }

  match tree {
    :list(items) => {
      contents = Contents.of(tree, written, layout)
      :list(List.filled_by(items.size, at => stripped(items[at], contents.item(at), layout)))
    }
    :object(fields) => {
      contents = Contents.of(tree, written, layout)
      var members = List<(Str, Tree)>()
      for at, name in fields.names {
        if name == version_member and contents.version is not none { continue }
        if fields.values[at] is :null and not contents.holds_null(name, layout) { continue }
        members.push((name, stripped(fields.values[at], contents.member(name), layout)))
      }

      json.from_members(members)
    }
    :null | :bool(_) | :number(_) | :text(_) => tree
  }
}
