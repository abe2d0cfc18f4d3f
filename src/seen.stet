// Leaves out of a typed value's JSON what's no part of that value.
import format { Layout, Written, version_member }
import json { Tree }
import ./contents { Contents }

pub fn stripped(tree: Tree, written: Written, layout: Layout) -> Tree {
  if written is :anything { return tree }

  match tree {
    :list(items) => {
      contents = Contents.of(tree, written, layout)
      :list(List.filled_by(items.size, at => stripped(items[at], contents.item(at), layout)))
    }
    :object(fields) => {
      contents = Contents.of(tree, written, layout)
      var members = List<(Str, Tree)>()
      for at, name in fields.names {
        if name == version_member and contents.version is not none { continue }
        members.push((name, stripped(fields.values[at], contents.member(name), layout)))
      }

      json.from_members(members)
    }
    :null | :bool(_) | :number(_) | :text(_) => tree
  }
}
