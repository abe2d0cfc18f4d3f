// One step of a walk that rewrites a typed record's JSON. Each adjustment says what becomes of an
// element, and calls itself to go deeper.
import format { Written }
import json { Tree }
import ../core/pairing { paired_or_new }
import ../core/shape { Shape }
import ../core/trees { member }
import ./contents { Contents }

// An item of a list, or a member of an object, which also has a `name`.
pub data Element { tree: read Tree, at: Size, name: Str?, parent: read Contents }

pub fn Element.written(self) -> Written {
  if @name is some(name) { @parent.member(name) } else { @parent.item(@at) }
}

// Whether there's nothing inside the value that its type could describe.
pub fn is_leaf(tree: Tree, written: Written) -> Bool {
  written is :anything or tree is not :list(_) | :object(_)
}

// Replaces each element of a list or an object, and leaves out those for which there's none.
pub inline fn rewritten<E>(
  tree: Tree,
  contents: Contents,
  rewrite: fn(Element) -> Tree? fails E,
) -> Tree fails E {
  match tree {
    :list(items) => rewritten_items(items, contents, rewrite)
    :object(fields) => {
      var members = List<(Str, Tree)>()

      // This lets a caller prove which members its closure leaves out.
      spec var left_out: [Size] = []
      for at, name in fields.names {
        invariant every i in 0..at {
          left_out.has(i) or any member in members { member.0 == fields.names[i] }
        }

        element = Element { tree: fields.values[at], at, name, parent: contents }
        if rewrite(element) is some(value) {
          members.push((name, value))
        } else {
          spec left_out += [at]
        }
      }

      json.from_members(members)
    }
    :null | :bool(_) | :number(_) | :text(_) => tree
  }
}

pub inline fn rewritten_items<E>(
  items: [Tree],
  contents: Contents,
  rewrite: fn(Element) -> Tree? fails E,
) -> Tree fails E {
  var kept = List<Tree>()
  for at, item in items {
    kept.push(rewrite(Element { tree: item, at, name: none, parent: contents }) else continue)
  }

  :list(kept)
}

// Like `rewritten`, but `rewrite` is also given what's stored for the element, and its shape. An
// item is paired by its key, and what's new has null.
pub inline fn rewritten_beside<E>(
  tree: Tree,
  stored: Tree,
  shape: Shape,
  contents: Contents,
  rewrite: fn(Element, Tree, Shape) -> Tree fails E,
) -> Tree fails E {
  were = if tree is :list(items) { paired_or_new(stored, items, shape) } else { [] }
  rewritten(tree, contents, element => if element.name is some(name) {
    rewrite(element, member(stored, name), shape.field(name))
  } else {
    rewrite(element, were[element.at], shape)
  })
}
