// A condition is declared without the record's type. This writes its values as the rules see that
// type's, with their defaults and with their Sets in order, so that equal values match.
import format { Layout, Written }
import json { Tree }
import ../core/pairing { positions_by_key }
import ../core/path { Path }
import ../core/protection { Protection }
import ../core/shape { Shape }
import ../core/trees { items_of, member }
import ../core/trigger { Trigger }
import ../core/value { Key, Value, max_levels }
import ../lemmas/adapting { is_adapted_from, is_true_assuming, needs_adapting }
import ./contents { Contents }
import ./record_type { RecordType }
import ./seen { constant_as_seen }

// The result is only for this stored record, whose variants' cases say what type is at each path.
pub fn typed_protection(
  protection: Protection,
  stored: Tree,
  shape: Shape,
  type: RecordType,
) -> Protection {
  claim if succeeds { is_adapted_from(result, protection) }
  claim succeeds
    or fails TooDeep {}
    or (fails json.Error(_)
      and protection.kind is :frozen_when(trigger)
      and needs_adapting(trigger))

  :frozen_when(trigger) = protection.kind else return protection
  Protection { ..protection, kind: :frozen_when(typed_trigger(trigger, stored, shape, type)) }
}

fn typed_trigger(trigger: Trigger, stored: Tree, shape: Shape, type: RecordType) -> Trigger {
  max_depth max_levels

  // Only a test that has a list or an object can get another answer.
  claim if succeeds {
    every record: Value {
      every keys: List<Key> {
        if result.is_true_of(record, keys) {
          is_true_assuming(trigger, record, keys, assumed: true)
        } else {
          not is_true_assuming(trigger, record, keys, assumed: false)
        }
      }
    }
  }

  claim if not needs_adapting(trigger) { succeeds or fails TooDeep {} }

  match trigger {
    :all_of(parts) => :all_of(parts.map(part => typed_trigger(part, stored, shape, type)))
    :any_of(parts) => :any_of(parts.map(part => typed_trigger(part, stored, shape, type)))
    :one_of(path, values, trees) | :none_of(path, values, trees) if values.any(has_parts) => {
      :any_of(uses_of(path, stored, shape, type.layout).map(use => {
        typed = trees.map(tree => typed_value(tree, path, shape, use.written, type))
        test: Trigger = if trigger is :one_of(_, _, _) {
          :one_of(path, typed, trees)
        } else {
          :none_of(path, typed, trees)
        }

        Trigger.all_of([:in_items(path.lists.size, use.items), test])
      }))
    }
    else => trigger
  }
}

fn has_parts(value: Value) -> Bool { value is :list(_) | :object(_) | :keyed(_) }

fn typed_value(tree: Tree, path: Path, shape: Shape, written: Written, type: RecordType) -> Value {
  shape.read_at(path, constant_as_seen(tree, shape.at(path.names()), written, type), type.nulls)
}

// A type, and the keys of the items that have it at some path.
data Use { written: Written, items: Set<List<Key>> }

fn uses_of(path: Path, stored: Tree, shape: Shape, layout: Layout) -> List<Use> {
  var places: List<Place> = [Place { keys: [], tree: stored, shape, written: layout.root }]
  for names in path.lists {
    var inner = List<Place>()
    for place in take places { inner.append(place.field(names, layout).items(layout)) }
    places = inner
  }

  var uses = List<Use>()
  for item in take places {
    Place { keys, written, .. } = item.field(path.fields, layout)
    if edit uses.first_where(use => use.written == written) is some(use) {
      use.items.add(keys)
    } else {
      uses.push(Use { written, items: Set.of([keys]) })
    }
  }

  uses
}

data Place { keys: List<Key>, tree: read Tree, shape: read Shape, written: Written }

fn Place.field(take self, names: [Text], layout: Layout) -> Place {
  from self

  for name in names {
    @written = Contents.of(@tree, @written, layout).member(name)
    @tree = member(@tree, name)
    @shape = @shape.field(name)
  }

  self
}

fn Place.items(take self, layout: Layout) -> List<Place> {
  from self

  contents = Contents.of(@tree, @written, layout)
  var places = List<Place>()
  for key, at in positions_by_key(items_of(@tree), @shape) {
    tree = items_of(@tree)[at]
    places.push(Place { keys: @keys + [key], tree, shape: @shape, written: contents.item(at) })
  }

  places
}
