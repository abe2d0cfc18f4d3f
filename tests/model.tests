// Compares the package with a plain model of one kind of record, under generated rules. The model
// is written from the spec, and calls nothing of the package's.
import json { Json }
import permitted { Forbidden, Rule, Rules, differs, equals }
import ./support/helpers { tree }

// With so few values, keys often match and a field is often sent as it is.
type Small = Int where 0 <= it <= 2

data Part { id: Small, x: Small? }
data Item { id: Small, lock: Small?, x: Small?, parts: List<Part>? }
data Meta { x: Small?, log: List<Small>? }
data Record is Json { lock: Small?, meta: Meta?, items: List<Item>? }

// In these, none is a field that's omitted, and some(none) is one that's sent as null.
data PartUpdate { id: Small, x: Small?? }
data ItemUpdate { id: Small, lock: Small??, x: Small??, parts: List<PartUpdate>?? }
data MetaUpdate { x: Small??, log: List<Small>?? }
data Update is Json { lock: Small??, meta: MetaUpdate??, items: List<ItemUpdate>?? }

fn updated(record: Record, update: Update) -> Record {
  Record {
    lock: update.lock else record.lock,
    meta: match update.meta {
      none => record.meta
      some(none) => none
      some(some(sent)) => updated_meta(record.meta, sent)
    },
    items: match update.items {
      none => record.items
      some(none) => none
      some(some(sent)) => sent.map(item => updated_item(record.items else [], item))
    },
  }
}

fn updated_meta(stored: Meta?, sent: MetaUpdate) -> Meta? {
  meta = Meta { x: sent.x else stored?.x, log: sent.log else stored?.log }
  only_clears = meta == Meta { x: none, log: none } and sent != MetaUpdate { x: none, log: none }
  if stored is none and only_clears { none } else { meta }
}

fn updated_item(items: [Item], sent: ItemUpdate) -> Item {
  stored = items.first_where(item => item.id == sent.id)
  Item {
    id: sent.id,
    lock: sent.lock else stored?.lock,
    x: sent.x else stored?.x,
    parts: match sent.parts {
      none => stored?.parts
      some(none) => none
      some(some(parts)) => parts.map(part => {
        before = (stored?.parts else []).first_where(each_part => each_part.id == part.id)?.x
        Part { id: part.id, x: part.x else before }
      })
    },
  }
}

table Target | path: Str {
  lock       | "lock"
  meta       | "meta"
  meta_x     | "meta.x"
  log        | "meta.log"
  items      | "items"
  item       | "items[]"
  item_x     | "items[].x"
  parts      | "items[].parts"
  part_x     | "items[].parts[].x"
}

type Mark = fixed | write_once | increasing | append_only | frozen_by_record | frozen_by_item

fn rule(target: Target, mark: Mark) -> Rule {
  match mark {
    :fixed => :fixed(target.path)
    :write_once => :write_once(target.path)
    :increasing => :increasing(target.path)
    :append_only => :append_only(target.path)
    :frozen_by_record => :frozen_when(target.path, equals("lock", 1))
    :frozen_by_item => :frozen_when(target.path, differs("items[].lock", 0))
  }
}

// A list's items and an object's members are held as text, which is the same if they are.
type Content = number(Int) | list(List<Text>) | object(List<Text>)

// `item` and `part` are the keys of the list items that the field is in.
data Cell { target: Target, item: Small? = none, part: Small? = none }

fn Cell.address(self) -> Text {
  @target.path
    .replace("items[]", "items[id={@item else 0}]")
    .replace("parts[]", "parts[id={@part else 0}]")
}

fn list_of<T: Json>(items: [T]) -> Content { :list(items.map(item => json.encode(item))) }

fn object_of<T: Json>(value: T) -> Content {
  doc = json.parse(json.encode(value))
  :object(doc.root().entries().map(member => "{member.name}={member.value.json()}"))
}

Part is Json
Item is Json
Meta is Json

// Every field of the record that's set.
fn cells(record: Record) -> Map<Cell, Content> {
  var found = Map<Cell, Content>()
  if record.lock is some(lock) { found[Cell { target: :lock }] = :number(lock) }
  if record.meta is some(meta) { found[Cell { target: :meta }] = object_of(meta) }
  if record.meta?.x is some(x) { found[Cell { target: :meta_x }] = :number(x) }
  if record.meta?.log is some(log) { found[Cell { target: :log }] = list_of(log) }
  if record.items is some(items) { found[Cell { target: :items }] = list_of(items) }
  for each_item in record.items else [] {
    item = each_item.id
    found[Cell { target: :item, item }] = object_of(each_item)
    if each_item.x is some(x) { found[Cell { target: :item_x, item }] = :number(x) }
    if each_item.parts is some(parts) { found[Cell { target: :parts, item }] = list_of(parts) }
    for part in each_item.parts else [] {
      if part.x is some(x) {
        found[Cell { target: :part_x, item, part: part.id }] = :number(x)
      }
    }
  }

  found
}

fn refusal(mark: Mark, cell: Cell, stored: Record, was: Content?, now: Content?) -> Str? {
  if was == now { return none }

  item = (stored.items else []).first_where(each_item => each_item.id == cell.item)
  is_new = cell.item is not none and item is none
    or cell.part is not none and not (item?.parts else []).any(part => part.id == cell.part)

  match mark {
    :fixed => if is_new { none } else { "fixed" }
    :write_once => if was is none { none } else { "already_set" }
    :frozen_by_record => if stored.lock == 1 { "frozen" } else { none }
    :frozen_by_item => if item is not none and item?.lock != 0 { "frozen" } else { none }
    :increasing => match (was, now) {
      (_, none) => "cleared"
      (none, some(:number(_))) => none
      (some(:number(a)), some(:number(b))) => if b < a { "decreased" } else { none }
      else => "not_comparable"
    }
    :append_only => match (was, now) {
      (some(:list([]) | :object([])), none) | (none, some(:list(_) | :object(_))) => none
      (some(:list(a)), some(:list(b))) if b.size > a.size and b[..a.size] == a => none
      (some(:object(a)), some(:object(b))) if a.all(member => b.has(member)) => none
      else => "not_appended"
    }
  }
}

// Repeated keys are refused before any rule is judged, which keyed.tests covers.
fn without_repeats(take record: Record, take update: Update) -> (Record, Update) {
  if edit record.items is some(items) {
    keep_first(edit items, item => item.id)
    for edit item in items {
      if edit item.parts is some(parts) { keep_first(edit parts, part => part.id) }
    }
  }

  if edit update.items is some(some(items)) {
    keep_first(edit items, item => item.id)
    for edit item in items {
      if edit item.parts is some(some(parts)) { keep_first(edit parts, part => part.id) }
    }
  }

  (record, update)
}

fn keep_first<T>(edit items: List<T>, id: fn(T) -> Int) {
  var seen = Set<Int>()
  items.retain(item => seen.add(id(item)))
}

fn compare_with_model(marks: [(Target, Mark)], stored: Record, update: Update) {
  proposed = updated(stored, update)
  (before, after) = (cells(stored), cells(proposed))
  var rules: List<Rule> = [:keyed("items", "id"), :keyed("items[].parts", "id")]
  var expected = Set<(Text, Text)>()
  for (target, mark) in marks {
    if mark is :frozen_by_item and not target.path.starts_with("items[]") { continue }
    rules.push(rule(target, mark))
    for cell in (before.keys() + after.keys()).filter(cell => cell.target == target) {
      if refusal(mark, cell, stored, before.get(cell), after.get(cell)) is some(reason) {
        expected.add((cell.address(), reason))
      }
    }
  }

  (made, sent) = (Rules.new(rules), tree(json.encode(update)))
  record = made.apply(tree(json.encode(stored)), sent) catch Forbidden(e) {
    expect e.violations.all(found => expected.has((found.protected, found.reason.name)))

    // If a parent's rule has the same objection, the change is listed under just one of the two.
    for (address, reason) in expected {
      expect e.violations.any(
        found => found.path.starts_with(address) and found.reason.name == reason
      )
    }

    expect e.violations.all(
      found => found.path.starts_with(found.protected) and found.before != found.after
    )
    _ = made.apply_to(stored, sent) catch Forbidden(typed) {
      expect typed.violations.map(found => "{found}").sorted()
        == e.violations.map(found => "{found}").sorted()
      return
    }

    expect false
    return
  }

  expect expected.is_empty()
  expect json.decode_strict<Record>(record.json()) == proposed
  expect made.apply_to(stored, sent) == proposed
}

test "each rule by itself agrees with the model" (record: Record, sent: Update) {
  (stored, update) = without_repeats(record, sent)
  for target in Target.all {
    for mark in Mark.all { compare_with_model([(target, mark)], stored, update) }
  }
}

test "rules on different fields agree with the model together" (
  marks: Map<Target, Mark>,
  record: Record,
  sent: Update,
) {
  (stored, update) = without_repeats(record, sent)
  compare_with_model(marks.map((target, mark) => (target, mark)), stored, update)
}
