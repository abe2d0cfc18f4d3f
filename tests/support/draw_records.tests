// Draws records of any shape, updates that stay close to them, and rules about their fields.
// Values that are generated by type would seldom name the same field or item twice.
import json { Tree }
import permitted {
  Condition, Rule, Rules, all_of, any_of, differs, equals, is_set, is_unset, none_of, one_of,
}
import random { Rng }
import ./helpers { tree }

// Each of these rises from one rung to the next. A rung has spellings of one value or moment.
pub const numbers: List<List<Text>> = [
  ["-10", "-1e1"],
  ["-9"],
  ["0", "-0", "0.0"],
  ["0.5", "5e-1"],
  ["1", "1.0", "10e-1"],
  ["9"],
  ["10", "1E+1"],
  ["9007199254740992"],
  ["9007199254740993"],
  ["1e+400", "10e399"],
]

pub const dates: List<List<Text>> = [
  [`"2026-12-31"`],
  [`"2027-01-06"`],
  [`"2027-01-07"`],
  [`"2027-02-01"`],
  [`"9999-01-01"`],
]

pub const times: List<List<Text>> = [
  [`"2027-01-06T13:00:00+02:00"`],
  [`"2027-01-06T12:00:00Z"`, `"2027-01-06T07:00:00-05:00"`],
  [`"2027-01-06T12:00:00.000000001Z"`],
]

const others: List<List<Text>> = [
  ["null"],
  ["true"],
  ["false"],
  [`""`],
  [`"1"`],
  [`"10"`],
  [`"é"`],
  [`"2027-02-30"`],
]

const ladders = [numbers, dates, times, others]
const names: List<Text> = ["a", "b", "list", "", "a.b"]
const keys: List<Text> = ["1", "1.0", "9", "10", `"1"`]

fn pick<T: Copy + Owned>(edit rng: Rng, choices: [T]) -> T { copy choices[rng.below(choices.size)] }
fn one_in(edit rng: Rng, odds: Int) -> Bool { rng.below(odds) == 0 }

fn draw_from(edit rng: Rng, ladder: [List<Text>]) -> Tree {
  rung = pick(edit rng, ladder)
  tree(pick(edit rng, rung))
}

// Only a member that's called "list" is ever keyed, and it usually has the shape for that.
fn draw_member(edit rng: Rng, name: Str, levels: Int) -> Tree {
  if name == "list" and levels > 0 and not one_in(edit rng, 12) {
    var items = List<Tree>()
    for key in ["1", "9", `"1"`] {
      if not one_in(edit rng, 3) { items.push(draw_item(edit rng, key, levels - 1)) }
    }

    return :list(items)
  }

  if name == "list" and not one_in(edit rng, 4) { return :null }
  match rng.below(if levels > 0 { 8 } else { 4 }) {
    0..=3 => draw_from(edit rng, pick(edit rng, ladders))
    4 => :list(List.filled_by(rng.below(3), _ => draw_member(edit rng, "", levels - 1)))
    else => draw_object(edit rng, levels - 1)
  }
}

fn draw_item(edit rng: Rng, key: Str, levels: Int) -> Tree {
  var item = draw_object(edit rng, levels)
  _ = item.put("id", if one_in(edit rng, 30) { draw_member(edit rng, "", 0) } else { tree(key) })
  item
}

pub fn draw_object(edit rng: Rng, levels: Int = 3) -> Tree {
  var object = tree(`{}`)
  for at, name in names {
    is_present = one_in(edit rng, 4) == (at > 2)
    if is_present { _ = object.put(name, draw_member(edit rng, name, levels)) }
  }

  object
}

// The same value in another spelling. With `is_partial`, it leaves out some of what an update may.
pub fn resent(edit rng: Rng, stored: Tree, is_partial: Bool) -> Tree {
  match stored {
    :number(number) => draw_from(edit rng, numbers.filter(rung => rung.has(number.source)))
    :list(items) => :list(items.map(item => resent(edit rng, item, is_partial: false)))
    :object(fields) => {
      var object = tree(`{}`)
      for at, name in reverse fields.names {
        if (is_partial or fields.values[at] is :null) and one_in(edit rng, 3) { continue }
        value = resent(edit rng, fields.values[at], is_partial)

        // For a keyed list, an object with nothing set is edits, and not a current value.
        is_edits = name == "list" and value is :object(sent) and sent.values.all(x => x is :null)
        _ = object.put(name, if is_edits { fields.values[at] } else { value })
      }

      if one_in(edit rng, 4) { _ = object.put("unknown", :null) }
      object
    }
    :null | :bool(_) | :text(_) => stored
  }
}

pub fn draw_update(edit rng: Rng, stored: Tree) -> Tree {
  match stored {
    :object(_) => {
      var update = tree(`{}`)
      if stored.get("id") is some(key) { _ = update.put("id", resent(edit rng, key, false)) }
      for name in names {
        before = stored.get(name) else :null
        _ = match rng.below(if before is :null { 40 } else { 12 }) {
          0 => update.put(name, :null)
          1 => update.put(name, draw_member(edit rng, name, 1))
          2 => update.put(name, resent(edit rng, before, is_partial: true))
          3..=9 => update.put(name, draw_update(edit rng, before))
          else => false
        }
      }

      update
    }
    :list(items) => {
      is_edited = one_in(edit rng, 2)
      var sent = items.map(item => if is_edited { draw_update(edit rng, item) } else { item })
      match rng.below(8) {
        0 => rng.shuffle(edit sent)
        1 => if not sent.is_empty() { _ = sent.remove(rng.below(sent.size)) }
        2 | 3 => sent.push(draw_item(edit rng, pick(edit rng, keys), 1))
        4 => sent.insert(0, draw_item(edit rng, "10", 1))
        else => {}
      }

      :list(sent)
    }
    :text(text) if one_in(edit rng, 3) => :text("{text}é")
    else => {
      ladder = ladders.first_where(ladder => ladder.any(rung => rung.has(stored.json())))
      if stored is :null { :null } else { draw_from(edit rng, ladder else others) }
    }
  }
}

// Like `draw_update` for an object, but most of its lists are sent as edits.
pub fn draw_editing(edit rng: Rng, stored: Tree) -> Tree {
  var update = draw_update(edit rng, if stored is :object(_) { stored } else { tree(`{}`) })
  if one_in(edit rng, 4) {
    _ = update.put("a", draw_editing(edit rng, stored.get("a") else :null))
  }

  items: [Tree] = stored.list_at("list") else []
  _ = match rng.below(if items.is_empty() { 16 } else { 6 }) {
    0 => update.put("list", :list(items.map(item => draw_editing(edit rng, item))))
    1..=4 => update.put("list", draw_edits(edit rng, items))
    else => false
  }

  update
}

// A few of these are stale or malformed.
fn draw_edits(edit rng: Rng, items: [Tree]) -> Tree {
  var lists = Map<Text, List<Tree>>(), present = List<Tree>()
  for item in items + [draw_item(edit rng, "10", 1), draw_item(edit rng, "0.5", 1)] {
    key = resent(edit rng, item.get("id") else :null, is_partial: false)
    seems_stored = items.has(item) != one_in(edit rng, 20)
    choice = rng.below(3)
    if choice == 0 {
      verb = if seems_stored { "change" } else { "add" }
      lists.get_or_insert(verb, []).push(draw_editing(edit rng, item))
    } else if choice == 1 and seems_stored {
      lists.get_or_insert("remove", []).push(key)
    }

    if choice == 0 or (choice == 2 and seems_stored) or one_in(edit rng, 20) { present.push(key) }
  }

  while not present.is_empty() and one_in(edit rng, 2) {
    var move: List<(Str, Tree)> = [("key", pick(edit rng, present))]
    if one_in(edit rng, 2) { move.push(("before", pick(edit rng, present + [Tree.null]))) }
    if one_in(edit rng, 60) { move.push(("after", :null)) }
    rng.shuffle(edit move)
    lists.get_or_insert("move", []).push(json.from_members(move))
  }

  var verbs: List<Text> = ["remove", "change", "add", "move"]
  rng.shuffle(edit verbs)
  if one_in(edit rng, 12) {
    odd = pick<Text>(edit rng, ["1", "null", `{}`, `{"id":1}`, `{"key":1}`, `{"key":true}`])
    lists.get_or_insert(verbs[0], []).push(tree(odd))
  }

  var edits = tree(`{}`)
  for verb in verbs {
    if lists.get(verb) is some(entries) {
      _ = edits.put(verb, :list(entries))
    } else if one_in(edit rng, 20) {
      _ = edits.put(verb, tree(pick<Text>(edit rng, ["null", "[]", `{}`])))
    }
  }

  edits
}

// A path's names, with "[]" wherever it goes into a keyed list.
pub type Route = List<Text>

pub type Test =
  | among(Route, List<Tree>)
  | not_among(Route, List<Tree>)
  | all(List<Test>)
  | any(List<Test>)

pub type Mark = fixed | write_once | increasing | append_only | frozen(Test)
pub data Policy { keyed: List<Route>, marks: List<(Route, Mark)>, editable: List<Route> = [] }

pub fn draw_policy(edit rng: Rng, record: Tree) -> Policy {
  var keyed = List<Route>()
  if not one_in(edit rng, 5) { keyed.push(["list"]) }
  if not keyed.is_empty() and not one_in(edit rng, 3) { keyed.push(["list", "[]", "list"]) }
  if one_in(edit rng, 2) { keyed.push(["a", "list"]) }

  marks = List.filled_by(1 + rng.below(3), _ => {
    route = draw_route(edit rng, keyed, [], may_enter: true)
    mark: Mark = match rng.below(6) {
      0 => :fixed
      1 => :write_once
      2 => :increasing
      3 => :append_only
      else => :frozen(draw_test(edit rng, keyed, route, record))
    }

    (route, mark)
  })

  Policy { keyed, marks }
}

// Most of these are inside a protected field, which is often one that holds many others.
pub fn Policy.draw_editable(edit self, edit rng: Rng) {
  for edit mark in @marks {
    if mark.1 is not :frozen(_) and one_in(edit rng, 2) { mark.0.truncate(rng.below(2)) }
  }

  for _ in 0..1 + rng.below(8) {
    var start = if one_in(edit rng, 4) { [] } else { pick(edit rng, @marks).0 }
    if @keyed.has(start) { start.push("[]") }
    route = draw_route(edit rng, @keyed, start, may_enter: true)
    is_bad = route is [] | [.., "[]"] | [.., "[]", "id"] or @marks.any(mark => mark.0 == route)
    if not is_bad { @editable.push(route) }
  }
}

fn draw_route(edit rng: Rng, keyed: [Route], start: [Text], may_enter: Bool) -> Route {
  var route = copy start
  while not one_in(edit rng, 8) {
    name = pick<Text>(edit rng, ["a", "a", "a", "b", "list", "list", "list", "id", "a.b"])
    route.push(name)
    if keyed.has(route) {
      if not may_enter or one_in(edit rng, 3) { break }
      route.push("[]")
    } else if not one_in(edit rng, if name == "a" { 3 } else { 10 }) {
      break
    }
  }

  route
}

// A test is about the record, or about one of the items that the frozen field is in.
fn draw_test(edit rng: Rng, keyed: [Route], frozen: Route, record: Tree) -> Test {
  if one_in(edit rng, 4) {
    parts = List.filled_by(rng.below(3), _ => draw_test(edit rng, keyed, frozen, record))
    return if one_in(edit rng, 2) { :all(parts) } else { :any(parts) }
  }

  var start = copy frozen
  if one_in(edit rng, 3) { start.truncate(rng.below(frozen.size + 1)) }
  while start.last() is some(step) and step != "[]" { _ = start.pop() }
  route = draw_route(edit rng, keyed, start, may_enter: false)
  values = List.filled_by(rng.below(3), _ => {
    if one_in(edit rng, 3) {
      draw_member(edit rng, "", 0)
    } else {
      draw_found(edit rng, record, route)
    }
  })

  if one_in(edit rng, 2) { :among(route, values) } else { :not_among(route, values) }
}

// One of the values that the record has on this route, so that a test is often true of it.
fn draw_found(edit rng: Rng, record: Tree, route: [Text]) -> Tree {
  step = route.first() else return resent(edit rng, record, is_partial: false)
  inner: Tree? = if step == "[]" and record is :list(items) {
    rng.choice(items)
  } else {
    record.get(step)
  }

  draw_found(edit rng, inner else :null, route[1..])
}

fn path_of(route: Route) -> Text {
  route.map(step => step.replace(".", `\.`)).join(".").replace(".[]", "[]")
}

fn condition_of(test: Test) -> Condition {
  match test {
    :among(route, [:null]) => is_unset(path_of(route))
    :among(route, [value]) => equals(path_of(route), value)
    :among(route, values) => one_of(path_of(route), values)
    :not_among(route, [:null]) => is_set(path_of(route))
    :not_among(route, [value]) => differs(path_of(route), value)
    :not_among(route, values) => none_of(path_of(route), values)
    :all(parts) => all_of(parts.map(part => condition_of(part)))
    :any(parts) => any_of(parts.map(part => condition_of(part)))
  }
}

pub fn Policy.rules(self) -> Rules {
  marks: List<Rule> = @marks.map(((route, mark)) => match mark {
    :fixed => :fixed(path_of(route))
    :write_once => :write_once(path_of(route))
    :increasing => :increasing(path_of(route))
    :append_only => :append_only(path_of(route))
    :frozen(test) => :frozen_when(path_of(route), condition_of(test))
  })

  editable = @editable.map(route => Rule.editable(path_of(route)))
  Rules.new(marks + editable + @keyed.map(route => Rule.keyed(path_of(route), "id")))
}
