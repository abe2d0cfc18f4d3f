// Compares the package with a plain model of any JSON record, down to each violation's path, values
// and position. The model is written from README.md and NOTES.md, and calls nothing of the
// package's. It finds the order of two values on drawn.tests's ladders, and doesn't parse them.
import json { Tree }
import permitted { Conflict, Forbidden, Misshapen, Reason, Violation }
import random { Rng }
import ./support/draw_records {
  Mark, Policy, Route, Test, dates, draw_editing, draw_object, draw_policy, draw_update, numbers,
  times,
}

// Two values mean the same if this is the same.
fn meaning(value: Tree) -> Text {
  match value {
    :number(number) => "#{rung(numbers, value) else panic("{number.source} wasn't drawn")}"
    :list(items) => "[{items.map(item => meaning(item)).join(",")}]"
    :object(_) => {
      members =
        set_names(value).sorted().map(name => "{json.quote(name)}:{meaning(at(value, name))}")
      "\{{members.join(",")}}"
    }
    :null | :bool(_) | :text(_) => value.json()
  }
}

fn rung(ladder: [List<Text>], value: Tree) -> Int? {
  ladder.find_where(rung => rung.has(value.json()))
}

fn is_same(a: Tree, b: Tree) -> Bool { meaning(a) == meaning(b) }
fn at(value: Tree, name: Str) -> Tree { value.get(name) else :null }

fn names_of(value: Tree) -> List<Text> {
  if value is :object(fields) { fields.names } else { [] }
}

fn set_names(value: Tree) -> List<Text> {
  names_of(value).filter(name => at(value, name) is not :null)
}

fn items_of(value: Tree) -> List<Tree> {
  if value is :list(items) { items } else { [] }
}

fn union(a: [Text], b: [Text]) -> List<Text> { a + b.filter(name => not a.has(name)) }

fn key_of(item: Tree) -> Text? { as_key(at(item, "id")) }

fn as_key(key: Tree) -> Text? {
  match key {
    :text(_) => key.json()
    :number(_) => numbers[try rung(numbers, key)][0]
    else => none
  }
}

fn pairing_problem(list: Tree) -> Text? {
  if list is not :list(_) | :null { return "isn't a list" }
  keys = items_of(list).map(item => key_of(item))
  for index, key in keys {
    if key is none { return "has no string or number as the key of item {index}" }
    if keys[..index].has(key) { return "repeats a key in item {index}" }
  }

  none
}

// One place in the stored record and in another. A side is none if it lacks an item on the way.
data Spot { route: Route = [], path: Text = "", was: Tree?, now: Tree? }

fn Spot.before(self) -> Tree { @was else :null }
fn Spot.after(self) -> Tree { @now else :null }

fn Spot.member(self, name: Str) -> Spot {
  step = if name.is_empty() {
    `[""]`
  } else {
    "{if @path.is_empty() { "" } else { "." }}{name.replace(".", `\.`)}"
  }

  Spot {
    route: @route + [name],
    path: @path + step,
    was: @was.map(value => at(value, name)),
    now: @now.map(value => at(value, name)),
  }
}

fn paired_items(list: Tree) -> List<Tree> {
  if pairing_problem(list) is none { items_of(list) } else { [] }
}

fn keys_of(list: Tree) -> List<Text> { paired_items(list).filter_map(item => key_of(item)) }

fn Spot.item(self, key: Text) -> Spot {
  Spot {
    route: @route + ["[]"],
    path: "{@path}[id={key}]",
    was: paired_items(@before()).first_where(item => key_of(item) == key),
    now: paired_items(@after()).first_where(item => key_of(item) == key),
  }
}

fn Spot.is_paired(self, policy: Policy) -> Bool {
  policy.keyed.has(@route)
    and pairing_problem(@before()) is none
    and pairing_problem(@after()) is none
}

// The record that's asked for, when the spot's second side is an update.
fn updated(policy: Policy, spot: Spot) -> Tree {
  (stored, sent) = (spot.before(), spot.after())
  if spot.is_edited(policy) { return edited(policy, spot) }
  if sent is :list(items) {
    if spot.is_paired(policy) {
      return :list(keys_of(sent).map(key => updated(policy, spot.item(key))))
    }

    return :list(List.filled_by(items.size, index => {
      if items_of(stored).get(index) is some(kept) and is_same(kept, items[index]) {
        kept
      } else {
        items[index]
      }
    }))
  }

  if sent is not :object(_) {
    return if is_same(stored, sent) { stored } else { sent }
  }

  var record = if stored is :object(_) { stored } else { json.from_members([]) }
  for name in names_of(sent) {
    value = updated(policy, spot.member(name))
    if value is not :null {
      _ = record.put(name, value)
    } else if at(stored, name) is not :null {
      _ = record.remove(name)
    }
  }

  only_clears = names_of(record).is_empty() and not names_of(sent).is_empty()
  if only_clears and stored is not :object(_) { stored } else { record }
}

// Whether edits are sent for the spot, and not all or part of a misshapen value that it has.
fn Spot.is_edited(self, policy: Policy) -> Bool {
  (stored, sent) = (@before(), @after())
  if not policy.keyed.has(@route) or sent is not :object(_) or is_same(stored, sent) {
    return false
  }

  stored is not :object(_)
    or set_names(sent).is_empty()
    or updated(Policy { keyed: [], marks: [] }, self) != stored
}

fn Spot.has_object_for_list(self, policy: Policy) -> Bool {
  if not policy.keyed.has(@route) {
    return names_of(@after()).any(name => @member(name).has_object_for_list(policy))
  }

  @after() is :object(_) or items_of(@after()).any(item => {
    Spot { route: @route + ["[]"], was: none, now: item }.has_object_for_list(policy)
  })
}

// Why the update's edits can't be carried out, in the order in which they're written.
fn edit_faults(policy: Policy, spot: Spot) -> List<Text> {
  (stored, sent) = (spot.before(), spot.after())
  if not policy.keyed.has(spot.route) {
    return names_of(sent).flat_map(name => edit_faults(policy, spot.member(name)))
  }

  holds_edits = sent is :list(_) and spot.has_object_for_list(policy) and not is_same(stored, sent)
  if not (holds_edits or spot.is_edited(policy)) { return [] }

  problem = if holds_edits { pairing_problem(sent) } else { malformation(sent) }
  if problem is some(fault) { return ["{spot.path} {fault}, in the proposed record"] }
  if pairing_problem(stored) is some(fault) { return ["{spot.path} {fault}, in the stored record"] }
  if holds_edits {
    return keys_of(sent).flat_map(key => edit_faults(policy, spot.item(key)))
  }

  by_then = keys_of(stored).filter(key => not named(sent, "remove").has(key)) + named(sent, "add")
  var faults = List<Text>()
  for verb in names_of(sent) {
    for entry in items_of(at(sent, verb)) {
      for key in keys_in(verb, entry) {
        item = Spot { ..spot.item(key), now: entry }
        var inner: List<Text> = if verb is "change" | "add" {
          edit_faults(policy, item)
        } else {
          []
        }

        is_there = if verb == "move" { by_then.has(key) } else { item.was is not none }
        if is_there == (verb == "add") {
          inner.retain(fault => is_misshapen(fault))
          faults.push_unique(
            "{item.path} {if is_there { "is already there" } else { "isn't there" }}"
          )
        }

        faults.append(inner)
      }
    }
  }

  faults
}

fn is_misshapen(fault: Str) -> Bool { fault.ends_with(" record") }

fn keys_in(verb: Str, entry: Tree) -> List<Text> {
  values: List<Tree> = match verb {
    "remove" => [entry]
    "move" => names_of(entry).map(name => at(entry, name))
    else => [at(entry, "id")]
  }

  values.filter_map(value => as_key(value))
}

fn named(edits: Tree, verb: Str) -> List<Text> {
  items_of(at(edits, verb)).flat_map(entry => keys_in(verb, entry))
}

fn malformation(edits: Tree) -> Text? {
  var seen = Set<Text>()
  for verb in names_of(edits) {
    if verb is not "remove" | "change" | "add" | "move" {
      return "has an edit that isn't remove, change, add or move"
    }

    if at(edits, verb) is not :list(_) | :null { return "needs a list for {verb}" }
    for index, entry in items_of(at(edits, verb)) {
      (place, keys) = ("in entry {index} of {verb}", keys_in(verb, entry))
      keyless = "has no string or number as a key {place}"
      if verb != "move" {
        if not seen.add(keys.first() else return keyless) { return "repeats a key {place}" }
      } else if names_of(entry).any(name => name is not "key" | "before") {
        return "has a member that isn't key or before {place}"
      } else if at(entry, "key") is :null or keys.size < set_names(entry).size {
        return keyless
      }
    }
  }

  none
}

// Stale edits are carried out as far as they can be, to find what else is misshapen.
fn edited(policy: Policy, spot: Spot) -> Tree {
  (stored, edits) = (spot.before(), spot.after())
  var items = paired_items(stored)
  for key in named(edits, "remove") { items.retain(item => key_of(item) != key) }
  for entry in items_of(at(edits, "change")) + items_of(at(edits, "add")) {
    key = key_of(entry) else continue
    item = updated(policy, Spot { ..spot.item(key), now: entry })
    if position(items, at(entry, "id")) is some(index) {
      items[index] = item
    } else {
      items.push(item)
    }
  }

  for move in items_of(at(edits, "move")) {
    if is_same(at(move, "key"), at(move, "before")) { continue }
    item = items.remove(position(items, at(move, "key")) else continue)
    items.insert(position(items, at(move, "before")) else items.size, item)
  }

  if stored is :null and items.is_empty() { :null } else { :list(items) }
}

fn position(items: [Tree], key: Tree) -> Int? {
  items.find_where(item => is_same(at(item, "id"), key))
}

fn routes_in(test: Test) -> List<Route> {
  match test {
    :among(route, _) | :not_among(route, _) => [route]
    :all(parts) | :any(parts) => parts.flat_map(part => routes_in(part))
  }
}

fn is_below(route: Route, parent: Route) -> Bool {
  route.size > parent.size and route[..parent.size] == parent
}

// The first part of the spot's second side that the rules can't see inside, and that has changed.
fn misfit(policy: Policy, spot: Spot) -> Text? {
  routes = policy.keyed + policy.editable + policy.marks.flat_map(((route, mark)) => {
    [route] + if mark is :frozen(test) { routes_in(test) } else { [] }
  })

  value = spot.after()
  is_keyed = policy.keyed.has(spot.route)
  is_entered = routes.any(route => is_below(route, spot.route))
  problem: Text? = if is_keyed {
    pairing_problem(value)
  } else if is_entered and not items_of(value).is_empty() {
    "isn't an object"
  } else {
    none
  }

  if problem is some(text) {
    return if is_same(spot.before(), value) { none } else { "{spot.path} {text}" }
  }

  inner = if is_keyed {
    keys_of(value).map(key => spot.item(key))
  } else {
    names_of(value).map(name => spot.member(name))
  }

  inner.filter_map(part => misfit(policy, part)).first()
}

// Each spot on the route, with the spots that lead to it.
fn trails(trail: [Spot], route: [Text]) -> List<List<Spot>> {
  spot = trail[trail.size - 1]
  step = route.first() else return [copy trail]
  if step != "[]" { return trails(trail + [spot.member(step)], route[1..]) }
  keys = keys_of(spot.before()) + keys_of(spot.after())
  keys.flat_map(key => trails(trail + [spot.item(key)], route[1..]))
}

fn is_true(test: Test, trail: [Spot]) -> Bool {
  match test {
    :all(parts) => parts.all(part => is_true(part, trail))
    :any(parts) => parts.any(part => is_true(part, trail))
    :among(route, values) | :not_among(route, values) => {
      shared = (route.find_last_where(step => step == "[]") else -1) + 1
      var spot = trail[shared]
      for name in route[shared..] { spot = spot.member(name) }
      spot.was is some(found)
        and values.any(value => is_same(value, found)) == (test is :among(_, _))
    }
  }
}

fn has_grown(was: Tree, now: Tree) -> Bool {
  match (was, now) {
    (_, :null) => ["[]", "\{}", `""`].has(meaning(was))
    (:null, _) => now is not :number(_) | :bool(_)
    (:text(a), :text(b)) => b.starts_with(a)
    (:list(a), :list(b)) => a.size <= b.size and every i in 0..a.size { is_same(a[i], b[i]) }
    (:object(_), :object(_)) => set_names(was).all(name => is_same(at(was, name), at(now, name)))
    else => false
  }
}

// The value without its editable fields, or the objects on the way that hold nothing else.
fn counted(policy: Policy, route: Route, value: Tree) -> Tree {
  if policy.editable.has(route) { return :null }
  if not policy.editable.any(field => is_below(field, route)) { return value }
  if policy.keyed.has(route) {
    if paired_items(value).is_empty() { return value }
    return :list(items_of(value).map(item => counted(policy, route + ["[]"], item)))
  }

  if value is not :object(_) { return value }
  var rest = json.from_members([])
  for name in names_of(value) {
    _ = rest.put(name, counted(policy, route + [name], at(value, name)))
  }

  if set_names(rest).is_empty() and not route.is_empty() { :null } else { rest }
}

fn Spot.counted(self, policy: Policy) -> (Tree, Tree) {
  (counted(policy, @route, @before()), counted(policy, @route, @after()))
}

fn objection(policy: Policy, mark: Mark, trail: [Spot]) -> Reason? {
  spot = trail[trail.size - 1]
  (was, now) = spot.counted(policy)
  if is_same(was, now) { return none }

  match mark {
    :fixed => if spot.was is none { none } else { :fixed }
    :write_once => if was is :null { none } else { :already_set }
    :frozen(test) => if is_true(test, trail) { :frozen } else { none }
    :append_only => if has_grown(was, now) { none } else { :not_appended }
    :increasing => {
      if spot.after() is :null { return :cleared }
      for ladder in [numbers, dates, times] {
        to = rung(ladder, now) else continue
        if was is :null { return none }
        if rung(ladder, was) is some(from) {
          return if to < from { :decreased } else { none }
        }
      }

      :not_comparable
    }
  }
}

fn changes(policy: Policy, spot: Spot, may_append: Bool) -> List<Spot> {
  (was, now) = (spot.before(), spot.after())
  (counted_was, counted_now) = spot.counted(policy)
  if is_same(counted_was, counted_now) { return [] }
  if was is :object(_) and now is :object(_) {
    names = if may_append { set_names(counted_was) } else { union(set_names(was), set_names(now)) }
    return names.flat_map(name => changes(policy, spot.member(name), may_append: false))
  }

  if was is not :list(_) or now is not :list(_) or not spot.is_paired(policy) { return [spot] }

  (old_keys, new_keys) = (keys_of(was), keys_of(now))
  kept = old_keys.filter(key => new_keys.has(key))
  order = if may_append {
    copy new_keys[..kept.size]
  } else {
    new_keys.filter(key => kept.has(key))
  }

  keys = union(old_keys, if may_append { [] } else { new_keys })
  inside = keys.flat_map(key => changes(policy, spot.item(key), may_append: false))
  if order == kept { inside } else { inside + [spot] }
}

fn line(found: Violation) -> Text {
  "{found.reason.name} {found.path} in {found.protected}: {meaning(found.before)} to {meaning(found.after)}"
}

// Why the record can't be replaced, with a line for each violation.
fn refusal(policy: Policy, stored: Tree, proposed: Tree) -> List<Text> {
  top = Spot { was: stored, now: proposed }
  if misfit(policy, top) is some(fault) { return ["{fault}, in the proposed record"] }
  if misfit(policy, Spot { was: proposed, now: stored }) is some(fault) {
    return ["{fault}, in the stored record"]
  }

  var found = List<Violation>()
  for (route, mark) in policy.marks {
    // A rule still applies inside an editable field.
    own = Policy { ..policy, editable: policy.editable.filter(field => is_below(field, route)) }
    all = trails([top], route)
    for trail in all.sorted_by(trail => trail[trail.size - 1].was is none) {
      reason = objection(own, mark, trail) else continue
      spot = trail[trail.size - 1]
      for change in if mark is :increasing {
        [spot]
      } else {
        changes(own, spot, mark is :append_only)
      } {
        if found.any(other => other.path == change.path and other.reason == reason) { continue }
        (before, after) = (change.before(), change.after())
        found.push(Violation { path: change.path, protected: spot.path, reason, before, after })
      }
    }
  }

  found.map(violation => line(violation))
}

// The new record's JSON, or else the lines of the refusal.
fn outcome(call: fn() -> Tree fails Forbidden | Conflict | Misshapen | TooDeep) -> List<Text> {
  record = call() catch error {
    return if error is Forbidden(e) { e.violations.map(found => line(found)) } else { ["{error}"] }
  }

  [record.json()]
}

fn compare_one(edit rng: Rng, sends_edits: Bool = false) -> List<Text> {
  stored = draw_object(edit rng)
  policy = draw_policy(edit rng, stored)
  update = if sends_edits { draw_editing(edit rng, stored) } else { draw_update(edit rng, stored) }
  compare(policy, stored, update)
}

fn compare(policy: Policy, stored: Tree, update: Tree) -> List<Text> {
  proposed = updated(policy, Spot { was: stored, now: update })
  rules = policy.rules()

  faults = edit_faults(policy, Spot { was: stored, now: update })
  var refused = refusal(policy, stored, proposed)
  if (faults + refused).first_where(fault => is_misshapen(fault)) is some(first) {
    refused = [first]
  } else if not faults.is_empty() {
    refused = [faults.join("; ")]
  }

  expected = if refused.is_empty() { [proposed.json()] } else { refused }
  expect outcome(() => rules.apply(stored, update)) == expected

  // The update serves as a whole replacement too, which clears much more.
  expect outcome(() => {
    rules.check(stored, update)
    :null
  }).filter(text => text != "null") == refusal(policy, stored, update)

  if refused.is_empty() { ["accepted"] } else { refused }
}

test "records of any shape agree with the model" (seed: Int) {
  var rng = random.new(seed)
  for _ in 0..10 { _ = compare_one(edit rng) }
}

test "the drawn cases reach every kind of answer" {
  var rng = random.new(1)
  lines = List.filled_by(2_000, _ => compare_one(edit rng)).flat_map(lines => copy lines)
  faults: List<Text> = [
    "isn't a list", "isn't an object", "as the key", "repeats a key", "the stored record",
    "accepted",
  ]
  for words in Reason.all.map(reason => "{reason.name} ") + faults {
    expect lines.count(text => text.contains(words)) >= 5
  }
}

test "edits at any depth agree with the model" (seed: Int) {
  var rng = random.new(seed)
  for _ in 0..10 { _ = compare_one(edit rng, sends_edits: true) }
}

test "the drawn edits reach every kind of answer" {
  set_time_limit(120s)
  var rng = random.new(1)
  lines = List.filled_by(2_000, _ => compare_one(edit rng, sends_edits: true)[0])
  answers: List<Text> = [
    "isn't there",
    "is already there",
    "there; ",
    "].list[id=1] isn't there",
    "has an edit",
    "needs a list",
    "as a key in entry",
    "repeats a key in entry",
    "isn't key or before",
    "the stored record",
    "frozen ",
    "not_appended ",
    "accepted",
  ]
  expect answers.filter(words => lines.count(text => text.contains(words)) < 5) == []
}

// Returns the answer, and what it would be if no field were editable.
fn compare_editable(edit rng: Rng) -> (List<Text>, List<Text>) {
  stored = draw_object(edit rng)
  var policy = draw_policy(edit rng, stored)
  policy.draw_editable(edit rng)
  update = if rng.below(4) == 0 {
    draw_editing(edit rng, stored)
  } else {
    draw_update(edit rng, stored)
  }

  (compare(policy, stored, update), compare(Policy { ..policy, editable: [] }, stored, update))
}

test "editable fields agree with the model" (seed: Int) {
  var rng = random.new(seed)
  for _ in 0..5 { _ = compare_editable(edit rng) }
}

test "the drawn editable fields lift each kind of rule, wholly or in part" {
  set_time_limit(120s)
  var rng = random.new(1)
  answers = List.filled_by(1_000, _ => compare_editable(edit rng))
  for reason in ["fixed ", "already_set ", "not_appended ", "frozen "] {
    lifted = answers.filter(((with_editable, without)) => {
      without.any(text => text.starts_with(reason) and not with_editable.has(text))
    })

    expect lifted.count(answer => answer.0 == ["accepted"]) >= 3
    expect lifted.count(answer => answer.0[0].starts_with(reason)) >= 3
  }
}
