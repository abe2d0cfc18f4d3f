// Decides whether a stored record may be changed in the way that an update asks.

pub module

import json { Json, RawJson, Tree }
import ./src/merge { merged }
import ./src/path { Path }
import ./src/protection { Kind, Protection, find_breaches }
import ./src/report
import ./src/shape { Reading, Shape }
import ./src/trigger { Trigger }
import ./src/value { Value }

// Each rule begins with the path of the field that it's about, such as "owner.email", or
// "lines[].price" for a field of each item in a keyed list. A field is unset if it's missing or
// null.
pub type Rule =
  // The field is a list of objects, which are told apart by the string or number in their `key`
  // field.
  | keyed(Text, key: Text)
  // The field never changes, even if it's unset. In a new list item, it can start with any value.
  | fixed(Text)
  // The field can be set while it's unset, and never changes after that.
  | write_once(Text)
  // The field is a number, a date (2027-01-06) or an RFC 3339 time, and never falls or is cleared.
  | increasing(Text)
  // The field is a list or a string that only grows at its end, or an object that only gains
  // members. What it already has never changes.
  | append_only(Text)
  // The field can't be set, changed or cleared while the condition is true of the stored record.
  | frozen_when(Text, Condition)

// Make one with the functions below. Its paths start at the top of the record, as a rule's do. One
// that goes into a list, such as "lines[].shipped", means the item that the frozen field is in.
pub type Condition =
  | one_of(Text, List<RawJson>)
  | none_of(Text, List<RawJson>)
  | all_of(List<Condition>)
  | any_of(List<Condition>)

pub fn equals<T: Json>(path: Str, value: T) -> Condition { :one_of(path, [json.encode_raw(value)]) }

// This and `none_of` are also true of a field that's unset.
pub fn differs<T: Json>(path: Str, value: T) -> Condition {
  :none_of(path, [json.encode_raw(value)])
}

pub fn one_of<T: Json>(path: Str, values: [T]) -> Condition {
  :one_of(path, values.map(value => json.encode_raw(value)))
}

pub fn none_of<T: Json>(path: Str, values: [T]) -> Condition {
  :none_of(path, values.map(value => json.encode_raw(value)))
}

pub fn is_set(path: Str) -> Condition { differs<Int?>(path, none) }
pub fn is_unset(path: Str) -> Condition { equals<Int?>(path, none) }
pub fn all_of(take conditions: List<Condition>) -> Condition { :all_of(conditions) }
pub fn any_of(take conditions: List<Condition>) -> Condition { :any_of(conditions) }

pub type Violation = report.Violation
pub type Reason = protection.Reason

// The update breaks the rules. This has every forbidden change, in the order of the rules.
pub data Forbidden { violations: List<Violation> }

pub Forbidden is Shown {
  fn text(self) -> Text { @violations.map(violation => "{violation}").join("; ") }
}

// A rule can't be used as it's written.
pub data BadRule { path: Text, problem: RuleProblem }

pub table RuleProblem | message: Str {
  not_a_path          | "isn't a path"
  wrong_brackets      | "needs [] after each keyed list that it goes into, and nowhere else"
  not_a_field         | "has to end in a field's name to be a keyed list"
  two_keys            | "is given two different keys"
  other_list          | "goes into a list that the frozen field isn't in"
  bad_value           | "is compared with JSON that's too deep or repeats a name"
}

pub BadRule is Shown {
  fn text(self) -> Text { "\"{@path}\" {@problem.message}" }
}

// The rules can't be applied, since part of a record isn't the object or keyed list that they
// expect.
pub data Misshapen { record: Side, path: Text, problem: ShapeProblem }

pub type Side = stored | proposed
pub type ShapeProblem = shape.ShapeProblem

pub Misshapen is Shown {
  fn text(self) -> Text {
    fault = match @problem {
      :not_an_object => "isn't an object"
      :not_a_list => "isn't a list"
      :missing_key(at) => "has no string or number as the key of item {at}"
      :repeated_key(at) => "repeats a key in item {at}"
    }

    if @path.is_empty() { return "the {@record.name} record {fault}" }
    "{@path} {fault}, in the {@record.name} record"
  }
}

// The rules for one kind of record. Make them once, and use them for any number of updates.
pub type Rules { shape: Shape, protections: List<Protection> }

// The rules may come in any order, and a field may have several, which all apply.
pub fn Rules.new(rules: [Rule]) -> Rules fails BadRule {
  var made = Rules { shape: keyed_lists(rules), protections: [] }
  for rule in rules {
    match rule {
      :keyed(path, _) => _ = made.resolve(path)
      :fixed(path) => made.protect(path, :fixed)
      :write_once(path) => made.protect(path, :write_once)
      :increasing(path) => made.protect(path, :increasing)
      :append_only(path) => made.protect(path, :append_only)
      :frozen_when(path, condition) => {
        trigger = made.resolve_condition(condition, parse_path(path))
        made.protect(path, :frozen_when(trigger))
      }
    }
  }

  made
}

fn keyed_lists(rules: [Rule]) -> Shape {
  var lists = copy shape.anything
  for rule in rules {
    :keyed(text, key) = rule else continue
    path = parse_path(text)
    if path.fields.is_empty() { fail BadRule { path: text, problem: :not_a_field } }
    if lists.at(path.names()).key is some(other) and other != key {
      fail BadRule { path: text, problem: :two_keys }
    }

    lists.add(path.names(), key)
  }

  lists
}

fn parse_path(text: Str) -> Path {
  Path.parse(text) else fail BadRule { path: text, problem: :not_a_path }
}

// Parses a path that a rule uses, and expects records to have the shape that it implies.
fn Rules.resolve(edit self, text: Str) -> Path {
  path = parse_path(text)
  if not @shape.agrees_with(path) { fail BadRule { path: text, problem: :wrong_brackets } }
  @shape.add(path.names())
  path
}

fn Rules.protect(edit self, text: Str, take kind: Kind) {
  path = @resolve(text)
  @protections.push(Protection { path, kind })
}

fn Rules.resolve_condition(edit self, condition: Condition, frozen: Path) -> Trigger {
  match condition {
    :one_of(text, values) => {
      path = @resolve_beside(text, frozen)
      :one_of(path, values.map(value => @read_constant(value, text, path)))
    }
    :none_of(text, values) => {
      path = @resolve_beside(text, frozen)
      :none_of(path, values.map(value => @read_constant(value, text, path)))
    }
    :all_of(parts) => :all_of(parts.map(part => @resolve_condition(part, frozen)))
    :any_of(parts) => :any_of(parts.map(part => @resolve_condition(part, frozen)))
  }
}

// In any other list, nothing would say which item is meant.
fn Rules.resolve_beside(edit self, text: Str, frozen: Path) -> Path {
  path = @resolve(text)
  if frozen.lists.first_items(path.lists.size) != path.lists {
    fail BadRule { path: text, problem: :other_list }
  }

  path
}

// Reads a condition's value as the field itself is read, so that keyed lists can be compared.
fn Rules.read_constant(self, raw: RawJson, text: Str, path: Path) -> Value {
  @shape.read_at(path, json.parse(raw.text()).tree()) catch _ {
    fail BadRule { path: text, problem: :bad_value }
  }
}

// Returns the record as it is after a partial update, or fails with every forbidden change. A field
// that the update leaves out keeps its value, and one that it sends as null is cleared. A keyed
// list is sent with all the items that it should have, each with its key and any fields that
// change.
pub fn Rules.apply(self, stored: Tree, update: Tree) -> Tree fails Forbidden | Misshapen | TooDeep {
  proposed = merged(stored, update, @shape)
  @check(stored, proposed)
  proposed
}

// Fails unless the whole record `proposed` may replace `stored`.
pub fn Rules.check(self, stored: Tree, proposed: Tree) fails Forbidden | Misshapen | TooDeep {
  before = @read(stored, :stored)
  after = @read(proposed, :proposed)
  refuse_changed_misfits(after, :proposed, before)
  refuse_changed_misfits(before, :stored, after)

  breaches = find_breaches(@protections, before.value, after.value)
  if not breaches.is_empty() {
    fail Forbidden { violations: report.describe(breaches, before.value, after.value) }
  }
}

fn Rules.read(self, record: Tree, side: Side) -> Reading {
  if record is not :object(_) {
    fail Misshapen { record: side, path: "", problem: :not_an_object }
  }

  @shape.read(record)
}

// A misshapen part that's left as it was breaks no rule, so old data doesn't block other updates.
fn refuse_changed_misfits(reading: Reading, side: Side, other: Reading) {
  for path, misfit in reading.misfits {
    if other.misfits.get(path) != misfit {
      fail Misshapen { record: side, path, problem: misfit.problem }
    }
  }
}
