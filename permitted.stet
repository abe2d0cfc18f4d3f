// Decides whether a stored record may be changed in the way that an update asks.

pub module

part conditions, declaring

import format
import json { Json, RawJson, Tree }
import ./src/merge { is_merge, merged }
import ./src/path { Path }
import ./src/protection { Kind, Protection, all_allow, find_breaches }
import ./src/report
import ./src/shape { Reading, Shape }
import ./src/trigger { Trigger }
import ./src/value { Key, Value, max_levels }

// Each rule begins with the path of the field that it's about, such as "owner.email", or
// "lines[].price" for a field of each item in a keyed list. A field is unset if it's missing or
// null.
pub type Rule =
  // The field is a list of objects, which are told apart by the string or number in their `key`
  // field.
  | keyed(Text, key: Text)
  // The field never changes, even if it's unset. In a new list item, it can start with any value.
  | fixed(Text)
  // The field can be set while it's unset, and never changes after that.
  | write_once(Text)
  // The field is a number, a date (2027-01-06) or an RFC 3339 time, and never falls or is cleared.
  | increasing(Text)
  // The field is a list or a string that only grows at its end, or an object that only gains
  // members. What it already has never changes.
  | append_only(Text)
  // The field can't be set, changed or cleared while the condition is true of the stored record.
  | frozen_when(Text, Condition)

pub type Violation = report.Violation
pub type Reason = protection.Reason

// The update breaks the rules. This has every forbidden change, in the order of the rules.
pub data Forbidden { violations: List<Violation> }

pub Forbidden is Shown {
  fn text(self) -> Text { @violations.map(violation => "{violation}").join("; ") }
}

// The rules can't be applied, since part of a record isn't the object or keyed list that they
// expect.
pub data Misshapen { record: Side, path: Text, problem: ShapeProblem }

pub type Side = stored | proposed
pub type ShapeProblem = shape.ShapeProblem

pub Misshapen is Shown {
  fn text(self) -> Text {
    fault = match @problem {
      :not_an_object => "isn't an object"
      :not_a_list => "isn't a list"
      :missing_key(at) => "has no string or number as the key of item {at}"
      :repeated_key(at) => "repeats a key in item {at}"
      :respelled_key => "has its key written in another way than it's stored"
    }

    if @path.is_empty() { return "the {@record.name} record {fault}" }
    "{@path} {fault}, in the {@record.name} record"
  }
}

// The stored record doesn't read back the same from its JSON, as when a field that's skipped has a
// value. An update would alter that part, and no rule could see it.
pub data LossyRecord {}

pub LossyRecord is Shown {
  fn text(self) -> Text {
    "the stored record has something that its JSON doesn't keep, which would be lost"
  }
}

// The rules for one kind of record. Make them once, and use them for any number of updates.
pub type Rules {
  internal shape: Shape,
  internal protections: List<Protection>,
  items: List<Path>,  // The path of the items of each keyed list, such as "lines[]".
}

// Returns the record as it is after a partial update, or fails with every forbidden change. A field
// that the update leaves out keeps its value, and one that it sends as null is cleared. A keyed
// list is sent with all the items that it should have, each with its key and any fields that
// change.
pub fn Rules.apply(self, stored: Tree, update: Tree) -> Tree fails Forbidden | Misshapen | TooDeep {
  claim if succeeds { is_merge(result, stored, update, @shape) }
  claim if succeeds { @check(stored, result) succeeds }

  // It accepts and refuses just what `check` does, given the record that the update asks for.
  claim if merged(stored, update, @shape) returns asked {
    (if @check(stored, asked) succeeds { succeeds and identical(result, asked) })
      and (if fails Forbidden(refusal) {
        @check(stored, asked) fails Forbidden(same) and identical(same, refusal)
      })
  }

  claim if merged(stored, update, @shape) fails _ { fails TooDeep {} }

  proposed = merged(stored, update, @shape)
  @check(stored, proposed)
  proposed
}

// Like `apply`, for a record of your own type. The rules see it as its JSON has it, and a field
// that's cleared takes its default. A json.Error says that the result isn't a T, as when the update
// has a field that T doesn't.
pub fn Rules.apply_to<T: Json + Owned + Equal>(self, stored: T, update: Tree) -> T
    fails Forbidden | Misshapen | TooDeep | LossyRecord | json.Error {
  claim if succeeds { @check(tree_of(stored), tree_of(result)) succeeds }

  // If what the update asks for is a T, it accepts and refuses just what `check` does, given that
  // T.
  claim if tree_of(stored) returns was
      and merged(was, update, @shape) returns sent
      and json.decode_strict<T>(sent.json()) returns record
      and tree_of(record) returns now {
    (if succeeds { identical(result, record) })
      and (if @check(was, now) succeeds and @refuse_unmerged_items(was, sent, now) succeeds {
        succeeds or fails LossyRecord {}
      })
      and (if fails Forbidden(refusal) {
        @check(was, now) fails Forbidden(same) and identical(same, refusal)
      })
  }

  // It's called lossy only if it doesn't read back the same, and is only updated if it does.
  claim if tree_of(stored) returns was {
    spec reads_back = json.try_decode<T>(was.json()) == stored

    (if fails LossyRecord {} { not reads_back })
      and (if succeeds and stored == stored { reads_back })
  }

  before = tree_of(stored)
  if is_lossy(stored, before) { fail LossyRecord {} }

  asked = merged(before, update, @shape)
  proposed = json.decode_strict<T>(asked.json()) catch error {
    // A forbidden removal is the more useful thing to report. But a value that was sent can't be
    // judged without a T, since it may be the current one, written in another way.
    @check(before, asked) catch Forbidden(refusal) {
      if refusal.violations.all(violation => violation.after is :null) { fail refusal }
    }

    fail error
  }

  // Reading a T may fill in defaults or convert values, so it's the T that has to be checked.
  after = tree_of(proposed)
  @refuse_unmerged_items(before, asked, after)
  @check(before, after)
  proposed
}

// Reading a T can give an item the key of a stored one that it wasn't merged with, which would then
// lose every field that the update leaves out. `converted` is the JSON of that T.
fn Rules.refuse_unmerged_items(self, stored: Tree, asked: Tree, converted: Tree) {
  if @items.is_empty() { return }

  (was, sent, now) = (@shape.read(stored), @shape.read(asked), @shape.read(converted))
  for path in @items {
    for keys in path.places_in(now.value) {
      item = path.item_in(was.value, keys) else continue
      is_merged = path.item_in(sent.value, keys) is not none
      if is_merged or item.is_same_as(path.value_in(now.value, keys)) { continue }

      // The cause may be another item, since nothing is merged in a list that can't be paired.
      refuse_changed_misfits(sent, :proposed, was)
      fail Misshapen { record: :proposed, path: path.address(keys), problem: :respelled_key }
    }
  }
}

fn is_lossy<T: Json + Owned + Equal>(record: T, written: Tree) -> Bool {
  if json.try_decode<T>(written.json()) == record { return false }

  // A record that holds a NaN isn't equal to itself, so only its type can tell.
  record == record or format.features_of<T, json.Format>.skips
}

fn tree_of<T: Json>(record: T) -> Tree {
  json.parse_with(json.encode_deep(record), json.Options { max_depth: max_levels }).tree()
}

// Fails unless the whole record `proposed` may replace `stored`.
pub fn Rules.check(self, stored: Tree, proposed: Tree) fails Forbidden | Misshapen | TooDeep {
  // Of two records that can be read, it accepts only a change that every rule allows, and calls
  // only the others forbidden.
  claim if @read(stored, :stored) returns was and @read(proposed, :proposed) returns now {
    spec is_allowed = all_allow(@protections, was.value, now.value)

    (if succeeds { is_allowed })
      and (if fails Forbidden(_) { not is_allowed })
      and (if was.misfits.is_empty() and now.misfits.is_empty() and is_allowed { succeeds })
  }

  // A refusal lists each forbidden change with its reason, and nothing else.
  claim if fails Forbidden(refusal) {
    not refusal.violations.is_empty()
      and if @read(stored, :stored) returns was and @read(proposed, :proposed) returns now {
        report.lists_exactly(refusal.violations, @protections, was.value, now.value)
      }
  }

  // Each violation names a field whose rule is broken.
  claim if fails Forbidden(refusal)
      and @shape.read(stored) returns was
      and @shape.read(proposed) returns now {
    every violation in refusal.violations {
      any rule in @protections {
        any keys: List<Key> {
          report.is_about(violation, rule, keys) and rule.forbids(was.value, now.value, keys)
        }
      }
    }
  }

  before = @read(stored, :stored)
  after = @read(proposed, :proposed)
  refuse_changed_misfits(after, :proposed, before)
  refuse_changed_misfits(before, :stored, after)

  breaches = find_breaches(@protections, before.value, after.value)
  if not breaches.is_empty() {
    fail Forbidden { violations: report.describe(breaches, before.value, after.value) }
  }
}

fn Rules.read(self, record: Tree, side: Side) -> Reading {
  if record is not :object(_) {
    fail Misshapen { record: side, path: "", problem: :not_an_object }
  }

  @shape.read(record)
}

// A misshapen part that's left as it was breaks no rule, so old data doesn't block other updates.
fn refuse_changed_misfits(reading: Reading, side: Side, other: Reading) {
  for path, misfit in reading.misfits {
    if other.misfits.get(path) != misfit {
      fail Misshapen { record: side, path, problem: misfit.problem }
    }
  }
}
