// Decides whether a stored record may be changed in the way that an update asks.

pub module

part conditions, declaring, typed, src/typed/drafts, src/typed/judging

import format { version_member }
import json { Json, RawJson, Tree }
import ./src/core/editable { Editable, Part, editable_at, parts_of }
import ./src/core/edits
import ./src/core/expansion { expanded, is_expansion }
import ./src/core/merge { is_merge, merged }
import ./src/core/path { Path, printable }
import ./src/core/protection { Kind, Protection, all_allow, find_breaches }
import ./src/core/report
import ./src/core/shape { Reading, Shape }
import ./src/core/trees { has_member_named }
import ./src/core/trigger { Trigger }
import ./src/core/value { Key, Nulls, Value, max_levels }
import ./src/lemmas/adapting { all_allow_assuming, any_needs_adapting }
import ./src/lemmas/freshness { is_fresh }
import ./src/typed/constants { typed_protection }
import ./src/typed/defaults { with_defaults }
import ./src/typed/nulls { with_nulls }
import ./src/typed/record_type { RecordType, type_of }
import ./src/typed/removals { guessed }
import ./src/typed/respelled/added_items { find_respelled_addition }
import ./src/typed/respelled/map_keys { misses, refuse_respelled_map_keys }
import ./src/typed/respelled/sent_items { has_changed_key, refuse_respelled_items }
import ./src/typed/seen { as_seen }
import ./src/typed/source { text_of, tree_of }
import ./src/typed/versions { decoded, decoded_strictly, without_versions }

// Each rule begins with the path of the field that it's about, such as "owner.email", or
// "lines[].price" for a field of each item in a keyed list. A field is unset if it's missing or
// null.
pub type Rule =
  // The field is a list of objects, which are told apart by the string or number in their `key`
  // field.
  | keyed(Text, key: Text)
  // The field never changes, even if it's unset. In a new list item, it can start with any value.
  | fixed(Text)
  // The field can be set while it's unset, and never changes after that.
  | write_once(Text)
  // The field is a number, a date (2027-01-06) or an RFC 3339 time, and never falls or is cleared.
  | increasing(Text)
  // The field is a list or a string that only grows at its end, or an object that only gains
  // members. What it already has never changes.
  | append_only(Text)
  // The field can't be set, changed or cleared while the condition is true of the stored record.
  | frozen_when(Text, Condition)
  // The field doesn't count for any rule on the record, object or keyed list that it's in.
  | editable(Text)

pub type Violation = report.Violation
pub type Reason = protection.Reason

// The update breaks the rules. This has every forbidden change, in the order of the rules.
pub data Forbidden { violations: List<Violation> }

pub Forbidden is Shown {
  fn text(self) -> Text { @violations.map(violation => "{violation}").join("; ") }
}

pub type StaleItem = edits.StaleItem
pub type Staleness = edits.Staleness

// The update's edits were made for another version of the record, so its sender should reload. This
// has every stale key once, in the order in which the update is written.
pub data Conflict { items: List<StaleItem> }

pub Conflict is Json

pub Conflict is Shown {
  fn text(self) -> Text { @items.map(item => "{item}").join("; ") }
}

// The rules can't be applied, since part of a record isn't the object or keyed list that they
// expect, or a list's edits are malformed. `apply_to` also gives this if an item's key is sent in
// another spelling than the stored one, or if the new record would be a LossyRecord.
pub data Misshapen { record: Side, path: Text, problem: ShapeProblem }

pub type Side = stored | proposed
pub type ShapeProblem = shape.ShapeProblem
pub type Verb = shape.Verb

pub Misshapen is Shown {
  fn text(self) -> Text {
    fault = match @problem {
      :not_an_object => "isn't an object"
      :not_a_list => "isn't a list"
      :missing_key(at) => "has no string or number as the key of item {at}"
      :repeated_key(at) => "repeats a key in item {at}"
      :respelled_key => "has its key written in another way than it's stored"
      :respelled_new_key => "has a new item that respells another's key"
      :lossy => "has a NaN, or something else that wouldn't read back the same from its JSON"
      :unknown_edit => "has an edit that isn't remove, change, add or move"
      :unknown_in_move(at) => "has a member that isn't key or before in entry {at} of move"
      :edits_not_a_list(verb) => "needs a list for {verb.name}"
      :edit_without_key(verb, at) => "has no string or number as a key in entry {at} of {verb.name}"
      :key_edited_twice(verb, at) => "repeats a key in entry {at} of {verb.name}"
    }

    if @path.is_empty() { return "the {@record.name} record {fault}" }
    "{@path} {fault}, in the {@record.name} record"
  }
}

// The rules for one kind of record. Make them once, and use them for any number of updates.
pub type Rules {
  internal shape: Shape,
  internal protections: List<Protection>,
  items: List<Path>,  // The path of the items of each keyed list, such as "lines[]".
}

// Returns the record as it is after a partial update, or fails with every forbidden change. A field
// that the update leaves out keeps its value, and one that it sends as null is cleared. A keyed
// list is sent with all the items that it should have, each with its key and any fields that
// change, or else as an object of edits, which README.md describes.
pub fn Rules.apply(self, stored: Tree, update: Tree) -> Tree
    fails Forbidden | Conflict | Misshapen | TooDeep {
  claim if succeeds {
    @without_edits(stored, update) returns whole and is_merge(result, stored, whole, @shape)
  }

  claim if succeeds { @check(stored, result) succeeds }

  // A stale edit is never accepted.
  claim if succeeds { is_fresh(stored, update, @shape) }

  // It accepts and refuses just what `check` does, given the record that the update asks for.
  claim if @without_edits(stored, update) returns whole
      and merged(stored, whole, @shape) returns asked {
    (if @check(stored, asked) succeeds { succeeds and identical(result, asked) })
      and (if fails Forbidden(refusal) {
        @check(stored, asked) fails Forbidden(same) and identical(same, refusal)
      })
  }

  claim if @without_edits(stored, update) returns whole and merged(stored, whole, @shape) fails _ {
    fails TooDeep {}
  }

  proposed = merged(stored, @without_edits(stored, update), @shape)
  @check(stored, proposed)
  proposed
}

// Returns the update that makes the same change with each keyed list sent whole.
internal fn Rules.without_edits(self, stored: Tree, update: Tree) -> Tree
    fails Conflict | Misshapen | TooDeep {
  claim if succeeds { is_expansion(result, stored, update, @shape) }
  claim if succeeds { is_fresh(stored, update, @shape) }
  claim if not @shape.has_edits(update) { succeeds and identical(result, update) }

  var stale = List<StaleItem>()
  whole = expanded(stored, update, @shape, "", edit stale)
  if stale.is_empty() { return whole }

  // What's misshapen is reported first, since reloading wouldn't mend it.
  @check(stored, merged(stored, whole, @shape)) catch Forbidden(_) {}
  fail Conflict { items: stale }
}

// Fails unless the whole record `proposed` may replace `stored`.
pub fn Rules.check(self, stored: Tree, proposed: Tree) fails Forbidden | Misshapen | TooDeep {
  claim if succeeds { @shape.read(stored) succeeds }

  // Of two records that can be read, it accepts only a change that every rule allows, and calls
  // only the others forbidden.
  claim if @read(stored, :stored) returns was and @read(proposed, :proposed) returns now {
    spec is_allowed = all_allow(@protections, was.value, now.value)

    (if succeeds { is_allowed })
      and (if fails Forbidden(_) { not is_allowed })
      and (if was.misfits.is_empty() and now.misfits.is_empty() and is_allowed { succeeds })
  }

  // A refusal lists each forbidden change with its reason, and nothing else.
  claim if fails Forbidden(refusal) {
    not refusal.violations.is_empty()
      and if @read(stored, :stored) returns was and @read(proposed, :proposed) returns now {
        report.lists_exactly(refusal.violations, @protections, was.value, now.value)
      }
  }

  // Each violation names a field whose rule is broken.
  claim if fails Forbidden(refusal)
      and @shape.read(stored) returns was
      and @shape.read(proposed) returns now {
    every violation in refusal.violations {
      any rule in @protections {
        any keys: List<Key> {
          report.is_about(violation, rule, keys) and rule.forbids(was.value, now.value, keys)
        }
      }
    }
  }

  @judge(@read(stored, :stored), @read(proposed, :proposed))
}

fn Rules.judge(self, before: Reading, after: Reading) {
  claim if succeeds { all_allow(@protections, before.value, after.value) }

  refuse_changed_misfits(after, :proposed, before)
  refuse_changed_misfits(before, :stored, after)

  breaches = find_breaches(@protections, before.value, after.value)
  if not breaches.is_empty() {
    fail Forbidden { violations: report.describe(breaches, before.value, after.value) }
  }
}

fn Rules.read(self, record: Tree, side: Side, nulls: Nulls = :missing) -> Reading {
  // The claims on `check` are about records that this can read, so it mustn't refuse or alter any.
  claim if record is :object(_) and @shape.read(record, nulls) returns reading {
    succeeds and identical(result, reading)
  }

  if record is not :object(_) {
    fail Misshapen { record: side, path: "", problem: :not_an_object }
  }

  @shape.read(record, nulls)
}

// A misshapen part that's left as it was breaks no rule, so old data doesn't block other updates.
internal fn refuse_changed_misfits(reading: Reading, side: Side, other: Reading) {
  for path, misfit in reading.misfits {
    if other.misfits.get(path) != misfit {
      fail Misshapen { record: side, path, problem: misfit.problem }
    }
  }
}
