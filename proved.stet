// What the package promises to someone whose data it protects. This file is only here for its
// proofs.
import json { Json, Tree }
import ./permitted { Forbidden, Rules }
import ./src/core/editable { is_all_editable, is_unchanged }
import ./src/core/growth { holds_nothing }
import ./src/core/merge { merged }
import ./src/core/order { are_comparable, has_fallen }
import ./src/core/path { field_at, item_at }
import ./src/core/protection { Protection, all_allow }
import ./src/core/report { is_about }
import ./src/core/value { Key, Value, is_alike, means_itself }
import ./src/lemmas/adapting { any_needs_adapting }
import ./src/lemmas/locked { editable_below, json_stays_below, stays_below }
import ./src/lemmas/places { changes_as_json_does, steps_to, value_at }
import ./src/lemmas/resending { leaves_alone, stays_if_left_alone }
import ./src/lemmas/rewriting { expands_in_place, still_leaves_alone }
import ./src/lemmas/steps { Step, can_follow, is_sent, merges_in_place, part_at, shape_at }
import ./src/typed/record_type { type_of }
import ./src/typed/seen { as_seen, keeps_values }
import ./src/typed/source { tree_of }

// These laws are about `apply`, and the JSON that goes in and comes out. Steps lead to a field at
// any depth, and find a list's item by its key, wherever it is in each record.

pub proof fn omitted_field_keeps_its_value(
  rules: Rules,
  stored: Tree,
  update: Tree,
  parent: [Step],
  name: Text,
) {
  spec sent = part_at(update, rules.shape, parent)

  require can_follow(stored, rules.shape, parent) and is_sent(update, rules.shape, parent)
  require sent is :object(_) and sent.member_named(name) is none

  claim if rules.apply(stored, update) returns record {
    part_at(record, rules.shape, parent).member_named(name)
      == part_at(stored, rules.shape, parent).member_named(name)
  }

  if rules.apply(stored, update) returns record
      and rules.without_edits(stored, update) returns whole {
    expands_in_place(whole, stored, update, rules.shape, parent)
    merges_in_place(record, stored, whole, rules.shape, parent)
  }
}

pub proof fn only_null_clears(rules: Rules, stored: Tree, update: Tree, field: [Step]) {
  require can_follow(stored, rules.shape, field) and is_sent(update, rules.shape, field)
  require part_at(stored, rules.shape, field) is not :null

  claim if rules.apply(stored, update) returns record {
    (part_at(record, rules.shape, field) is :null) == (part_at(update, rules.shape, field) is :null)
  }

  if rules.apply(stored, update) returns record
      and rules.without_edits(stored, update) returns whole {
    expands_in_place(whole, stored, update, rules.shape, field)
    merges_in_place(record, stored, whole, rules.shape, field)
  }
}

// Objects and keyed lists are merged instead.
pub proof fn sent_value_is_taken(rules: Rules, stored: Tree, update: Tree, field: [Step]) {
  spec sent = part_at(update, rules.shape, field)

  require can_follow(stored, rules.shape, field) and is_sent(update, rules.shape, field)
  require sent is not :object(_) and shape_at(rules.shape, field).key is none

  claim if rules.apply(stored, update) returns record {
    is_alike(part_at(record, rules.shape, field), sent)
  }

  if rules.apply(stored, update) returns record
      and rules.without_edits(stored, update) returns whole {
    expands_in_place(whole, stored, update, rules.shape, field)
    merges_in_place(record, stored, whole, rules.shape, field)
  }
}

// Each violation is of a rule on a field that the update touches. So it's never of one whose
// current value is sent, or that's left out, whatever else the update does.
pub proof fn current_value_is_never_a_violation(rules: Rules, stored: Tree, update: Tree) {
  claim if rules.apply(stored, update) fails Forbidden(refusal) {
    every violation in refusal.violations {
      any rule in rules.protections {
        any keys: List<Key> {
          is_about(violation, rule, keys)
            and not is_untouched(rules, stored, update, steps_to(rule.path, keys))
        }
      }
    }
  }

  if rules.without_edits(stored, update) returns whole
      and merged(stored, whole, rules.shape) returns asked
      and rules.shape.read(stored) returns was
      and rules.shape.read(asked) returns now {
    prove every rule in rules.protections {
      every keys: List<Key> {
        if is_untouched(rules, stored, update, steps_to(rule.path, keys)) {
          not rule.forbids(was.value, now.value, keys)
        }
      }
    } by {
      if keys.size == rule.path.lists.size
          and is_untouched(rules, stored, update, steps_to(rule.path, keys)) {
        still_leaves_alone(whole, stored, update, rules.shape, steps_to(rule.path, keys))
        stays_if_left_alone(asked, stored, whole, rules.shape, steps_to(rule.path, keys))
        changes_as_json_does(rules.shape, stored, was.value, asked, now.value, rule.path, keys)
      }
    }
  }
}

spec fn is_untouched(rules: Rules, stored: Tree, update: Tree, field: [Step]) -> Bool {
  can_follow(stored, rules.shape, field) and leaves_alone(update, stored, rules.shape, field)
}

// A fixed or write-once value with nothing editable in it is still there afterward, whatever the
// update does to its parents.
pub proof fn protected_json_stays(rules: Rules, stored: Tree, update: Tree, at: Size, keys: [Key]) {
  require at < rules.protections.size

  spec rule = rules.protections[at]
  spec field = steps_to(rule.path, keys)
  spec before = part_at(stored, rules.shape, field)

  require rule.kind is :fixed | :write_once and keys.size == rule.path.lists.size
  require can_follow(stored, rules.shape, field) and before is not :null
  require rule.editable.is_nothing()

  claim if rules.apply(stored, update) returns record and can_follow(record, rules.shape, field) {
    is_alike(before, part_at(record, rules.shape, field))
  }

  if rules.apply(stored, update) returns record
      and can_follow(record, rules.shape, field)
      and rules.shape.read(stored) returns was
      and rules.shape.read(record) returns now {
    changes_as_json_does(rules.shape, stored, was.value, record, now.value, rule.path, keys)
    prove not rule.forbids(was.value, now.value, keys)
  }
}

// Whatever is in a frozen, fixed or write-once value stays the same, at any depth, unless it's in
// an editable field or on the way to one.
pub proof fn locked_json_stays(
  rules: Rules,
  stored: Tree,
  update: Tree,
  at: Size,
  keys: [Key],
  inside: [Step],
) {
  require at < rules.protections.size

  spec rule = rules.protections[at]
  spec field = steps_to(rule.path, keys) + inside

  require keys.size == rule.path.lists.size and can_follow(stored, rules.shape, field)
  require editable_below(rule.editable, inside).is_nothing()

  claim if rules.apply(stored, update) returns record
      and can_follow(record, rules.shape, field)
      and rules.shape.read(stored) returns was
      and is_locked(rule, was.value, keys) {
    is_alike(part_at(stored, rules.shape, field), part_at(record, rules.shape, field))
  }

  if rules.apply(stored, update) returns record
      and can_follow(record, rules.shape, field)
      and rules.shape.read(stored) returns was
      and rules.shape.read(record) returns now
      and is_locked(rule, was.value, keys) {
    prove not rule.forbids(was.value, now.value, keys)
    json_stays_below(rules.shape, stored, was.value, record, now.value, rule, keys, inside)
  }
}

spec fn is_locked(rule: Protection, stored: Value, keys: [Key]) -> Bool {
  match rule.kind {
    :fixed => item_at(stored, rule.path.lists, keys) is not none
    :write_once => not rule.counts_as_unset(rule.path.value_at(stored, keys))
    :frozen_when(trigger) => trigger.is_true_of(stored, keys)
    :increasing | :append_only => false
  }
}

// A generic function's claims are proved for the types that it's called with.
pub data Line { sku: Text, count: Int = 1 }
pub data Order is Json { id: Int, note: Text?, lines: List<Line> }

pub fn update_order(rules: Rules, stored: Order, update: Tree) -> Order {
  // Unlike the claim on `apply_to`, this doesn't rely on an Order being taken as ordinary.
  claim if succeeds and tree_of(stored) returns was and tree_of(result) returns now {
    rules.check(was, now) succeeds
  }

  rules.apply_to(stored, update)
}

// These two types have their conditions adapted. If none has a list or an object, every rule holds
// as it's written, and so every freeze does.

pub data Price { cents: Int }
pub data FirstPrice is Json { dollars: u16 }
pub data Quote is Json { status: Text, price: Price }

pub Price is Json {
  version = 2
  fn upgrade(take first: FirstPrice) -> Price { Price { cents: Int(first.dollars) * 100 } }
}

pub fn update_with_version(rules: Rules, stored: Quote, update: Tree) -> Quote {
  claim if succeeds
      and not any_needs_adapting(rules.protections)
      and tree_of(stored) returns before
      and tree_of(result) returns after
      and rules.shape.read(before) returns was
      and rules.shape.read(after) returns now {
    all_allow(rules.protections, was.value, now.value)
  }

  rules.apply_to(stored, update)
}

pub data Request is Json { status: Text, approvals: Map<Text, Text?> }

pub fn update_with_held_nulls(rules: Rules, stored: Request, update: Tree) -> Request {
  claim if succeeds
      and not any_needs_adapting(rules.protections)
      and tree_of(stored) returns stored_json
      and tree_of(result) returns result_json
      and as_seen(stored_json, :null, rules.shape, type_of<Request>) returns before
      and as_seen(result_json, before, rules.shape, type_of<Request>) returns after
      and rules.shape.read(before, :held) returns was
      and rules.shape.read(after, :held) returns now {
    all_allow(rules.protections, was.value, now.value)
      and keeps_values(before, stored_json)
      and keeps_values(after, result_json)
  }

  rules.apply_to(stored, update)
}

// Each of the other laws is about one rule, at the place that `keys` picks out. `Rules.check` only
// accepts a change that each rule `allows` at all of its places.

pub proof fn current_value_is_never_forbidden(
  rule: Protection,
  stored: Value,
  proposed: Value,
  keys: [Key],
) {
  require rule.path.value_at(stored, keys).means(rule.path.value_at(proposed, keys))

  claim not rule.forbids(stored, proposed, keys)
}

// So a record may always replace itself.
pub proof fn same_record_is_never_forbidden(rule: Protection, record: Value, keys: [Key]) {
  claim not rule.forbids(record, record, keys)

  // This is why the law above applies.
  means_itself(rule.path.value_at(record, keys))
}

pub proof fn set_value_stays(rule: Protection, stored: Value, proposed: Value, keys: [Key]) {
  spec before = rule.path.value_at(stored, keys)
  spec after = rule.path.value_at(proposed, keys)

  require rule.kind is :fixed | :write_once and not rule.counts_as_unset(before)
  require rule.allows(stored, proposed, keys)

  claim is_unchanged(before, after, rule.editable)
  claim if rule.editable.is_nothing() { before.means(after) }
}

// This holds whatever `proposed` does to the fields in the condition.
pub proof fn update_cannot_unlock(rule: Protection, stored: Value, proposed: Value, keys: [Key]) {
  spec before = rule.path.value_at(stored, keys)
  spec after = rule.path.value_at(proposed, keys)

  require rule.kind is :frozen_when(trigger) and trigger.is_true_of(stored, keys)
  require rule.allows(stored, proposed, keys)

  claim is_unchanged(before, after, rule.editable)
  claim if rule.editable.is_nothing() { before.means(after) }
}

// On the way to an editable field, a keyed list keeps its items and their order, and only an object
// that holds nothing else may come or go.
pub proof fn way_to_editable_field_stays(
  rule: Protection,
  stored: Value,
  proposed: Value,
  keys: [Key],
  inside: [Step],
) {
  spec before = value_at(rule.path.value_at(stored, keys), inside)
  spec after = value_at(rule.path.value_at(proposed, keys), inside)
  spec editable = editable_below(rule.editable, inside)

  require is_locked(rule, stored, keys) and not editable.is_whole
  require rule.allows(stored, proposed, keys)

  claim match (before, after) {
    (:object(_), :object(_)) => true
    (:keyed(was), :keyed(now)) => was.order == now.order
    (:unset, :object(_)) => is_all_editable(after, editable)
    (:object(_), :unset) => is_all_editable(before, editable)
    else => before.means(after)
  }

  stays_below(
    rule.path.value_at(stored, keys),
    rule.path.value_at(proposed, keys),
    rule.editable,
    inside,
  )
}

// However many updates are allowed, an increasing date or time never ends up earlier. This is the
// step from one update to the next.
pub proof fn date_or_time_never_goes_back(
  rule: Protection,
  first: Value,
  stored: Value,
  proposed: Value,
  keys: [Key],
) {
  spec before = rule.path.value_at(stored, keys)
  spec after = rule.path.value_at(proposed, keys)

  require rule.kind is :increasing and rule.allows(stored, proposed, keys)
  require first is :text(_) and are_comparable(first, before) and not has_fallen(first, before)

  claim are_comparable(first, after) and not has_fallen(first, after)
}

// Whether the place has a value that the rule keeps. An empty append-only field has nothing to
// lose, and nor has an object that holds only editable fields.
spec fn is_guarding(rule: Protection, stored: Value, keys: [Key]) -> Bool {
  value = rule.path.value_at(stored, keys)
  value is not :unset and not is_all_editable(value, rule.editable) and match rule.kind {
    :fixed | :write_once | :increasing => true
    :append_only => not holds_nothing(value)
    :frozen_when(trigger) => trigger.is_true_of(stored, keys)
  }
}

// The list item at any depth above the place can't be removed, alone or with what holds it.
pub proof fn parent_item_stays(
  rule: Protection,
  stored: Value,
  proposed: Value,
  keys: [Key],
  depth: Size,
) {
  require is_guarding(rule, stored, keys) and depth <= rule.path.lists.size
  require rule.allows(stored, proposed, keys)

  claim item_at(proposed, rule.path.lists[..depth], keys) is not none

  outer_item_is_there(proposed, rule.path.lists, keys, depth)
}

proof fn outer_item_is_there(start: Value, lists: [List<Text>], keys: [Key], depth: Size) {
  require depth <= lists.size and item_at(start, lists, keys) is not none
  decreases depth

  claim item_at(start, lists[..depth], keys) is not none

  if depth > 0
      and field_at(start, lists[0]) is :keyed(list)
      and list.items.get(keys[0]) is some(item) {
    outer_item_is_there(item, lists[1..], keys[1..], depth - 1)
  }
}

// Nor can an object between that item and the place be cleared, or replaced by another kind of
// value.
pub proof fn parent_object_stays(
  rule: Protection,
  stored: Value,
  proposed: Value,
  keys: [Key],
  depth: Size,
) {
  require is_guarding(rule, stored, keys) and depth < rule.path.fields.size
  require rule.allows(stored, proposed, keys)

  claim item_at(proposed, rule.path.lists, keys) is some(item)
    and field_at(item, rule.path.fields[..depth]) is :object(_)

  if item_at(proposed, rule.path.lists, keys) is some(item) {
    outer_object_is_there(item, rule.path.fields, depth)
  }
}

proof fn outer_object_is_there(start: Value, names: [Text], depth: Size) {
  require depth < names.size and field_at(start, names) is not :unset
  decreases names.size

  claim field_at(start, names[..depth]) is :object(_)

  if depth < names.size - 1 { outer_object_is_there(start, names[..names.size - 1], depth) }
}
