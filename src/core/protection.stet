// Decides which changes are forbidden.
import ./editable { Editable, is_all_editable, is_unchanged }
import ./growth { has_only_grown, is_growth }
import ./order { are_comparable, has_fallen, has_order, is_at_most }
import ./path { Path, item_at }
import ./trigger { Trigger }
import ./value { Key, Value, unset }

pub type Kind = fixed | write_once | increasing | append_only | frozen_when(Trigger)

// A rule whose path has been parsed. `editable` has the fields inside its own that don't count.
pub data Protection { path: Path, kind: Kind, editable: Editable } where not editable.is_whole

pub table Reason | message: Str {
  fixed          | "is fixed"
  already_set    | "is already set"
  cleared        | "can't be cleared"
  decreased      | "can't decrease"
  not_comparable | "has to be a number, a date or a time, and stay of the same kind"
  not_appended   | "can only be added to"
  frozen         | "is frozen"
}

// Says why the place with these keys can't change in this way, or returns none if it can.
fn Protection.objection(self, stored: Value, proposed: Value, keys: [Key]) -> Reason? {
  claim (result is none) == @allows(stored, proposed, keys)
  claim if result is some(reason) { reason == @reason_at(stored, proposed, keys) }

  before = @path.value_in(stored, keys)
  after = @path.value_in(proposed, keys)
  if @editable.sees_no_change(before, after) { return none }

  match @kind {
    // A new item's fields have to start with some value.
    :fixed => if @path.item_in(stored, keys) is none { none } else { :fixed }
    :write_once => if @finds_unset(before) { none } else { :already_set }
    :increasing => objection_to_move(if @finds_unset(before) { unset } else { before }, after)
    :append_only => if has_only_grown(before, after, @editable) { none } else { :not_appended }
    :frozen_when(trigger) => if trigger.holds(stored, keys) { :frozen } else { none }
  }
}

// The record itself is always set, however little it holds.
fn Protection.finds_unset(self, value: Value) -> Bool {
  claim result == @counts_as_unset(value)

  value is :unset or (@path != Path {} and @editable.covers(value))
}

fn objection_to_move(before: Value, after: Value) -> Reason? {
  // Otherwise a field could be cleared by one update, and set lower by the next.
  if after is :unset { return :cleared }

  // A first value that has no order could never be changed.
  if before is :unset {
    return if has_order(after) { none } else { :not_comparable }
  }

  is_rising = is_at_most(before, after) else return :not_comparable
  if is_rising { none } else { :decreased }
}

// One place where a change is forbidden.
pub data Breach { protection: read Protection, keys: List<Key>, reason: Reason }

pub fn find_breaches(protections: [Protection], stored: Value, proposed: Value) -> List<Breach> {
  from protections

  // It finds each place where a change is forbidden, and no others.
  claim every breach in result { breach.is_real(stored, proposed) }
  claim every breach in result {
    any protection in protections { identical(breach.protection, protection) }
  }

  claim every protection in protections { protection.has_all_in(result, stored, proposed) }
  claim result.is_empty() == all_allow(protections, stored, proposed)

  var breaches = List<Breach>()
  for protection in protections { breaches.append(protection.breaches(stored, proposed)) }

  breaches
}

fn Protection.breaches(self, stored: Value, proposed: Value) -> List<Breach> {
  from self
  claim every breach in result {
    identical(breach.protection, self) and breach.is_real(stored, proposed)
  }

  claim @has_all_in(result, stored, proposed)

  var breaches = List<Breach>()
  for keys in places_in_either(@path, stored, proposed) {
    if @objection(stored, proposed, keys) is some(reason) {
      breaches.push(Breach { protection: self, keys, reason })
    }
  }

  breaches
}

// The stored record's places are included even if they're gone, so that removing an item is judged
// like clearing each of its fields.
fn places_in_either(path: Path, stored: Value, proposed: Value) -> List<List<Key>> {
  claim every keys in result { keys.size == path.lists.size }
  claim every keys: List<Key> {
    if keys.size == path.lists.size
        and not path.value_at(stored, keys).means(path.value_at(proposed, keys)) {
      result.has(keys)
    }
  }

  added = path.places_in(proposed).filter(keys => path.item_in(stored, keys) is none)
  path.places_in(stored) + added
}

// The rules themselves, which the claims above are about.

pub spec fn Protection.allows(self, stored: Value, proposed: Value, keys: [Key]) -> Bool {
  before = @path.value_at(stored, keys)
  after = @path.value_at(proposed, keys)
  is_unchanged(before, after, @editable) or match @kind {
    :fixed => item_at(stored, @path.lists, keys) is none
    :write_once => @counts_as_unset(before)
    :increasing => if @counts_as_unset(before) {
      are_comparable(after, after)
    } else {
      are_comparable(before, after) and not has_fallen(before, after)
    }
    :append_only => is_growth(before, after, @editable)
    :frozen_when(trigger) => not trigger.is_true_of(stored, keys)
  }
}

pub spec fn Protection.counts_as_unset(self, value: Value) -> Bool {
  is_record = @path.lists.is_empty() and @path.fields.is_empty()
  value is :unset or (not is_record and is_all_editable(value, @editable))
}

pub spec fn Protection.forbids(self, stored: Value, proposed: Value, keys: [Key]) -> Bool {
  keys.size == @path.lists.size and not @allows(stored, proposed, keys)
}

// The reason that's given if the change at this place is forbidden.
pub spec fn Protection.reason_at(self, stored: Value, proposed: Value, keys: [Key]) -> Reason {
  after = @path.value_at(proposed, keys)
  match @kind {
    :fixed => :fixed
    :write_once => :already_set
    :increasing if after is :unset => :cleared
    :increasing if has_fallen(@path.value_at(stored, keys), after) => :decreased
    :increasing => :not_comparable
    :append_only => :not_appended
    :frozen_when(_) => :frozen
  }
}

pub spec fn Breach.is_real(self, stored: Value, proposed: Value) -> Bool {
  @protection.forbids(stored, proposed, @keys)
    and @reason == @protection.reason_at(stored, proposed, @keys)
}

pub spec fn all_allow(protections: [Protection], stored: Value, proposed: Value) -> Bool {
  every protection in protections {
    every keys: List<Key> { not protection.forbids(stored, proposed, keys) }
  }
}

// Whether `breaches` has every place where this protection forbids the change.
pub spec fn Protection.has_all_in(
  self,
  breaches: [Breach],
  stored: Value,
  proposed: Value,
) -> Bool {
  every keys: List<Key> {
    if @forbids(stored, proposed, keys) {
      any breach in breaches { identical(breach.protection, self) and breach.keys == keys }
    }
  }
}
