// What the rules forbid, whatever becomes of the lists and objects in their conditions when those
// are adapted to a caller's type. Only claims use this.
import ../core/editable { is_unchanged }
import ../core/protection { Protection }
import ../core/trigger { Trigger }
import ../core/value { Key, Value }

// Whether the condition compares a field with a list or an object.
pub spec fn needs_adapting(trigger: Trigger) -> Bool {
  match trigger {
    :one_of(_, values, _) | :none_of(_, values, _) => any value in values {
      value is not :unset | :bool(_) | :number(_) | :text(_)
    }
    :all_of(parts) | :any_of(parts) => any part in parts { needs_adapting(part) }
    :in_items(_, _) => false
  }
}

// Whether the condition is true, if each of its tests that needs adapting has the `assumed` answer.
// So with false it's surely true, and with true it may be.
pub spec fn is_true_assuming(trigger: Trigger, record: Value, keys: [Key], assumed: Bool) -> Bool {
  claim if not needs_adapting(trigger) { result == trigger.is_true_of(record, keys) }
  claim if trigger.is_true_of(record, keys) == assumed { result == assumed }

  match trigger {
    :all_of(parts) => every part in parts { is_true_assuming(part, record, keys, assumed) }
    :any_of(parts) => any part in parts { is_true_assuming(part, record, keys, assumed) }
    else => if needs_adapting(trigger) { assumed } else { trigger.is_true_of(record, keys) }
  }
}

pub spec fn forbids_assuming(
  rule: Protection,
  stored: Value,
  proposed: Value,
  keys: [Key],
  assumed: Bool,
) -> Bool {
  :frozen_when(trigger) = rule.kind else return rule.forbids(stored, proposed, keys)
  (before, after) = (rule.path.value_at(stored, keys), rule.path.value_at(proposed, keys))
  keys.size == rule.path.lists.size
    and is_true_assuming(trigger, stored, keys, assumed)
    and not is_unchanged(before, after, rule.editable)
}

pub spec fn all_allow_assuming(
  rules: [Protection],
  stored: Value,
  proposed: Value,
  assumed: Bool,
) -> Bool {
  every rule in rules {
    every keys: List<Key> { not forbids_assuming(rule, stored, proposed, keys, assumed) }
  }
}

pub spec fn any_needs_adapting(rules: [Protection]) -> Bool {
  any rule in rules {
    rule.kind is :frozen_when(trigger) and needs_adapting(trigger)
  }
}

// Whether `typed` forbids all that `rule` surely does, and only what it may.
pub spec fn is_adapted_from(typed: Protection, rule: Protection) -> Bool {
  every stored: Value {
    every proposed: Value {
      every keys: List<Key> {
        if typed.forbids(stored, proposed, keys) {
          forbids_assuming(rule, stored, proposed, keys, assumed: true)
        } else {
          not forbids_assuming(rule, stored, proposed, keys, assumed: false)
        }
      }
    }
  }
}
