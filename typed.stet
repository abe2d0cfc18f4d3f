// Updates a record of the caller's own type, by way of its JSON. The rest is in src/typed/.

part of permitted

// The stored record doesn't read back the same from its JSON, as when a field that's skipped has a
// value. An update would alter that part, and no rule could see it. A NaN would hide such a loss,
// so one counts too, if the type could have any.
pub data LossyRecord {}

pub LossyRecord is Shown {
  fn text(self) -> Text {
    "the stored record has something that its JSON doesn't keep, which would be lost"
  }
}

// Like `apply`, for a record of your own type. The rules see its JSON, but with the defaults that
// it omits, with no versions, and with no regard to the order of a Set or a Map. A field that's
// cleared is none if it's optional, and otherwise takes its default. A json.Error says that the
// result isn't a T, as when the update has a field that T doesn't.
pub fn Rules.apply_to<T: Json + Owned + Equal>(self, stored: T, update: Tree) -> T
    fails Forbidden | Conflict | Misshapen | TooDeep | LossyRecord | json.Error {
  // This names `check` itself, so that no slip in `check_as` or `as_seen` can turn the rules off.
  claim if succeeds
      and is_ordinary(type_of<T>)
      and tree_of(stored) returns before
      and tree_of(result) returns after {
    @check(before, after) succeeds
  }

  claim if succeeds
      and as_seen(tree_of(stored), :null, @shape, type_of<T>) returns before
      and as_seen(tree_of(result), before, @shape, type_of<T>) returns after {
    @check_as(type_of<T>, before, after) succeeds
  }

  // A stale edit is never accepted.
  claim if succeeds and tree_of(stored) returns stored_json {
    is_fresh(stored_json, update, @shape)
  }

  // If what the update asks for is a T, it accepts and refuses just what `check` does, given that
  // T, unless a key is respelled or a record is lossy.
  claim if json.encode_deep(stored) succeeds
      and @draft(stored, update) returns draft
      and draft.record(stored, @shape) returns proposed
      and tree_of(proposed) returns proposed_json
      and as_seen(proposed_json, draft.before, @shape, type_of<T>) returns after {
    spec has_no_other_fault = @shape.read(draft.asked) returns sent
      and @shape.read(after, type_of<T>.nulls) returns now
      and not has_changed_key(@items, sent.value, now.value)
      and find_respelled_addition(draft.stored_json, update, after, @shape, "") is none
      and misses<T>(
        draft.asked_text, draft.asked, draft.stored_json, draft.whole_update, @shape,
      ) returns []
      and is_lossy(proposed) returns false

    (if succeeds { identical(result, proposed) })
      and (if @check_as(type_of<T>, draft.before, after) succeeds and has_no_other_fault {
        succeeds or fails LossyRecord {}
      })
      and (if fails Forbidden(refusal) {
        @check_as(type_of<T>, draft.before, after) fails Forbidden(same)
          and identical(same, refusal)
      })
  }

  // It's called lossy only if it doesn't read back the same, and is only updated if it does.
  claim if json.encode_deep(stored) returns encoded {
    spec reads_back = json.try_decode<T>(encoded) == stored

    (if fails LossyRecord {} { not reads_back })
      and (if succeeds and (stored == stored or type_of<T>.could_lose) { reads_back })
  }

  // So the next update doesn't call the result lossy.
  claim if succeeds { not is_lossy(result) }

  // Each stage may refuse, so an update with several faults is refused for the earliest.
  type = type_of<T>

  // 1. The stored record has to survive being written as JSON.
  if is_lossy(stored) { fail LossyRecord {} }

  // 2. Merge the update with that JSON, unless its edits are malformed or stale.
  draft = @draft(stored, update)

  // 3. Read the result as a T. That may fill in defaults or convert values, so it's this T that the
  // later stages check.
  proposed = draft.record(stored, @shape) catch json.Error(error) {
    @refuse_removals(type, draft.before, draft.asked)
    fail reworded(error)
  }

  after = as_seen(tree_of(proposed), draft.before, @shape, type)

  // 4. Refuse an item whose key is respelled, since it wasn't merged with the stored one.
  refuse_respelled_items(@items, @shape, type.nulls, draft.before, draft.asked, after)
  if find_respelled_addition(draft.stored_json, update, after, @shape, "") is some(path) {
    fail Misshapen { record: :proposed, path, problem: :respelled_new_key }
  }

  // 5. Apply the rules.
  @check_as(type, draft.before, after)
  prove if is_ordinary(type) {
    identical(draft.before, draft.stored_json) and @check(draft.stored_json, after) succeeds
  }

  // 6. Refuse a null that missed a Map's entry, since its key is respelled.
  missed = misses<T>(draft.asked_text, draft.asked, draft.stored_json, draft.whole_update, @shape)
  refuse_respelled_map_keys<T>(draft.asked_text, missed)

  // 7. The result has to pass the first stage of the next update.
  if is_lossy(proposed) {
    fail Misshapen { record: :proposed, path: "", problem: :lossy }
  }

  proposed
}

fn is_lossy<T: Json + Owned + Equal>(record: T) -> Bool {
  read_back = json.try_decode<T>(json.encode_deep(record)) else return true
  if read_back == record { return false }

  // A record that holds a NaN isn't equal to itself, so only its type can tell.
  record == record or type_of<T>.could_lose
}
