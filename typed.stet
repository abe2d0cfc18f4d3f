// Updates a record of the caller's own type, by way of its JSON.

part of permitted

// The stored record doesn't read back the same from its JSON, as when a field that's skipped has a
// value. An update would alter that part, and no rule could see it. A NaN would hide such a loss,
// so one counts too, if the type could have any.
pub data LossyRecord {}

pub LossyRecord is Shown {
  fn text(self) -> Text {
    "the stored record has something that its JSON doesn't keep, which would be lost"
  }
}

// Like `apply`, for a record of your own type. The rules see it as its JSON has it, and a field
// that's cleared is none if it's optional, and otherwise takes its default. A json.Error says that
// the result isn't a T, as when the update has a field that T doesn't.
pub fn Rules.apply_to<T: Json + Owned + Equal>(self, stored: T, update: Tree) -> T
    fails Forbidden | Conflict | Misshapen | TooDeep | LossyRecord | json.Error {
  // This names `check` itself, so that no slip in `check_as` or `as_seen` can turn the rules off.
  claim if succeeds
      and is_ordinary(type_of<T>)
      and tree_of(stored) returns was
      and tree_of(result) returns now {
    @check(was, now) succeeds
  }

  claim if succeeds
      and as_seen(tree_of(stored), :null, @shape, type_of<T>) returns was
      and as_seen(tree_of(result), was, @shape, type_of<T>) returns now {
    @check_as(type_of<T>, was, now) succeeds
  }

  // A stale edit is never accepted.
  claim if succeeds and tree_of(stored) returns was { is_fresh(was, update, @shape) }

  // If what the update asks for is a T, it accepts and refuses just what `check` does, given that
  // T.
  claim if json.encode_deep(stored) succeeds
      and tree_of(stored) returns tree
      and as_seen(tree, :null, @shape, type_of<T>) returns was
      and @without_edits(tree, update) returns expansion
      and @in_current_version(type_of<T>, tree, expansion) returns patch
      and merged(tree, patch, @shape) returns merge
      and with_nulls(merge, tree, patch, @shape, type_of<T>) returns sent
      and text_of(sent, stored, tree, @shape) returns spelled
      and @converted(spelled, sent, stored, tree) returns record
      and tree_of(record) returns made
      and as_seen(made, was, @shape, type_of<T>) returns now {
    spec is_sound = @shape.read(sent) returns unconverted
      and @shape.read(now, type_of<T>.nulls) returns converted
      and not has_changed_key(@items, unconverted.value, converted.value)
      and find_respelled_addition(tree, update, now, @shape, "") is none
      and misses<T>(spelled, sent, tree, patch, @shape) returns []
      and is_lossy(record) returns false

    (if succeeds { identical(result, record) })
      and (if @check_as(type_of<T>, was, now) succeeds and is_sound {
        succeeds or fails LossyRecord {}
      })
      and (if fails Forbidden(refusal) {
        @check_as(type_of<T>, was, now) fails Forbidden(same) and identical(same, refusal)
      })
  }

  // It's called lossy only if it doesn't read back the same, and is only updated if it does.
  claim if json.encode_deep(stored) returns encoded {
    spec reads_back = json.try_decode<T>(encoded) == stored

    (if fails LossyRecord {} { not reads_back })
      and (if succeeds and (stored == stored or type_of<T>.could_lose) { reads_back })
  }

  // So the next update doesn't call the result lossy.
  claim if succeeds { not is_lossy(result) }

  type = type_of<T>
  if is_lossy(stored) { fail LossyRecord {} }

  // The merge comes first, so that a Set that's left out keeps its order.
  written = tree_of(stored)
  whole = @in_current_version(type, written, @without_edits_as(type, written, update))
  prove is_fresh(written, update, @shape)
  asked = with_nulls(merged(written, whole, @shape), written, whole, @shape, type)
  before = as_seen(written, :null, @shape, type)
  text = text_of(asked, stored, written, @shape)
  proposed = @converted(text, asked, stored, written) catch json.Error(error) {
    @refuse_removals(type, before, asked)
    fail reworded(error)
  }

  // Reading a T may fill in defaults or convert values, so it's the T that has to be checked.
  after = as_seen(tree_of(proposed), before, @shape, type)
  refuse_respelled_items(@items, @shape, type.nulls, before, asked, after)
  if find_respelled_addition(written, update, after, @shape, "") is some(path) {
    fail Misshapen { record: :proposed, path, problem: :respelled_new_key }
  }

  @check_as(type, before, after)
  prove if is_ordinary(type) {
    identical(before, written) and @check(written, after) succeeds
  }

  refuse_respelled_map_keys<T>(text, misses<T>(text, asked, written, whole, @shape))
  if is_lossy(proposed) {
    fail Misshapen { record: :proposed, path: "", problem: :lossy }
  }

  proposed
}

// Like `without_edits`, but a refusal counts a stored Set's items in the order that the rules see.
fn Rules.without_edits_as(self, type: RecordType, stored: Tree, update: Tree) -> Tree {
  claim if @without_edits(stored, update) returns whole {
    succeeds and identical(result, whole)
  } else {
    fails
  }

  claim if succeeds { is_fresh(stored, update, @shape) }

  @without_edits(stored, update) catch Misshapen(error) {
    if type.has_unordered {
      _ = @without_edits(as_seen(stored, :null, @shape, type), update)
    }

    fail error
  }
}

fn Rules.in_current_version(self, type: RecordType, stored: Tree, take update: Tree) -> Tree {
  if not has_member_named(update, version_member) { return update }
  without_versions(update, merged(stored, update, @shape), type.layout.root, type.layout)
}

// Whether the rules see the type's JSON just as it's written.
spec fn is_ordinary(type: RecordType) -> Bool {
  not type.has_unordered
    and not type.omits_defaults
    and not type.has_versions
    and type.nulls is :missing
}

// Like `check`, with the type's nulls, and with each condition's values taken as values of the type
// that's at its path.
fn Rules.check_as(self, type: RecordType, stored: Tree, proposed: Tree) {
  claim if succeeds { @shape.read(stored, type.nulls) succeeds }
  claim if is_ordinary(type) and succeeds { @check(stored, proposed) succeeds }

  // Each rule allows the change, with the nulls that the type holds. Only a condition is adapted.
  claim if succeeds
      and @shape.read(stored, type.nulls) returns was
      and @shape.read(proposed, type.nulls) returns now {
    every rule in @protections {
      rule.kind is :frozen_when(_)
        or every keys: List<Key> { not rule.forbids(was.value, now.value, keys) }
    }
  }

  // The claims on `apply_to` call this too, so they wouldn't notice if it refused too much.
  claim if is_ordinary(type) and fails { @check(stored, proposed) fails _ }
  claim if is_ordinary(type) and fails Forbidden(refusal) {
    @check(stored, proposed) fails Forbidden(same) and identical(same, refusal)
  }

  if not (type.has_unordered or type.omits_defaults or type.has_versions or type.nulls is :held) {
    return @check(stored, proposed)
  }

  var protections = copy @protections
  for edit protection in protections {
    if protection.kind is :frozen_when(trigger) {
      protection.kind = :frozen_when(typed_trigger(trigger, stored, @shape, type))
    }
  }

  Rules { ..self, protections }.judge(
    @read(stored, :stored, type.nulls),
    @read(proposed, :proposed, type.nulls),
  )
}

// When what's asked for doesn't fit the type, a forbidden removal is the more useful thing to
// report. But it's only reported if every violation is certain.
fn Rules.refuse_removals(self, type: RecordType, stored: Tree, asked: Tree) {
  // A value that was sent can't be judged, since it may be the current one, written in another way.
  as_sent = @violations(type, stored, with_defaults(asked, type.layout.root, type))
  are_removals =
    as_sent.all(violation => violation.before is not :null and violation.after is :null)
  if as_sent.is_empty() or not are_removals { return }

  violations = @violations(type, stored, guessed(:gone, asked, stored, @shape, type.layout))
  if_kept = @violations(type, stored, guessed(:kept, asked, stored, @shape, type.layout))
  if violations == if_kept and not violations.is_empty() { fail Forbidden { violations } }
}

fn Rules.violations(self, type: RecordType, stored: Tree, take proposed: Tree) -> List<Violation> {
  @check_as(type, stored, as_seen(proposed, stored, @shape, type)) catch Forbidden(refusal) {
    return refusal.violations
  }

  []
}

// Reads what an update asks for, whose `text_of` is `text`.
fn Rules.converted<T: Json + Owned + Equal>(
  self,
  text: Str,
  asked: Tree,
  stored: T,
  was: Tree,
) -> T {
  if not type_of<T>.keeps_text { return decoded_strictly<T>(text) }

  record = decoded_strictly<T>(text) catch json.Error { cause: :duplicate_name, .. } {
    // A stored raw value may repeat a name, which only the lenient reader takes.
    _ = decoded_strictly<T>(asked.json())
    decoded<T>(text)
  }

  // An item that was sent in another spelling can only now be paired with the stored one.
  now = tree_of(record)
  if now == asked or is_lossy(record) { return record }
  decoded<T>(text_of(now, stored, was, @shape))
}

// json describes a name that the type doesn't have by its line and column, and the sender never
// sees that text. Only its wording tells this error from the others.
fn reworded(take error: json.Error) -> json.Error {
  reason: Str = error.reason
  if not (reason.starts_with("line ") and reason.contains(": the name at column ")) { return error }
  json.Error { path: error.path, reason: "{error.path} isn't a known field" }.with_logged_path("")
}

fn is_lossy<T: Json + Owned + Equal>(record: T) -> Bool {
  read_back = json.try_decode<T>(json.encode_deep(record)) else return true
  if read_back == record { return false }

  // A record that holds a NaN isn't equal to itself, so only its type can tell.
  record == record or type_of<T>.could_lose
}
