// Applies the rules to a typed record's JSON.

part of permitted

// Whether the rules see the type's JSON just as it's written.
spec fn is_ordinary(type: RecordType) -> Bool {
  not type.has_unordered
    and not type.omits_defaults
    and not type.has_versions
    and type.nulls is :missing
}

// Like `check`, with the type's nulls, and with each condition's values taken as values of the type
// that's at its path. `before` and `after` are the two records, as `as_seen` gives them.
fn Rules.check_as(self, type: RecordType, before: Tree, after: Tree) {
  claim if succeeds { @shape.read(before, type.nulls) succeeds }
  claim if is_ordinary(type) and succeeds { @check(before, after) succeeds }

  // Whatever the type, each rule allows an accepted change, with the nulls that the type holds. A
  // freeze holds unless its condition depends on a test that has a list or an object.
  claim if succeeds
      and @shape.read(before, type.nulls) returns was
      and @shape.read(after, type.nulls) returns now {
    all_allow_assuming(@protections, was.value, now.value, assumed: false)
  }

  // A change isn't refused if it's allowed whatever such tests answer. Only adapting one can give a
  // json.Error.
  claim if @read(before, :stored, type.nulls) returns was
      and @read(after, :proposed, type.nulls) returns now
      and all_allow_assuming(@protections, was.value, now.value, assumed: true) {
    not fails Forbidden(_)
      and if was.misfits.is_empty() and now.misfits.is_empty() {
        succeeds or fails TooDeep {} or (fails json.Error(_) and any_needs_adapting(@protections))
      }
  }

  // The claims on `apply_to` call this too, so they wouldn't notice if it refused too much.
  claim if is_ordinary(type) and fails { @check(before, after) fails _ }
  claim if is_ordinary(type) and fails Forbidden(refusal) {
    @check(before, after) fails Forbidden(same) and identical(same, refusal)
  }

  if not (type.has_unordered or type.omits_defaults or type.has_versions or type.nulls is :held) {
    return @check(before, after)
  }

  protections = @protections.map(protection => typed_protection(protection, before, @shape, type))
  Rules { ..self, protections }.judge(
    @read(before, :stored, type.nulls),
    @read(after, :proposed, type.nulls),
  )
}

// When what's asked for doesn't fit the type, a forbidden removal is the more useful thing to
// report. But it's only reported if every violation is certain.
fn Rules.refuse_removals(self, type: RecordType, before: Tree, asked: Tree) {
  // A value that was sent can't be judged, since it may be the current one, written in another way.
  as_sent = @violations(type, before, with_defaults(asked, type.layout.root, type))
  are_removals =
    as_sent.all(violation => violation.before is not :null and violation.after is :null)
  if as_sent.is_empty() or not are_removals { return }

  violations = @violations(type, before, guessed(:gone, asked, before, @shape, type.layout))
  if_kept = @violations(type, before, guessed(:kept, asked, before, @shape, type.layout))
  if violations == if_kept and not violations.is_empty() { fail Forbidden { violations } }
}

fn Rules.violations(self, type: RecordType, before: Tree, take guess: Tree) -> List<Violation> {
  @check_as(type, before, as_seen(guess, before, @shape, type)) catch Forbidden(refusal) {
    return refusal.violations
  }

  []
}
