// In `apply_to`, the rules and conditions agree with `==`, however a value holds none.
import json { Json, Tree }
import permitted { Forbidden, Rule, Rules, differs, equals, is_set }
import ../support/helpers { tree, verdict }
import ../support/values_with_none { Nones, fields, setting }

// A rule may only refuse an update that would change the value, and has to refuse each that would.
fn expect_locked<T: Json + Owned + Equal>(stored: T, field: Str, update: Tree) {
  changed = Rules.new([]).apply_to(stored, update) catch json.Error(_) { return }
  rules: List<Rule> = [:fixed(""), :write_once(field), :frozen_when(field, is_set("mark"))]
  for rule in rules {
    if changed == stored {
      expect Rules.new([rule]).apply_to(stored, update) == stored
    } else {
      expect Rules.new([rule]).apply_to(stored, update) fails Forbidden { .. }
    }
  }
}

test "a locked value stays equal to what it was, however it holds none" (was: Nones, now: Nones) {
  for field in fields {
    for sent in [Tree.null, was.written(field), now.written(field)] {
      expect_locked(was.only(field), field, setting(field, sent))
    }
  }
}

test "a condition agrees with ==, however a value holds none" (was: Nones, other: Nones) {
  now = each(was, other)
  for field in fields {
    (stored, value) = (was.only(field), now.written(field))
    is_equal = stored == now.only(field)
    for (condition, is_met) in [
      (equals(field, value), is_equal),
      (differs(field, value), not is_equal),
    ] {
      expect verdict([:frozen_when("mark", condition)], stored, `{"mark":1}`)
        == if is_met { "mark is frozen" } else { "accepted" }
    }
  }
}

data Raw is Json { mark: Int = 0, held: Tree = json.from_members([]) }

test "a raw value's null member is part of it too" {
  values = [`{}`, `{"a":null}`, `{"a":{"b":null}}`, `[{"a":null}]`, `[{"b":null}]`, `[{}]`]
  (was, now) = (tree(each(values)), tree(each(values)))
  expect_locked(Raw { held: was }, "held", setting("held", each<Tree>(now, :null)))
  expect verdict([:frozen_when("mark", equals("held", now))], Raw { held: was }, `{"mark":1}`)
    == if was == now { "mark is frozen" } else { "accepted" }
}
