import ./helpers { change_a, violations }

fn moved(before: Str, after: Str) -> List<Text> { change_a([:increasing("a")], before, after) }

test "a number can stay or rise, and can't fall" (before: Int, after: Int) {
  expect moved("{before}", "{after}") == if after < before { ["a: decreased"] } else { [] }
}

test "numbers are compared exactly" {
  expect moved(`9007199254740993`, `9007199254740992`) == ["a: decreased"]
  expect moved(`0.10000000000000000001`, `0.1`) == ["a: decreased"]
  expect moved(`1e400`, `9e399`) == ["a: decreased"]
  expect moved(`10`, each(`10.0`, `1e1`, `1e400`)) == []
}

test "times are compared as moments, and not as text" {
  noon = `"2027-01-06T12:00:00Z"`
  expect moved(noon, each(`"2027-01-06T08:00:00-05:00"`, `"2027-01-06T12:00:00.5Z"`)) == []
  expect moved(noon, `"2027-01-06T13:00:00+01:00"`) == []
  expect moved(noon, `"2027-01-06T13:00:00+02:00"`) == ["a: decreased"]
  expect moved(`"2027-01-06T12:00:00.000000001Z"`, noon) == ["a: decreased"]
}

test "dates are compared too" {
  expect moved(`"2027-01-06"`, `"9999-12-31"`) == []
  expect moved(`"2027-01-06"`, `"2026-12-31"`) == ["a: decreased"]
}

test "a field can't escape by being cleared, or by changing its kind" {
  expect moved(`5`, `null`) == ["a: cleared"]
  expect moved(`5`, each(`"6"`, `[6]`, `true`, `"2027-01-06"`)) == ["a: not_comparable"]
  expect moved(`"2027-01-06"`, `"2027-01-07T00:00:00Z"`) == ["a: not_comparable"]
  expect moved(`"2027-01-06T00:00:00Z"`, `"2027-01-07"`) == ["a: not_comparable"]
  expect violations([:increasing("a.b")], `{"a": {"b": 5}}`, `{}`) == ["a.b: cleared"]
}

test "the first value can be anything that has an order" {
  expect moved(`null`, each(`-1`, `"2027-01-06"`, `"2027-01-06T00:00:00Z"`)) == []
  expect moved(`null`, each(`"1.9"`, `"2027-02-30"`, `{}`, `1e9999999999999999`))
    == ["a: not_comparable"]
}

test "a stored value that has no order can still be sent back" {
  expect moved(`"old"`, `"old"`) == []
}
