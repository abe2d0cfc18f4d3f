fn value(text: Str) -> Value { Value.of(json.parse(text).tree()) }

test "spelling, member order and null members don't matter" {
  expect value(`[1, 1.50, -0, 1e2]`) == value(`[1.0, 15e-1, 0, 100]`)
  expect value(`1e99999999999999999999`) == value(`10e99999999999999999998`)
  expect value(`"\u00e9"`) == value(`"é"`)
  expect value(`{"a": 1, "b": 2}`) == value(`{"b": 2, "c": null, "a": 1}`)
}

test "values that only look alike are different" {
  expect value(`9007199254740993`) != value(`9007199254740992`)
  expect value(`1`) != value(`"1"`)
  expect value(`[1, 2]`) != value(`[2, 1]`)
  expect value(`[null]`) != value(`[]`)
  expect value(each(`0`, `false`, `""`, `[]`, `{}`)) != :unset
}

test "only an object has fields" {
  expect value(`{"a": 1}`).field("a") == value(`1`)
  expect value(each(`{"b": 1}`, `"a"`, `null`)).field("a") == :unset
}

test "a value is the same after a trip through JSON" (sample: json.Sample) {
  original = Value.of(sample.tree())
  expect Value.of(original.tree()) == original
}

test "is_same_as agrees with ==" (a: json.Sample, b: json.Sample) {
  (first, second) = (Value.of(a.tree()), Value.of(b.tree()))
  expect first.is_same_as(second) == (first == second) and first.is_same_as(first)
}
