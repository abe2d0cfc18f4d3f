import ./support/draw_records { dates, numbers, times }
import ./support/helpers { change_a, violations }

fn moved(before: Str, after: Str) -> List<Text> { change_a([:increasing("a")], before, after) }

test "a number can stay or rise, and can't fall" (before: Int, after: Int) {
  expect moved("{before}", "{after}") == if after < before { ["a: decreased"] } else { [] }
}

test "numbers are compared exactly" {
  expect moved(`9007199254740993`, `9007199254740992`) == ["a: decreased"]
  expect moved(`0.10000000000000000001`, `0.1`) == ["a: decreased"]
  expect moved(`1e400`, `9e399`) == ["a: decreased"]
  expect moved(`10`, each(`10.0`, `1e1`, `1e400`)) == []
}

test "times are compared as moments, and not as text" {
  noon = `"2027-01-06T12:00:00Z"`
  expect moved(noon, each(`"2027-01-06T08:00:00-05:00"`, `"2027-01-06T12:00:00.5Z"`)) == []
  expect moved(noon, `"2027-01-06T13:00:00+01:00"`) == []
  expect moved(noon, `"2027-01-06T13:00:00+02:00"`) == ["a: decreased"]
  expect moved(`"2027-01-06T12:00:00.000000001Z"`, noon) == ["a: decreased"]
}

test "times are told apart to the nanosecond, and a leap second is the next second" {
  expect moved(`"2017-01-01T00:00:00.0000000009Z"`, `"2017-01-01T00:00:00Z"`) == []
  expect moved(`"2017-01-01T00:00:00.5Z"`, `"2016-12-31T23:59:60.9Z"`) == []
  expect moved(`"2016-12-31T23:59:60.9Z"`, `"2017-01-01T00:00:00.5Z"`) == ["a: decreased"]
}

test "dates are compared too" {
  expect moved(`"2027-01-06"`, `"9999-12-31"`) == []
  expect moved(`"2027-01-06"`, `"2026-12-31"`) == ["a: decreased"]
}

test "a field can't escape by being cleared, or by changing its kind" {
  expect moved(`5`, `null`) == ["a: cleared"]
  expect moved(`5`, each(`"6"`, `[6]`, `true`, `"2027-01-06"`)) == ["a: not_comparable"]
  expect moved(`"2027-01-06"`, `"2027-01-07T00:00:00Z"`) == ["a: not_comparable"]
  expect moved(`"2027-01-06T00:00:00Z"`, `"2027-01-07"`) == ["a: not_comparable"]
  expect violations([:increasing("a.b")], `{"a": {"b": 5}}`, `{}`) == ["a.b: cleared"]
}

test "the first value can be anything that has an order" {
  expect moved(`null`, each(`-1`, `"2027-01-06"`, `"2027-01-06T00:00:00Z"`)) == []
  expect moved(`null`, each(`"1.9"`, `"2027-02-30"`, `{}`, `1e9999999999999999`))
    == ["a: not_comparable"]
}

test "a stored value that has no order can still be sent back" {
  expect moved(`"old"`, `"old"`) == []
}

test "every pair of numbers, dates and times is judged by where it stands" {
  ladders = [numbers, dates, times]
  (from_ladder, to_ladder) = (each(0..3), each(0..3))
  for from, before in ladders[from_ladder] {
    for to, after in ladders[to_ladder] {
      expected: List<Text> = if from_ladder != to_ladder {
        ["a: not_comparable"]
      } else if to < from {
        ["a: decreased"]
      } else {
        []
      }

      for was in before {
        for now in after { expect moved(was, now) == expected }
      }
    }
  }
}

// A number of thousandths, written with an exponent of `shift` and the point moved to make up for
// it.
data Amount { thousandths: i16, shift: Shift }
type Shift = Int where -3 <= it <= 25

fn Amount.spelled(self) -> Text {
  places = 3 + @shift
  digits = "{Int(@thousandths).abs()}".pad_start(places + 1, '0')
  (whole, fraction) = (digits[..digits.size - places], digits[digits.size - places..])
  "{if @thousandths < 0 { "-" } else { "" }}{whole}.{fraction}0e{@shift}"
}

test "fractions are compared by value, however they're written" (was: Amount, now: Amount) {
  expect moved(was.spelled(), now.spelled())
    == if now.thousandths < was.thousandths { ["a: decreased"] } else { [] }
  expect moved(was.spelled(), Amount { ..was, shift: now.shift }.spelled()) == []
}
