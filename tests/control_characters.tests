// A name from outside can't put a line break, or any other control character, in a log.
import ./helpers { applied }

test "a line break in a name is written as JSON escapes it" {
  expect applied([:fixed("")], `{}`, `{"a\nb":1}`) == `a\nb can't change, since the record is fixed`
  expect applied([:fixed("")], `{}`, `{"a\\nb":1}`)
    == `a\\nb can't change, since the record is fixed`
}
