// The order that an increasing field follows.
import time { Date, Timestamp }
import ./value { Value }

// Returns whether `a` is at most `b`, or none unless they're two numbers, two dates or two times.
// Other text has no order here, since comparing its bytes would put "10" before "9".
pub fn is_at_most(a: Value, b: Value) -> Bool? {
  if a is :number(low) and b is :number(high) { return (try low.compare(high)) <= 0 }
  :text(early) = a else return none
  :text(late) = b else return none
  if Date.parse(early) is some(date) { return date <= try Date.parse(late) }
  (Timestamp.parse(early) <= Timestamp.parse(late)) catch _ { none }
}

pub fn has_order(value: Value) -> Bool { is_at_most(value, value) is not none }
