// The order that an increasing field follows.
import time { Date, Timestamp, is_valid_timestamp, parsed_date, parsed_timestamp }
import ./value { Value }

// Returns whether `a` is at most `b`, or none unless they're two numbers, two dates or two times.
// Other text has no order here, since comparing its bytes would put "10" before "9".
pub fn is_at_most(a: Value, b: Value) -> Bool? {
  claim (result is not none) == are_comparable(a, b)
  claim (result == false) == has_fallen(a, b)

  if a is :number(low) and b is :number(high) { return (try low.compare(high)) <= 0 }
  :text(early) = a else return none
  :text(late) = b else return none
  if Date.parse(early) is some(date) { return date <= try Date.parse(late) }
  (Timestamp.parse(early) <= Timestamp.parse(late)) catch _ { none }
}

pub fn has_order(value: Value) -> Bool { is_at_most(value, value) is not none }

// What the order is. Dates and times go by what std says that their text means, and not by its
// parsers or its comparisons.

pub spec fn are_comparable(a: Value, b: Value) -> Bool {
  match (a, b) {
    (:number(was), :number(now)) => was.compare(now) is not none
    (:text(was), :text(now)) => (parsed_date(was) is not none and parsed_date(now) is not none)
      or (is_valid_timestamp(was) and is_valid_timestamp(now))
    else => false
  }
}

pub spec fn has_fallen(before: Value, after: Value) -> Bool {
  match (before, after) {
    (:number(was), :number(now)) => was.compare(now) is some(sign) and sign > 0
    (:text(was), :text(now)) => is_earlier_date(now, was) or is_earlier_time(now, was)
    else => false
  }
}

pub spec fn is_earlier_date(a: Str, b: Str) -> Bool {
  parsed_date(a) is some(first)
    and parsed_date(b) is some(second)
    and (first.year, first.month, first.day) < (second.year, second.month, second.day)
}

pub spec fn is_earlier_time(a: Str, b: Str) -> Bool {
  is_valid_timestamp(a)
    and is_valid_timestamp(b)
    and parsed_timestamp(a) is some((seconds_a, nanos_a, _))
    and parsed_timestamp(b) is some((seconds_b, nanos_b, _))
    and (seconds_a, nanos_a) < (seconds_b, nanos_b)
}
