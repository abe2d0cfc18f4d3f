import random
import ./support/draw_records { draw_object, draw_policy, resent }

test "current values can be sent in any spelling, under any rules, and change nothing" (seed: Int) {
  var rng = random.new(seed)
  for _ in 0..10 {
    stored = draw_object(edit rng)
    rules = draw_policy(edit rng, stored).rules()
    expect rules.apply(stored, resent(edit rng, stored, is_partial: true)) == stored
    expect rules.check(stored, resent(edit rng, stored, is_partial: false)) succeeds
  }
}
