# permitted

A Stet package for records that are valid on their own, but may not replace what came before. You
mark fields as fixed, write-once, increasing, append-only or frozen under a condition. Given the
stored record and a partial update, it returns the new record, or fails with every forbidden change.

Add it to your project with `stet add PATH/TO/THIS/FOLDER local/permitted`.

```stet
import json
import local/permitted { Forbidden, Rules, equals }

const rules = Rules.new([
  :fixed("id"),
  :increasing("revision"),
  :keyed("lines", "sku"),
  :frozen_when("lines", equals("status", "paid")),
])

fn main() {
  stored = json.parse(`{"id":7,"revision":2,"status":"paid","lines":[{"sku":"a","cents":5}]}`)
  update = json.parse(`{"id":7,"revision":1,"status":"draft","lines":[{"sku":"a","cents":1}]}`)
  record = rules.apply(stored.tree(), update.tree()) catch Forbidden(refusal) {
    for violation in refusal.violations { Console.print("{violation}") }
    return
  }

  Console.print(record.json())
}
```

This prints:

    revision can't decrease
    lines[sku="a"].cents can't change, since lines is frozen

demo/main.stet has a longer example. The package keeps no state, so read the record, apply the update
and save the result in one transaction, or two updates could be judged against the same record.

## Calls

| Call | What it does |
|-|-|
| `Rules.new(rules)` | Fails with `BadRule` if a rule can't be enforced as it's written. In a `const`, that stops the build. |
| `rules.apply(stored, update)` | Applies a partial update to a `json.Tree`, and returns the new one. |
| `rules.apply_to(stored, update)` | The same, for a record of your own type that `is Json` and has `==`. It fails with a `json.Error` if the result doesn't fit the type, and with `SkippedField` if a field that the JSON skips has a value that would be lost. |
| `rules.check(stored, proposed)` | Checks a whole replacement, in which a missing field has been cleared. |

The last three fail with:
- `Forbidden { violations }`. Each violation has its `path`, the `protected` field that the rule is
  on, a `reason`, and the values `before` and `after`. Its message leaves out those two values, but its
  JSON has them.
- `Misshapen`, if the rules can't see inside a record, as when two items have the same key. It says
  whether that's the stored record or the proposed one.
- `TooDeep`, for JSON that's nested over 4,096 levels deep.

## Updates

- A field that's left out keeps its value, and one that's sent as `null` is cleared.
- An object is merged field by field. A list without a key is replaced whole.
- A keyed list is sent with **every item that it should have**, in order, so an item that's left out
  is removed. Each needs only its key and the fields that change.

## Rules

A path is names with dots between them, such as `owner.email`. `lines[]` is each item of a keyed list,
`lines[].cents` is a field of each, and `""` is the whole record. Put a backslash before any of `.[]*\`
in a name. There's no schema, so a misspelled name protects nothing: test each rule with a change that
it should refuse. A field is *unset* if it's missing or null.

| Rule | What it allows |
|-|-|
| `:fixed(path)` | No change, even from unset. In a new list item, the field can start with any value. |
| `:write_once(path)` | Setting the field while it's unset. |
| `:increasing(path)` | Setting or raising a number, a date (`2027-01-06`) or an RFC 3339 time. |
| `:append_only(path)` | Adding to the end of a list or a string, or adding members to an object. What's there can't be edited. |
| `:frozen_when(path, condition)` | Any change, unless the condition is true of the **stored** record. |
| `:keyed(path, key)` | Anything. It says that this list's items are paired by the string or number in their `key` field. |

Sending a field's current value is always allowed. Removing a parent counts as clearing everything in
it. So `:fixed("lines[].sku")`, on the key, lets lines be added and edited but never removed.

The conditions are `equals(path, value)`, `differs`, `one_of(path, values)`, `none_of`, `is_set(path)`,
`is_unset`, `all_of(conditions)` and `any_of`. Their paths start at the top of the record too. In
`:frozen_when("lines[].cents", equals("lines[].shipped", true))`, both mean the same line.

## What's proved

These hold for any rules and records, once they've been read into the package's own form:
- `check` accepts a change only if every rule allows it, for every item in either record, paired by
  key. Otherwise it finds each field where a rule is broken, and no others. It never refuses an allowed
  change to records that aren't misshapen.
- `apply` only returns a record that `check` accepts. That's checked on every call.
- No rule is broken by a field that has the same value as before.
- A fixed or write-once value that's set stays equal, and so does a field whose condition is true of
  the stored record, whatever else the update does.
- A parent object or list item can't be removed while a rule protects a value in it. An empty
  append-only field doesn't count.
- What an append-only field already holds is never lost, moved or edited.

The rest is only tested: reading rules, paths and JSON, telling that two values are the same, the
order of numbers, dates and times, that appending is allowed, merging an update, `apply_to`, and
turning the broken rules into violations. Most of it is compared with an independent model under
generated rules and updates. A script runs lists and objects of 100,000 items, which each take under a
second.
