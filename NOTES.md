# Notes

## Rules that must always hold
1. A change that a rule forbids is never accepted, and a change that no rule forbids is never refused.
   So a fixed or frozen value never changes, even if it's the whole record, or all that it holds is none.
   The only exceptions are its editable fields, and the objects that hold only those.
2. A refusal lists every forbidden change, and not just the first.
3. Sending a field's current value is never a violation, and equal values meet the same conditions.
4. One update can't unlock a field and edit it: a freeze is judged on the stored record.
5. Removing or replacing a parent can't get around the rules on its children.
6. An accepted update gives each field the value that I sent, clears what I cleared, and alters nothing
   that I left out. So the items that a list's edits don't name stay exactly as they're stored, and in the
   same order. Only null clears.
7. A list item is compared with the stored item that has its key, wherever it is in the list.
8. A record that `apply_to` returns is never refused as lossy by the next update.
9. A stale edit is never accepted. Edits that are neither stale nor malformed get the same record, or the
   same violations, as that change sent as a whole list.

## Other rules that a user would notice

### Values
- Numbers are the same if their exact values are, so 1 is 1.0, and an object's order doesn't matter.
  The key 1 isn't the key "1".
- 0, false, "", [] and {} all count as set.
- A keyed list's order is part of its value. So a fixed, frozen or append-only one can't be reordered.
  Rules on the items' own fields ignore the order.

### Updates
- `apply` keeps the stored spelling of a value that's sent again, including a stored null. In a list without
  a key, that goes for an item which differs from the stored one only in its null members. A field that's
  cleared is removed from its object.
- An update that only clears fields of something that isn't an object leaves it as it is, and doesn't
  create an empty object. Sending `{}` does create one, except for a keyed list. In `apply_to`, such an
  object is taken as sent if it's a variant's new case, or a field of something new that wouldn't be
  none. It never creates a Map's entry.

### Rules and conditions
- An increasing field can't be cleared, or move between numbers, dates and times. Times are compared as
  moments. A number whose exponent has over 15 digits has no order.
- An append-only field that's empty can be cleared. Its first value has to be a list, a string or an
  object.
- An object on the way to an editable field that holds nothing else, even `{}`, counts as unset for each
  rule on it or above it. So it can be filled in later in an append-only object, and it doesn't keep its
  item from being added or removed. The record itself always counts as set, and so does an empty list.
- `differs` and `none_of` are true of an unset field. But no test is true of a list item that isn't
  stored yet, so only a condition on something above a new item can freeze its fields.
- A condition can only go into the lists that its frozen field is in.

### Misshapen records
- A keyed list that can't be paired, or a non-empty list where a path expects an object, is `Misshapen`.
  If the stored record has one, other fields can still be updated, but it has to be repaired without this
  package.
- Part of a misshapen value may be sent back. If an object is stored where a keyed list belongs, sending
  some of its members unchanged is accepted. Sending none, as in `{}`, counts as edits, and is `Misshapen`.
- Even a `Misshapen` inside a stale item is reported in place of the `Conflict`. Edits that are malformed,
  for a stored list that can't be paired, blame the proposed record.

### What a refusal lists
- A change inside a protected object or keyed list is listed at its own path. A new order, or a change
  to a list without a key, is listed at the list's. A path is listed once for each reason.
- Violations come in the order of the rules, and then of the stored record, with what's new last.
- In a violation's path, a key or a name from the record that's over 200 bytes is shortened to its
  start and a hash, with a * after a name's. An empty name is written as `[""]`. Below a
  protected field, a parent's path that's over 1,000 bytes is replaced by a * and its hash.
- Every path and message escapes the control characters in a key, as it does in a name. It escapes U+2028
  and U+2029 too, since they can end a line. A rule's path has the character itself, and not its escape.
- A refusal shows a Set, or a Map that's written as pairs, sorted by its members' JSON or keys, with the
  new ones last. That goes for `before` and `after`, the order of violations, and an item's position.
  A type that's written as a List, as a `SortedSet` is, counts as one.
- A `json.Error`'s path is in the record that the update asks for, so an item that's edited is counted in
  the whole list.
- If the result of `apply_to` doesn't fit the type, the `json.Error` is reported in place of any
  violations, unless all of those are fields that were cleared or removed. There, a cleared field is
  judged by the default that it would take. It's the `json.Error` if a violation depends on what can't
  be told: a default that isn't a single value, a stand-in's conversion, a case that isn't named, or a
  new key that may be a removed one in another spelling.

### Nulls in `apply_to`
- Null for a case that can hold none means that case with none, unless the update sends another case to
  take its place. So `{"opened":null,"closed":null}` closes an opened event, and opens a closed one.
- Null doesn't remove a Map's entry whose value is itself none, since that's also how its current value
  is sent. Nor does it add one, unless the Map is in a list without a key. Such a list takes exactly the
  nulls that are sent, inside a raw value too.
- Null for a name that isn't a valid key of its Map is refused, so that a mistyped UUID doesn't seem to
  revoke a grant. So is null for any name in a Map that's written as pairs, and so is clearing something
  inside an entry under another spelling of its key. Each is accepted if the update leaves that Map empty.
- A null in a `T??` field or inside a raw value is part of its parent's value, as an entry that holds none
  is. So a condition on a raw `{"a":1}` isn't true of `{"a":1,"b":null}`. If such a null comes or goes, its
  violation has null as both `before` and `after`.

### The rest of `apply_to`
- A key that isn't stored may be added in any spelling that the type reads, in edits as in a whole list.
  1.0 isn't a respelling of the key 1.
- Edits to a list in a new item or object start from an empty list, and not from its default. If they add
  nothing, it's as if the list were cleared.
- An update is always in the current version, and nothing in it is upgraded. It may repeat a record's
  current `stet_version`, which is 1 if none is declared. Any other value there, even null, is a
  `json.Error`. Rules and conditions ignore it.
- A raw value is sent again unchanged if it has the same value, in any spelling. In a list without a key,
  its item has to be unchanged too, or stay in its place. If it repeats a name, the rules see the last.
