# Reviews

Of the numbered bugs below, only 6 is open, and its error now names the hidden field. The last row of bug
2 is how `apply` is meant to work. The owner has kept each point that was left for them to decide.

## 2027-01-07, at 89161ca

I called the package from a program of its own. I tried editable fields beside each kind of rule, edits,
odd numbers and times, deep and large input, and `apply_to` with variants, Maps, Sets, raw values,
defaults and versioned types. A frozen typed record, with editable fields, a keyed Set and
`omits_defaults`, agreed with an independent check on 133,000 drawn updates. Nothing panicked.

### Bugs, worst first

**1. `apply_to` silently multiplies a price that's sent for a versioned type.** The types are those of
`stet doc HOW.migrate`. `Stock { items: List<Item> }` says `is_saved = true`, and `Item { name, price }`
is at `version = 2`, with an `upgrade` from dollars to cents. The stored Stock has tea at 300.

| Rules | Update | Right answer | What it did |
|-|-|-|-|
| `items` keyed by `name` | `{"items":{"add":[{"name":"jam","price":350}]}}` | Jam costs 350. | Accepted, with jam at **35000**. |
| None | `{"items":[{"name":"tea","price":300}]}` | No change. | Accepted, with tea at **30000**. |
| `:fixed("items")` | The same | Accepted. | `items is fixed` |
| `items` keyed by `name` | `{"items":{"change":[{"name":"tea","stet_version":1}]}}`, or with `null` | Refused, or no change. | Accepted, with tea at **30000**. |
| `:frozen_when("items", equals("items", stock.items))` | `{"items":[]}` | Forbidden. | Accepted. |

A field should take the value that's sent, as it does here when `change` sends the price 350. The rows
after the first also break rules 1, 3 and 6 of NOTES.md. Editable fields are affected too. In a paid and
frozen record with `customer.phone` editable, and a customer whose type has a version,
`{"customer":{"phone":"2"}}` should create the customer. It gives `customer can't change, since the record
is frozen`, and so does removing one that has only a phone.

**2. An update is accepted, but the record has another value than the one sent.** There are no rules
here. `Event` is `opened(Text?) | closed(Text?)`, and `State` is `open | closed(Text?)`.

| Call, and the field's type | Stored | Update | What it returned |
|-|-|-|-|
| `apply_to`, `List<Event>` | `{"events":[{"opened":null},{"closed":null}]}` | `{"events":[{"closed":null}]}` | `{"events":[{"opened":null}]}` |
| `apply_to`, `List<Map<Text, Int?>>` | `{"shifts":[{"ann":null}]}` | `{"shifts":[{"bob":null}]}` | The stored record |
| `apply_to`, `State` | `{"state":"open"}` | `{"state":{"closed":null}}` | The stored record |
| `apply` | `{"ops":[{"set":{"a":1}}]}` | `{"ops":[{"set":{"a":1,"b":null}}]}` | The stored record |

Each should return what was sent, since README.md says that a list without a key is replaced whole. In
the first row, the wrong event was deleted. The third is `json.encode` of the record that's wanted, so it
should close the ticket or be refused. NOTES.md's line on only clearing the fields of something that isn't
an object would excuse that one, and null being unset would excuse the fourth. But both lose what was
sent with no warning.

**3. `apply_to` changes a frozen or fixed value that holds a none.** Each of these should be `Forbidden`,
by rules 1 and 12 of NOTES.md. Each is accepted, and returns a record that isn't `==` to the stored one.
- The record is frozen when paid, and has `approvals: Map<Text, Date?> = Map()`. It's stored as
  `{"status":"paid","approvals":{"ann":null,"bob":null}}`. `{"approvals":null}` empties the Map, so both
  awaited approvals are gone. `:append_only("approvals")` allows that too.
- `m: Map<Int, Event>` is fixed, and is `[[1,{"opened":null}],[2,{"opened":"x"}]]`. The update
  `{"m":[[2,{"opened":"x"}],[1,{"closed":null}]]}` closes entry 1. A fixed `Set<Event>` can be changed in
  the same way.
- `e: Event = :closed(none)` is fixed, and is `{"opened":null}`. `{"e":null}` closes it.

It also refuses too much: `equals("e", Event.closed(none))` freezes a record whose `e` is `opened(none)`.

**4. Nulls for keys that a Map doesn't have can take a minute.** `by_id` is a `Map<Uuid, List<Int>>` with
two entries, of 100,000 numbers and of none. An update of 1.1 MB sends null for 25,000 other UUIDs. That
takes 0.16 s if the large entry is second, and **60 s** if it's first, and it should take the same. A
sender needs nothing stored: that entry and those nulls in one update of 1.7 MB took 59 s on an empty Map.
README.md warns only of a full Map, or a key in two spellings, and this has neither.

### For the owner to decide

These look deliberate, but could hurt a user.
- **A rule inside an editable field still applies,** though the ticket says that such a field can always
  be cleared. With `customer` editable and `customer.id` fixed, `{"customer":null}` gives `customer.id is
  fixed`. This is NOTES.md's open question.
- **Making a field editable can let its item be removed.** With `l[].d` fixed, the item
  `{"k":1,"d":{"memo":1}}` can't be removed. Once `l[].d.memo` is editable, it can. The ticket says that
  removing an item is judged as it was before.
- **A fixed field that's unset can be set in two updates,** by removing its item and adding it again.
- **An editable field can unlock its record.** If the status that freezes a record is editable, one update
  can clear it, and the next can change anything and set it again. README.md doesn't warn of that.
- **A condition's value has to be spelled as the type writes it.** For a Moment,
  `equals("at", "2027-01-01T00:00:00Z")` is false of that very moment, so nothing is frozen. Like a
  misspelled path, it gives no warning.
- **`apply_to` accepts null for a field that the type doesn't have,** so a mistyped name seems to clear
  something. A Map's mistyped UUID is refused for just that reason.
- **Some typed values can't rise or grow.** An increasing `i128` can't go from 1 to 2, and an append-only
  `List<u8>` can't go from `[1]` to `[1, 2]`, since both are written as text.
- **A keyed list with a repeated key can't be cleared,** even if it's editable.

## 2027-01-07, at 855e0ee

The code is as it was in the review above, so its four bugs are still open. I called the package from a
program of its own, and tried defaults inside new items, changes of a variant's case, renamed and retired
fields, `written_as`, sorted collections, Maps with a `where`, conditions in a `const`, 4,090 levels inside
a task, and 100,000 members in an `Unknown`, a flattened Map or an update that doesn't fit.

I also drew pairs of values of 13 types, which mix variants, Sets, pairs and `omits_defaults`, and sent the
difference between their JSON. That should give the second value, and a fixed rule and a condition should
agree with `==`. Eleven types passed, and the other two found bug 6. Nothing panicked.

### Bugs, worst first

These are all in `apply_to`, and their numbers follow on from those above.

**5. In a new item or object, a nested null is ignored, and the field takes its default.** `docs` is keyed
by `id`, and `lines` by `sku`. Both are stored empty.

    data Doc { id: Int, grants: Map<Text, Text> = Map.of_pairs<Text, Text>([("everyone", "read")]) }
    data Line { sku: Text, ship: Ship = Ship {} }
    data Ship { carrier: Text? = "post", days: Int = 3 }

| Update | Right answer | What it did |
|-|-|-|
| `{"docs":{"add":[{"id":1,"grants":{"everyone":null}}]}}` | No grants | Accepted, and **everyone can read it**. |
| `{"lines":{"add":[{"sku":"c","ship":{"carrier":null}}]}}` | No carrier | Accepted, with the carrier **"post"**. |
| `{"lines":[{"sku":"c","ship":{"carrier":null}}]}` | No carrier | The same |
| The last, if `ship` has no default | No carrier | `"lines[0].ship": is needed` |

Rule 6 of NOTES.md says that an accepted update clears what I cleared. The same null does clear if the item
is already stored, or if anything is set beside it, as in `{"carrier":null,"days":3}`. NOTES.md's line on
not creating an empty object doesn't excuse the first three rows, since the object is there in the result,
with the value that was cleared. It also happens inside a new optional record, and a Map's new entry. If
the carrier is write-once, the unwanted "post" can never be changed.

**6. A variant's case can't be changed by clearing what it's written with, if it omits a default.** `pay`
is `card(Card) | bank(Bank) | cash`, with `tag = :member("type")`. `Card { last4: Text, is_debit: Bool =
false }` says `omits_defaults`, and `Bank` has an `iban`. There are no rules.
- The record is written as `{"pay":{"type":"card","last4":"1234"}}`.
- The update `{"pay":{"type":"bank","iban":"X","last4":null}}` should give the bank, since NOTES.md says
  that a variant is merged as the object that it's written as, and this clears all of the old case's.
- It fails with `"pay": line 1: the name at column 23 isn't allowed here`. It's only accepted with
  `"is_debit":null` too, though that name isn't in the record's JSON, the update or the message.

**7. Nulls for keys that a Map doesn't have take a minute if the Map has a `where`.** `rows` is keyed by
`id`, and each has `shares: Shares`, which is `Map<Uuid, Int> where it.values().sum() == 100`. Each row has
one share, of 100. The update takes away another UUID's share in every row, though none has one, with
`{"id":0,"shares":{"aaaaaaaa-aaaa-4aaa-8aaa-000000000002":null}}` and so on.

That takes 3 s for 2,500 rows, 13 s for 5,000 and **62 s** for 10,000, which is an update of 670 KB. It
should take about as long as it does without the `where`, which is 0.13 s. It resembles bug 4, but it has
none of the three things that README.md warns of: a size limit, a large first entry or two spellings.

**8. Null for a name in a Map of pairs is accepted, if the Map is in an untagged variant.** `limits` is
`by_tier(Map<Int, Int>) | flat(Int)`, with `tag = :untagged`, and is stored as `[[1,5]]`. By NOTES.md,
`{"limits":{"1":null}}` should be refused, as it is for the Map alone. It's accepted, and the entry stays.

**Bug 2 also reaches plain records.** `seats` is a list of `Seat { n: Int, owner: Text? = "desk" }` with no
key, and is stored as `[{"n":1,"owner":null}]`. Sending `[{"n":1}]` should replace it whole and give the
owner "desk", as `[{"n":2}]` does. It's accepted, and the owner is still none.

### For the owner to decide

These look deliberate, but could hurt a user.
- **Edits to a list without a key replace it.** In `apply`, `{"tags":{"add":["c"]}}` turns the stored
  `["a","b"]` into the object `{"add":["c"]}`, so both tags are lost. `apply_to` refuses it for a List.
- **Null for a Set's member seems to remove it.** `{"roles":{"admin":null}}` is accepted for the Set
  `["admin"]`, and the role stays. The same update to a Map of pairs is refused for just that reason.
- **A condition that leaves out `[]` can fail to freeze, with no warning.** With no key for `payments`,
  `equals("payments.status", "paid")` is false of `[{"status":"paid"}]`, so a frozen total can change.
- **A refusal's JSON shows stored values that the sender didn't name.** For a fixed record,
  `{"login":null}` gets back `"before":{"hash":"s3cret"}`. That matters if violations go to a client.
- **`apply_to` accepts a value for a retired field, and drops it.** With `removed = ["tel"]`, an old
  client's `{"tel":"1"}` succeeds and changes nothing, where a name that was never there is refused.
- **A record with a `RawJson` that was read from spaced JSON can't be updated.** After
  `json.decode` of `{"r": {"a": 1}}`, an update to another field is a `LossyRecord`. README.md says so, but
  indented files and Postgres's jsonb both write such spaces.
