# Reviews

## 2027-01-07, at 89161ca

I called the package from a program of its own. I tried editable fields beside each kind of rule, edits,
odd numbers and times, deep and large input, and `apply_to` with variants, Maps, Sets, raw values,
defaults and versioned types. A frozen typed record, with editable fields, a keyed Set and
`omits_defaults`, agreed with an independent check on 133,000 drawn updates. Nothing panicked.

### Bugs, worst first

**1. `apply_to` silently multiplies a price that's sent for a versioned type.** The types are those of
`stet doc HOW.migrate`. `Stock { items: List<Item> }` says `is_saved = true`, and `Item { name, price }`
is at `version = 2`, with an `upgrade` from dollars to cents. The stored Stock has tea at 300.

| Rules | Update | Right answer | What it did |
|-|-|-|-|
| `items` keyed by `name` | `{"items":{"add":[{"name":"jam","price":350}]}}` | Jam costs 350. | Accepted, with jam at **35000**. |
| None | `{"items":[{"name":"tea","price":300}]}` | No change. | Accepted, with tea at **30000**. |
| `:fixed("items")` | The same | Accepted. | `items is fixed` |
| `items` keyed by `name` | `{"items":{"change":[{"name":"tea","stet_version":1}]}}`, or with `null` | Refused, or no change. | Accepted, with tea at **30000**. |
| `:frozen_when("items", equals("items", stock.items))` | `{"items":[]}` | Forbidden. | Accepted. |

A field should take the value that's sent, as it does here when `change` sends the price 350. The rows
after the first also break rules 1, 3 and 6 of NOTES.md. Editable fields are affected too. In a paid and
frozen record with `customer.phone` editable, and a customer whose type has a version,
`{"customer":{"phone":"2"}}` should create the customer. It gives `customer can't change, since the record
is frozen`, and so does removing one that has only a phone.

**2. An update is accepted, but the record has another value than the one sent.** There are no rules
here. `Event` is `opened(Text?) | closed(Text?)`, and `State` is `open | closed(Text?)`.

| Call, and the field's type | Stored | Update | What it returned |
|-|-|-|-|
| `apply_to`, `List<Event>` | `{"events":[{"opened":null},{"closed":null}]}` | `{"events":[{"closed":null}]}` | `{"events":[{"opened":null}]}` |
| `apply_to`, `List<Map<Text, Int?>>` | `{"shifts":[{"ann":null}]}` | `{"shifts":[{"bob":null}]}` | The stored record |
| `apply_to`, `State` | `{"state":"open"}` | `{"state":{"closed":null}}` | The stored record |
| `apply` | `{"ops":[{"set":{"a":1}}]}` | `{"ops":[{"set":{"a":1,"b":null}}]}` | The stored record |

Each should return what was sent, since README.md says that a list without a key is replaced whole. In
the first row, the wrong event was deleted. The third is `json.encode` of the record that's wanted, so it
should close the ticket or be refused. NOTES.md's line on only clearing the fields of something that isn't
an object would excuse that one, and null being unset would excuse the fourth. But both lose what was
sent with no warning.

**3. `apply_to` changes a frozen or fixed value that holds a none.** Each of these should be `Forbidden`,
by rules 1 and 12 of NOTES.md. Each is accepted, and returns a record that isn't `==` to the stored one.
- The record is frozen when paid, and has `approvals: Map<Text, Date?> = Map()`. It's stored as
  `{"status":"paid","approvals":{"ann":null,"bob":null}}`. `{"approvals":null}` empties the Map, so both
  awaited approvals are gone. `:append_only("approvals")` allows that too.
- `m: Map<Int, Event>` is fixed, and is `[[1,{"opened":null}],[2,{"opened":"x"}]]`. The update
  `{"m":[[2,{"opened":"x"}],[1,{"closed":null}]]}` closes entry 1. A fixed `Set<Event>` can be changed in
  the same way.
- `e: Event = :closed(none)` is fixed, and is `{"opened":null}`. `{"e":null}` closes it.

It also refuses too much: `equals("e", Event.closed(none))` freezes a record whose `e` is `opened(none)`.

**4. Nulls for keys that a Map doesn't have can take a minute.** `by_id` is a `Map<Uuid, List<Int>>` with
two entries, of 100,000 numbers and of none. An update of 1.1 MB sends null for 25,000 other UUIDs. That
takes 0.16 s if the large entry is second, and **60 s** if it's first, and it should take the same. A
sender needs nothing stored: that entry and those nulls in one update of 1.7 MB took 59 s on an empty Map.
README.md warns only of a full Map, or a key in two spellings, and this has neither.

### For the owner to decide

These look deliberate, but could hurt a user.
- **A rule inside an editable field still applies,** though the ticket says that such a field can always
  be cleared. With `customer` editable and `customer.id` fixed, `{"customer":null}` gives `customer.id is
  fixed`. This is NOTES.md's open question.
- **Making a field editable can let its item be removed.** With `l[].d` fixed, the item
  `{"k":1,"d":{"memo":1}}` can't be removed. Once `l[].d.memo` is editable, it can. The ticket says that
  removing an item is judged as it was before.
- **A fixed field that's unset can be set in two updates,** by removing its item and adding it again.
- **An editable field can unlock its record.** If the status that freezes a record is editable, one update
  can clear it, and the next can change anything and set it again. README.md doesn't warn of that.
- **A condition's value has to be spelled as the type writes it.** For a Moment,
  `equals("at", "2027-01-01T00:00:00Z")` is false of that very moment, so nothing is frozen. Like a
  misspelled path, it gives no warning.
- **`apply_to` accepts null for a field that the type doesn't have,** so a mistyped name seems to clear
  something. A Map's mistyped UUID is refused for just that reason.
- **Some typed values can't rise or grow.** An increasing `i128` can't go from 1 to 2, and an append-only
  `List<u8>` can't go from `[1]` to `[1, 2]`, since both are written as text.
- **A keyed list with a repeated key can't be cleared,** even if it's editable.
