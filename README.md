# permitted

Some records are valid on their own, but may not replace what came before. An invoice's id shouldn't
change, and nor should its lines once it's paid. This Stet package enforces such rules. You mark fields
as fixed, write-once, increasing, append-only or frozen under a condition. Given the stored record and a
partial update, it returns the new record, or fails with every forbidden change.

## Getting started

Add it to your project with `stet add PATH/TO/THIS/FOLDER local/permitted`. Then save either of these
programs as src/main.stet, and run it with `stet run src/main.stet`.

`apply` updates a record that's held as JSON:

```stet
import json
import local/permitted { Forbidden, Rules, equals }

const rules = Rules.new([
  :fixed("id"),
  :increasing("revision"),
  :keyed("lines", "sku"),
  :frozen_when("lines", equals("status", "paid")),
])

fn main() {
  stored = json.parse(`{"id":7,"revision":2,"status":"paid","lines":[{"sku":"a","cents":5}]}`)
  update = json.parse(`{"id":7,"revision":1,"status":"draft","lines":[{"sku":"a","cents":1}]}`)
  record = rules.apply(stored.tree(), update.tree()) catch Forbidden(refusal) {
    for violation in refusal.violations { Console.print("{violation}") }
    return
  }

  Console.print(record.json())
}
```

This prints:

    revision can't decrease
    lines[sku="a"].cents can't change, since lines is frozen

`apply_to` does the same for a record of your own type:

```stet
import json { Json }
import local/permitted { Forbidden, Rules, equals }

data Invoice is Json { id: Int, status: Text, total: Int, note: Text? }

const rules = Rules.new([:fixed("id"), :frozen_when("total", equals("status", "paid"))])

fn main() {
  var invoice = Invoice { id: 7, status: "draft", total: 5, note: "Call first" }
  for update in [`{"status":"paid","total":6,"note":null}`, `{"status":"draft","total":1}`] {
    invoice = rules.apply_to(invoice, json.parse(update).tree()) catch Forbidden(refusal) {
      Console.print("refused: {refusal}")
      continue
    }

    Console.print("accepted: {json.encode(invoice)}")
  }
}
```

This prints:

    accepted: {"id":7,"status":"paid","total":6}
    refused: total is frozen

For a longer example, run `stet run demo/main.stet` in this folder.

The package keeps no state, so read the record, apply the update and save the result in one transaction.
Otherwise two updates could be judged against the same record.

| Call | What it does |
|-|-|
| `Rules.new(rules)` | It fails with `BadRule` if a rule can't be enforced as it's written. In a `const`, that stops the build. |
| `rules.apply(stored, update)` | It applies a partial update to a `json.Tree`, and returns the new one. |
| `rules.apply_to(stored, update)` | It does the same for a record of your own type, which has to be `Json` and have `==`. |
| `rules.check(stored, proposed)` | It checks a whole replacement, in which a missing field has been cleared. |

## Updates

- A field that's left out keeps its value, and one that's sent as `null` is cleared.
- An object is merged field by field. A list without a key is replaced whole.
- A list that a `:keyed` rule gives a key is sent as edits, or with **every item that it should have**, in
  order, so an item that's left out is removed. Each needs only its key and the fields that change.

### Editing a keyed list

Wherever an update can send a keyed list, at any depth, it may send an object of edits instead. Items
that it doesn't name stay as they are. If the stored lines are a, b and c, this leaves d, b and c:

```json
{"lines": {
  "remove": ["a"],
  "change": [{"sku": "b", "cents": 7}],
  "add": [{"sku": "d", "cents": 4}],
  "move": [{"key": "d", "before": "b"}]
}}
```

| List | What it has | It's stale if |
|-|-|-|
| `remove` | The keys of items to take out. | A key isn't stored. |
| `change` | Items, each with its key and the fields that change. Each keeps its place. | A key isn't stored. |
| `add` | New items, which go at the end in the order sent. | A key is stored. |
| `move` | Moves, which are carried out in turn. Without `before`, the item goes to the end. | Either key isn't in the list by then. |

They take effect in that order, however they're written, and any may be left out or null. The rules
then judge the record that results. An unset list stays unset unless something is added, and removing
the last item leaves `[]`.

**Stale edits** fail with `Conflict`, so that you can tell the client to reload. It has each stale key
once, in the order written, with its item's `path` and a `reason` of `not_there` or `already_there`.
Nothing inside such an item is listed. It can be written as JSON, or shown as text:

    lines[sku="a"] isn't there; lines[sku="d"] is already there

**Malformed edits** are `Misshapen`, at the list's path. That's an unknown member, one of the four that
isn't a list, a key that's missing or isn't a string or a number, or a key that's named twice among
`remove`, `change` and `add`. So are edits to a stored list that can't be paired.

## Rules

A path is names with dots between them, such as `owner.email`. `lines[]` is each item of a keyed list,
`lines[].cents` is a field of each, and `""` is the whole record. Put a backslash before any of `.[]*\`
in a name. A field is *unset* if it's missing or null.

| Rule | What it allows |
|-|-|
| `:fixed(path)` | No change, even from unset. Only in a new list item can the field start with any value. |
| `:write_once(path)` | Setting the field while it's unset. |
| `:increasing(path)` | Setting or raising a number, a date (`2027-01-06`) or an RFC 3339 time. |
| `:append_only(path)` | Adding to the end of a list or a string, or adding members to an object. What's there can't be edited. |
| `:frozen_when(path, condition)` | Any change, unless the condition is true of the **stored** record. |
| `:editable(path)` | Any change to this field, even if what it's in is protected (below). |
| `:keyed(path, key)` | Anything. It says that this list's items are paired by the string or number in their `key` field. |

Sending a field's current value is always allowed. Removing a parent counts as clearing everything
in it. So `:fixed("lines[].sku")`, on the key, lets lines be added and edited but never removed.

The conditions are `equals(path, value)`, `differs`, `one_of(path, values)`, `none_of`, `is_set(path)`,
`is_unset`, `all_of(conditions)` and `any_of`. Their paths start at the top of the record too. In
`:frozen_when("lines[].cents", equals("lines[].shipped", true))`, both mean the same line.

### Editable fields

This freezes a paid invoice, and any field that it gains later, apart from three fields:

```stet
const rules = Rules.new([
  :frozen_when("", equals("status", "paid")),
  :editable("note"),
  :editable("customer.phone"),
  :editable("lines[].memo"),
  :keyed("lines", "sku"),
])
```

| Update to a paid invoice | Answer |
|-|-|
| `{"note":"y","customer":{"phone":null}}` | Accepted |
| `{"lines":{"change":[{"sku":"a","memo":"late"}]}}` | Accepted |
| `{"note":"y","total":6}` | total can't change, since the record is frozen |
| `{"lines":{"add":[{"sku":"c","memo":"m"}]}}` | lines[sku="c"] can't change, since the record is frozen |

- An editable field can be set, changed, replaced or cleared, with whatever is inside it. It doesn't
  count for any rule on the record, object or keyed list that it's in. But a rule on something **inside**
  it still applies, so an editable `customer` can't be cleared while it has a fixed `customer.id`.
- A condition still sees an editable field, and the objects that hold it, as they're stored.
- An object on the way to one, such as `customer`, may be created or removed if it holds nothing else,
  and then doesn't use up a write-once rule. With `apply_to`, a default counts as something else.
- Adding, removing or moving a keyed list's item counts as a change to the list, whatever it holds.
- A violation's `before` and `after` are whole, with any editable fields in them.
- It's a `BadRule` if the path doesn't end in a field's name, is the key of a list's items, or is the
  very path that another rule protects.

## Refusals

`apply`, `apply_to` and `check` can fail in these ways:
- `Forbidden { violations }` says that the update breaks the rules. Each violation has its `path`, the
  `protected` field that the rule is on, a `reason`, and the values `before` and `after`. Its message
  leaves out those two values. A control character in a name is written as JSON escapes it, so a message
  is one line.
- `Misshapen` says that the rules can't be applied, as when two items have the same key, or a list's
  edits are malformed. It says whether the fault is in the stored record or the proposed one.
- `Conflict { items }` says that a list's edits are stale. `check` takes no edits, so it never gives this.
- `TooDeep` says that the JSON is nested over 4,096 levels deep.

`Misshapen` is reported before a `Conflict`, and that before any violations.

## Records of your own type

`apply_to` writes your record as JSON, merges the update with it, and reads the result as your type. It
has more ways to refuse, and reports the first of these that it comes to:

1. It's a `LossyRecord` if the stored record doesn't read back the same from its JSON, as when a skipped
   field has a value.
2. It's `Misshapen` or a `Conflict` if a list's edits are malformed or stale.
3. It's a `json.Error` if the result doesn't fit your type, as in `"lines[0].ship.speed" isn't a known
   field`. If all that breaks a rule is what the update removes, that may be `Forbidden` instead.
4. It's `Misshapen` if an item's key is sent in another spelling than the stored one.
5. It's `Misshapen` or `Forbidden` if the rules can't be applied, or are broken.
6. It's a `json.Error` if a Map's entry is cleared under another spelling of its key.
7. It's `Misshapen`, with `record: :proposed` and `problem: :lossy`, if the new record would be lossy.

**Defaults.** The rules see what your type's JSON writes, and the defaults that `omits_defaults` leaves
out. A default is a value like any other, so make a write-once field optional. A field that's cleared is
none if it's optional, and otherwise takes its default.

A new item, object or Map entry takes defaults only for what's left out or sent as null. So adding
`{"id":1,"grants":{"everyone":null}}` gives no grants, whatever their default. An optional object that
would be none stays none, if all that's sent for it is nulls.

**Sets and Maps.** Order is no part of the value of a Set, or of a Map that's written as pairs, for any
rule or condition. Under `:append_only`, either may gain members in any position. One that's sent may
come back in any order.

**Values that hold none.** A Map's entry or a variant's case that holds none, as in `{"ann":null}`, is part
of its parent's value, so a frozen Map can't lose it. The entry itself is unset, and can be filled in under
`:append_only` or `:write_once`. Sending a case that holds none, as in `{"closed":null}`, takes effect
wherever that case with a value would, and is otherwise a `json.Error`. `apply` and `check` have no type to
go by, and take a null member as a missing one.

**Keys.** Send each key as your type writes it, and not in another spelling, such as a UUID in capitals.
In a list that's sent whole, a change to such an item is `Misshapen`. In edits, the key "isn't there", and
adding it is `Misshapen`, or a `json.Error` if your type refuses it first. Setting or clearing a Map's entry
under such a key is a `json.Error`.

**Raw values.** A `RawJson` or a `json.Unknown` that's left out, or sent again unchanged, keeps its text.
One that's changed may be rewritten.

## Limits

### Rules that protect less than they seem to

None of these gives a warning, so test each rule with a change that it should refuse.
- There's no schema, so a misspelled name in a path protects nothing.
- A condition's value has to be spelled as your type writes it. A Moment is written with `.000Z`, so
  `equals("at", "2027-01-01T00:00:00Z")` is false of that very moment. Pass the Moment itself.
- A condition can't see into a list without a key, and takes the field as unset. So
  `equals("payments.status", "paid")` is false of `{"payments":[{"status":"paid"}]}`.
- An editable field can unlock its record. If the status that freezes it is editable, one update can clear
  the status, and the next can change anything and set it again.
- An item whose protected fields are all unset can be removed, and then added again with any values. Fix
  its key to prevent that.

### Updates that are accepted, and may not do what was meant

- In `apply`, edits that are sent to a list without a key replace it. So `{"tags":{"add":["c"]}}` turns a
  list of tags into that object.
- `apply_to` ignores null for a field that your type doesn't have, as in `{"nmae":null}`, and null for a
  Set's member, as in `{"roles":{"admin":null}}`. It also ignores a value for a field that your type lists
  as `removed`.

### Updates that `apply_to` refuses, though they seem fair

- In an append-only Map that's written as pairs, an entry that holds none can't be filled in. So
  `[[1,null]]` can gain another entry, but can't become `[[1,"yes"]]`.
- An increasing `i128` can't rise, and an append-only `List<u8>` can't grow from `[1]` to `[1, 2]`, since
  both are written as text. They're refused as `not_comparable` and `not_appended`.
- A variant is merged as the object that it's written as, so an update that changes its case has to clear
  the old case's members. With a tag, that includes the defaults that `omits_defaults` leaves out. So
  changing a card with a hidden `is_debit` to a bank is a `json.Error`, until `"is_debit":null` is sent too.
- A type that contains itself is limited to the depth that Stet's JSON writer allows.

### Records that JSON doesn't keep

A stored record is a `LossyRecord` unless `json.encode` and then `json.decode` give an equal one.
`json.encode` drops the spaces between a `RawJson`'s tokens, so a record with such spaces is lossy. To
avoid that, store `json.encode_raw(raw)`, which has none, or keep the JSON in a `Text` if its exact bytes
matter.

A NaN isn't equal to itself, so there the type decides:
- **A plain type** takes NaN like any other value. That's numbers, text, Bools, times and dates, UUIDs,
  addresses, `json.Tree`, and records, variants, optionals and collections of those. A stand-in counts
  if it says `is_lossless = true`.
- **A type that could lose something** is a `LossyRecord` whenever it holds a NaN. That's one that has,
  at any depth, a skipped field, a flattened Map, a `RawJson`, an `Unknown`, an optional that reads a
  null inside it as none, or any other stand-in, `FromText` type or hand-written JSON.

### What a refusal shows

- A refusal's JSON shows stored values that the sender didn't name. If a fixed record is sent
  `{"login":null}`, the violation's `before` has the whole login. So give a client only the message, unless
  it may read the whole record.
- A `json.Error` quotes its message again. A line break in a name is `\n` in its `path`, but the message is
  `"a\x5cnb" isn't a known field`. It's still one line.

### Speed

The time grows in line with the sizes of the record and the update. A limit only remains for nulls for
keys that a Map doesn't have, and only if its keys aren't `Text`, UUIDs, dates or `i128`s. Your type's
reader is then asked about each, with a small value that's cut from one of the Map's. That's as quick,
except in three cases, so limit the size of updates from outside if one can arise:
- No small value can be cut, as with a long array, a `where` that needs a long list, or variants that
  are nested in each other. Each null then costs a read of the Map's smallest entry.
- An update sends null for one absent key in two spellings. Each such pair can cost a few reads of the
  Map's keys.
- The Map is under a very long key of another. Each such Map that's sent a null costs a read of that key.

## What's proved

A proof covers every input, and `stet prove` checks them all. proved.stet has the laws, and the other claims
are at the top of their functions. They're about calls that return or fail, and none rules out a panic or
a needless `TooDeep`.

Those on `apply` and `check` take **a null member to be the same as a missing one**, at any depth, as
those calls do. So `[{"a":null}]` has the same value as `[{"b":null}]`, and sending one in place of the
other changes nothing. `apply_to` tells them apart where your type does, and which nulls those are is
only tested.

**Updates, in `apply`.** At any depth, unless a keyed list on the way is misshapen:
- A field that's left out of an object stays exactly as it is. A field that's sent is cleared only if
  it's sent as null, and one that isn't an object or a keyed list takes the value that's sent.
- A keyed list that's sent whole gets those items, in order. Each is merged with the stored item that
  has its key, and is judged against that item.
- No violation is of a rule on a field that's left out of its object, or whose current value is sent
  in any spelling, whatever else the update does.
- `apply` accepts an update exactly when `check` accepts the record that it asks for, and a
  `Forbidden` from it is the one that `check` gives. It does so by calling `check` every time. Edits
  are first rewritten as whole lists, or refused, and that leaves the rest of the update as it is.
- A stale edit is never accepted.

If an update has edits, the first three cover everything but the lists that are edited.

**Rules.**
- `check` accepts a change only if every rule allows it, for every item in either record. It accepts
  every allowed change between records that aren't misshapen. A rule with nothing editable in its field
  sees a change exactly when the JSON there has another value, unless a keyed list on the way is misshapen.
- A refusal is never empty. It has the path and the reason of each forbidden change, and no others.
- A fixed or write-once value that's set stays the same, and so does a field whose condition is true
  of the stored record, whatever else the update does. If it has editable fields, nothing in it changes
  but those and the objects that hold only those, and its keyed lists keep their items and their order.
- A parent object or list item can't be removed while a rule protects a value in it. An empty
  append-only field doesn't count, and nor does an object that holds only editable fields.
- What an append-only field already holds is never lost, moved or edited, apart from editable fields
  and the objects that hold only those. Adding to it is allowed, and so is filling in an entry that
  holds none.
- An increasing date or time can rise, and never goes back, however many updates there are. Times
  are told apart to the nanosecond, and a leap second counts as the next second. The same is proved
  of a number for one update, taking std's comparison of two numbers as right.
- `Rules.new` keeps each rule that protects a field, with its kind and its parsed path. Each leaves out
  the fields that were made editable inside its own, and no others.

**`apply_to`.** These are proved for a few sample types, and not for every type:
- It only returns a record whose JSON the rules allow in place of the stored record's. It never updates
  a lossy record, or returns one. Those are checked on every call.
- A stale edit is never accepted.
- If the merged JSON reads as a record that the rules allow, it returns that record. It may still refuse
  if either record is lossy or misshapen, if reading changed an item's key or dropped an added item, or if
  the update clears a key that a Map doesn't have.

It isn't proved that the record which is read has the values that were sent.

If your type has a Set, a Map written as pairs, `omits_defaults`, a `version` or a place where null isn't
the same as missing, the JSON and the conditions are adapted to it before the rules see them. These are
proved of that step, whatever the type:
- Every rule holds of the adapted JSON, including each freeze, and no change that they all allow is
  `Forbidden`. The exception is a freeze that depends on comparing a field with a list or an object.
- Unless the type has a Set or a Map written as pairs, nothing in its JSON is hidden from the rules but null
  members and `stet_version`. Filling in omitted defaults is only tested.

## What's only tested

These are covered by tests, and not by proofs:
- Parsing a path and turning it into steps, which rules are a `BadRule`, working out where lists and
  objects are expected, and building a condition from its paths and values.
- That two numbers or two keys are taken as the same only if they are, and the order of numbers.
- That different places have different paths, which "each forbidden change" relies on, and that
  their size is limited. For a key or a name of over 200 bytes, or a path of over 1,000, it rests on
  SHA-256.
- A violation's `before` and `after`, the messages and their escapes, and that violations come in order,
  once each.
- What happens when a record is misshapen.
- What a list's edits do to it and its items, including that the items they don't name stay as they are.
- Which edits are malformed or respell a key, that only stale ones are a `Conflict`, and what it lists.
- Converting your own type to and from JSON, with its defaults. So in `apply_to`, it's only tested
  that a sent value is taken, that an omitted field is kept, that null clears one, that a current value
  is no violation, that an ordinary record isn't called lossy, and which types could lose something.
- That versions make no difference. A saved type is compared with a twin that has none.
- That the rules and conditions agree with `==` on values that hold none, and that a list, a case or a
  new item takes the nulls that are sent. Those values are drawn.
- Adapting a list or an object in a condition to your type, and so whether a freeze that depends on one holds.
- Which refusal comes first.
- Putting Sets in order, keeping raw text, finding and refusing a null that misses a Map's entry, and
  what's listed when an update doesn't fit the type.

Two models that share no code with the package are compared with it, under generated rules and updates.
One has records of any shape, with strings, dates, times, misshapen lists, edits, editable fields and
every kind of condition, and gives the exact list of violations or stale keys. The other has a typed
record with nothing editable, and covers `apply_to` too. Drawn edits to a typed List and Set are also
compared with the same change sent as a whole list. A script runs lists and objects of 100,000 items,
and 100,000 edits of each kind, which each take a few seconds at most.
Another times 25,000 nulls for keys that a Map doesn't have, beside large entries of several kinds.

## Working on the package

`stet test --scripts` runs the tests, and `stet prove` runs the proofs. NOTES.md has the rules that must
always hold, and the finer points that aren't given here.

| Where | What's there |
|-|-|
| permitted.stet, declaring.stet, conditions.stet | These have what callers use, with `apply` and `check`. |
| typed.stet | This has `apply_to`, stage by stage. |
| src/core/ | Every call uses these, to merge an update, compare two records and judge the change. |
| src/typed/ | Only `apply_to` uses these, to go between a caller's type and the JSON that the rules see. |
| src/typed/respelled/ | These are its guards against a key that's sent in another spelling. |
| proved.stet, src/lemmas/ | Only proofs use these. |
| tests/ | These are the tests. The files in support/ only have their helpers. |
| test/ | These scripts run very large records through the built package. |
