# Notes

## Open questions about the spec
- **Does a keyed list in an update name every item, or only those that change?** Here it names every
  item, in the new order, so one that's left out is removed. Each item may still be partial. The
  other reading needs a marker for removal, and would ignore a client that sends a shorter list.
- **Is the order of a keyed list part of its value?** Here it is, so a fixed, frozen or append-only
  list can't be reordered. Rules on the items' own fields don't care about the order.
- **May an item be removed while its protected fields are all unset?** Here it may, since no value is
  lost. A later update can then add a new item with the same key, and other values. To rule that
  out, make the key fixed.

## Rules that must always hold
1. A change that a rule forbids is never accepted, and a change that no rule forbids is never refused.
2. A refusal lists every forbidden change, and not just the first.
3. Sending a field's current value is never a violation.
4. One update can't unlock a field and edit it: a freeze is judged on the stored record.
5. Removing or replacing a parent can't get around the rules on its children.
6. A field that I leave out keeps its value, and only null clears it.
7. A list item is compared with the stored item that has its key, wherever it is in the list.
