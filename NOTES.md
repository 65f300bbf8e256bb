# Notes

## Open questions about the spec
- **Which side of an adjustment is its own date on?** We take the date as the first one in the new terms. So an item or a target with that date already reflects the adjustment.
- **Do moves with one date happen together?** We take them one after another, as they're listed. So swapping two keys takes a spare key, and a wrong order gives a wrong answer: renaming 1 to 2 and then 2 to 3 carries 1's items to 3, and the only sign is that 2's are stranded. We could instead take one date's moves together, or refuse a date whose order matters.
- **Can a merge be reversed?** We say never, even for the key that survives it, since nothing says how much of a later item belongs to each of the merged keys.
- **What does a rename onto a key that's in use mean?** It could be a merge or a reuse of the key, so we only carry the items for which that makes no difference. The renamed key's older items go forward, the old holder's are stranded, and none goes backward. Taking it as a merge would strand fewer, but could give one product another's changes with no warning.
- **How do we know that a key is in use?** Only from earlier adjustments, so that no item's result depends on the others. If A is renamed to B and only items show that B was in use, a newer B is carried back to A.
- **Should one bad value or change end the whole call?** It does now. If `compose` or `apply` fails for one item, the call fails, and doesn't say which item that was. If `reverse` panics, so does the call, even for a change that no item needs. We could instead list that item as stranded, and only ask `reverse` about the changes that an item comes to.

## Rules that must always hold
1. My item receives exactly the adjustments to its key between its date and the target, in order and once each.
2. My item follows its key through renames and merges, and never ends up under a key that means something else.
3. An item that's already in the target's terms comes back unchanged.
4. My item is never carried backward through an adjustment that can't be reversed.
5. No item is lost or repeated: each is either restated, or listed with the adjustment that stopped it. Only those that can't be carried are listed.
6. My call ends, and only fails or panics if one of my own functions does.

## Other rules
- A rename or a merge of a key to itself is no move at all.
- A merge whose change also has no reverse strands an item as `:merged`.
- `reverse` can't fail.
