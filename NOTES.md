# Notes

## Open questions about the spec
None.

## Rules that must always hold
These hold for both ordinary and general adjustments.
1. My item receives exactly the adjustments between its date and the target that are to its key, or are general and don't spare it. It receives them in order and once each, however it's renamed or merged on the way.
2. My item follows its key through renames and merges. It never ends up under a key that means something else, and two things never end up under one key unless I declared a merge.
3. An item that's already in the target's terms comes back unchanged.
4. Going backward, my item never receives an adjustment that can't be reversed, an absorption or an absorption's change.
5. No item is lost or repeated: each is either restated, or listed with the adjustment that stopped it. Only those that can't be carried are listed.
6. My call ends, and only fails or panics if one of my own functions does.
7. The order in which I list one date's adjustments never changes whether an item is carried, which key it ends under, or which adjustments it receives.
8. My item takes at most one of a date's moves, counting a move of a key to itself. If a date moves a key to itself, no item under that key is carried across that date to another key, in either direction.
9. Changes are never reordered, and are only composed together if some carried item receives them one straight after another.
10. Adding general adjustments never changes which key a carried item ends under, or which ordinary adjustments it receives. It never frees a stranded item, and only strands one at a general change that has no reverse.
11. Marking a merge as an absorption never changes the answer for an item that's going forward, or for one that was already carried. Such an item's value only has to stay the same if composing is exactly associative, or there are no general adjustments.

## Other rules
These are the ones that neither SPEC.md nor README.md gives.
- Items don't show that a key is in use. If A is renamed to B and only items show that B was in use, a newer B is carried back to A.
- A date leaves in use each key that it moves something to, and each that it changes and doesn't move away. Any other key that it moves away is free. Moves that clash count too.
- A move only gives `:key_reused` to an item that has no move of its own to take on that date. So if A is merged into B as B is renamed to C, a newer B stops at the merge, however they're listed. An absorption that the item passes isn't a move of its own.
- A move of a key to itself is a move of the item's own. So if A and B are both renamed to B, an older B stops at its own move as `:clash`, however they're listed.
- If a date moves a key both to itself and to another key, the second still moves it away, so that date's adjustments with no move are for its old holder. The first still leaves it in use.
- An unmarked merge whose change also has no reverse strands an item as `:merged`, unless it clashes.
- An item that's dated after a rename but still has the old key isn't taken for the renamed thing. Going forward, it keeps that key.
- An adjustment with no move that's listed twice is received twice.
- `reverse` can't fail.
