# Notes

## Open questions about the spec
None.

## Rules that must always hold
These hold for both ordinary and general adjustments.
1. My item receives exactly the adjustments between its date and the target that are to its key, or are general and don't spare it. It receives them in order and once each, however it's renamed or merged on the way.
2. My item follows its key through renames and merges, and never ends up under a key that means something else.
3. An item that's already in the target's terms comes back unchanged.
4. My item is never carried backward through an adjustment that can't be reversed.
5. No item is lost or repeated: each is either restated, or listed with the adjustment that stopped it. Only those that can't be carried are listed.
6. My call ends, and only fails or panics if one of my own functions does.
7. The order in which I list one date's adjustments never changes whether an item is carried, which key it ends under, or which adjustments it receives.
8. Two things never end up under one key unless I declared a merge.
9. Adding general adjustments never changes which key a carried item ends under, or which ordinary adjustments it receives. It never frees a stranded item, and only strands one at a general change that has no reverse.
10. Changes are never reordered, and are only composed together if some carried item receives them one straight after another.
11. Going backward, my item never receives an absorption or its change.
12. Marking a merge as an absorption never changes the answer for an item that's going forward, or for one that was already carried. Such an item's value only has to stay the same if composing is exactly associative, or there are no general adjustments.
13. My item takes at most one of a date's moves, counting a move of a key to itself.
14. If a date moves a key to itself, no item under that key is carried across that date to another key, in either direction.

## Other rules
- An adjustment's date is the first in the new terms.
- A merge is never reversed. Going backward, an item under the surviving key is stranded at an unmarked merge, but passes an absorption and goes on to that key's older adjustments.
- Nothing is carried back into an absorbed key. In all else an absorption is a merge, and one that clashes is treated just as if it weren't marked.
- If B absorbs A on a date when B is itself moved away, the older B is another thing. So a newer B is stranded as `:key_reused`, at the move that takes B away.
- If B absorbs A on a date when C is renamed to B, a newer B follows the rename back to C, as it would without the absorption.
- If an unmarked merge and an absorption that clashes both stop an item, the last listed is named, as it is for two merges.
- A rename onto a key that's in use strands the old holder's items, and isn't followed backward.
- Only ordinary adjustments show that a key is in use. If A is renamed to B and only items show that B was in use, a newer B is carried back to A.
- A date leaves in use each key that it moves something to, and each that it changes and doesn't move away. Any other key that it moves away is free. Moves that clash count too.
- A failure of `compose` or `apply` ends the whole call, and `reverse` may be asked about any change after the target.
- A move only gives `:key_reused` to an item that has no move of its own to take on that date. So if A is merged into B as B is renamed to C, a newer B stops at the merge, however they're listed. An absorption that the item passes isn't a move of its own.
- A move of a key to itself is a move of the item's own. So if A and B are both renamed to B, an older B stops at its own row as `:clash`, however they're listed.
- If a date moves a key both to itself and to another key, the second still moves it away, so that date's adjustments with no move are for its old holder. The first still leaves it in use.
- An unmarked merge whose change also has no reverse strands an item as `:merged`, unless it clashes.
- `reverse` can't fail.
- A date's general adjustments come before its ordinary ones, as they're listed. So a spared key means what it did just before that date.
- An answer numbers the general adjustments after the ordinary ones, so `general[n]` is `adjustments.size + n`.
- With no general adjustments, three changes are composed as `compose(a, compose(b, c))`. With some, an item's changes may be grouped in any way, and the other items can affect which.
