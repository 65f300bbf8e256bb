# Reviews

## 2027-01-09, at 192d7f4: no bug found
I tried these through callers that add the package as a user would:
- **Known answers.** 4,000 histories of products whose true identities were known, with renumberings, swaps, reused keys, absorptions and general adjustments. All 994,564 answers had the right key and changes.
- **Ties.** 20,000 crowded histories against a model of README.md's and NOTES.md's rules, with up to five keys and four dates, clashes, moves of a key to itself and one-way changes. All 564,578 answers agreed, including the adjustment and the reason for a stranded item.
- **Odd input.** Empty lists, empty and accented keys, optional keys, values and changes, tuple keys and dates, Moments and Maps. A program with `must not panic`, record keys, Dates and floats was released and ran.
- **Size.** Ten shapes of a million items, each forward and backward. They included a million absorptions that clash, a chain of a million, a million spared keys, and a million adjustments of each kind on one date. The slowest took 4 s, which was about 17 times as long as at a tenth of the size.

### For the owner to decide
README.md or NOTES.md allows each of these, but they could hurt a user. The likeliest to give a wrong answer without warning are first. Unless a case says otherwise, adjustments are dated 2010, items have the value 600, "forward" is from 2005 to 2020, and "backward" is from 2015 to 2005.

1. **A renumbering table's unchanged rows aren't moves.** Rename B to B, and A to B with times 2. The two don't clash, and the first doesn't show that B is in use, so backward, B becomes A 300. Or merge B into B with times 3, and A into B with times 2. Forward, A gets both rows and becomes B 3600, where a reader of that table would expect 1200. Should such a row be for the key's old holder alone, and clash with a rename onto it?
2. **Items don't show that a key is in use.** Rename A to B with times 2, and pass a B of 2005 and a B of 2015. Restated to 2005, the newer one becomes A 300, though the same call has a B from before the rename. Should it be stranded as `:merged`?
3. **A chain on one date stops halfway.** A is absorbed by B with times 2, B is renamed to C, and C gets times 5 in 2012. Forward, B becomes C 3000, but A becomes B 1200, under a retired key and without C's change. Nothing is stranded. Should an absorption by a key that's moved away be refused?
4. **A survivor can be given another line's past.** A is absorbed by B, and C is renamed to B with times 2. Backward, B becomes C 300, though the absorption says that B carries on, and the ticket's rule 1 says that it keeps its key. NOTES.md has this as an open question. Stranding it would be safer than either answer.
5. **A key from the wrong side of a rename is passed over.** Rename A to B, with a general times 20 on that date that spares B. Forward, A becomes B 12000. Or rename A to B, and give B times 2 in 2012. A late record of 2011 that still says A comes back in 2020 as A 600.
6. **A change that's listed twice is received twice,** though a move that's listed twice clashes. With A times 2 listed twice, A becomes 2400 going forward.
7. **Marking a merge can change another item's value,** which the ticket and NOTES.md's rule 12 say it never does. It takes general adjustments and a `compose` that rounds. Use float factors, `1.0 / f` as the reverse, and an `apply` that rounds to whole cents. Give general factors of 1.1 in 2011, 1.6 in 2012 and 1.2 in 2013, and merge small oats into oats. Restate tea of 2015 at 132, and then oats of 2012, to 2005. Tea is 63 if the merge isn't marked, and 62 if it is. The exact answer is 62.5. Is it enough that README.md warns of this?
8. **Marking a merge can fail a call that worked.** Merge A into B, and give B a change in 2008 that overflows `apply` going backward. Unmarked, B is stranded and the other items are restated. Marked, the call fails, no item is returned, and the package doesn't say which one was at fault.
9. **A key that absorbs itself receives that change going backward,** though the ticket says that no item receives an absorption. With B absorbed by B and times 2, B becomes B 300. If the change has no reverse, B is stranded as `:irreversible`.

## 2027-01-09, at 0a6ebdf: no bug found
I looked where the review above didn't, again through callers that add the package:
- **Other builds, and long histories.** JavaScript and WebAssembly builds, against a new model of the documented rules. The 4,000 histories had up to 40 keys, about 60 dates, 150 ordinary adjustments and 80 general ones. The changes were texts whose order shows, and the keys included `__proto__`, a NUL and both spellings of é. All 200,000 answers agreed in both builds, and all 12,160 items that I carried back and then forward retraced their steps. Both builds also took a trail of 400,000 adjustments.
- **Ways of calling.** Calls in several tasks at once, answers of a million items that 32 tasks read, a call inside `apply`, a `compose` and an `apply` with different failures, adjustments through JSON, and Timestamps a nanosecond apart in different zones. A key with its own `==` is refused when the caller is built.
- **Shapes aimed at the sweep's caches.** Eight of a million items, with the target before, among and after them. They included a huge renumbering among daily swaps, a one-way general change on every other date, and keys that differ only in their high bits. None took a second.
- **The gaps that README.md names** about overflow, `reverse`, memory and `==`, which are below.

### For the owner to decide
These go on from the list above. README.md allows each of them.

10. **A change for a key's new holder goes to its old one, without warning.** In 2010, rename A to B and B to C, and give B times 2. From 2005 to 2020, the line that ends as C is doubled, and the one that ends as B isn't. If B is renamed in 2009, it's the other way around. Should README.md say to put a new holder's change on its move?
11. **Two items that each work alone can fail the call together.** Use the demo's functions, with general factors of 1000/1021 in 2011, and 1021/1000 in each year from 2012 to 2017. Restated to 2020, tea of 2010 at 2.00 is 2.22, and oats of 2011 at 2.00 are 2.27. In one call they fail with `TooLarge`, and neither is returned.
12. **The demo isn't safe to copy for a price index.** Seven yearly rises of 1021/1000, ordinary or general, fail with `TooLarge`, though 2.00 would only become 2.31. And its `adjustments[stuck.adjustment]` panics once a general adjustment strands an item. The demo's own data meets neither.
13. **A large change takes its memory again for each key.** Give one general adjustment whose change is a calibration table of 1,024 Ints, and carry 500,000 items with different keys and Int values across it. There's nothing to compose, but the program peaks at 4.6 GB. Is that what "O(n) memory, apart from your own functions and values" should allow?
14. **A change that no item crosses can end the program.** Use percentages, with `10_000 / c` as the reverse, and give B a change of 0 in 2030. Restating only A, forward from 2005 to 2020, panics in `reverse`.
15. **`==` on two answers can take a minute.** With the ticket's case 8 cut to 150,000 dates, a call took 0.12 s, and comparing two of its answers took 65 s. That was 6.6 s at 50,000 dates, so the whole case would take over ten minutes.
