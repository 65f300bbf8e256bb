# restate
This Stet package expresses dated items in the terms of any date that you choose. Old records stop being comparable when a pack size changes, a gauge is moved or a product is renumbered. You list those adjustments, and the package carries each item forward or backward across the ones that fall between, following its key through renames and merges.

## Restating some items
Add the package to your project with `stet add DIR local/restate`, where DIR is this folder. Then put this in src/main.stet, and run it with `stet run`. It restates two readings in the terms of 2010, which is called the *target*.

```stet
import local/restate { Adjustment, Item }

fn main() {
  // A river's level, in centimeters.
  readings: List<Item<Text, Int, Int>> = [
    Item { key: "mill", date: 1990, value: 210 },
    Item { key: "bridge", date: 2020, value: 260 },
  ]

  // The gauge was moved to where it reads 35 higher, and later reset to read 5 lower.
  adjustments: List<Adjustment<Text, Int, Int>> = [
    Adjustment { key: "mill", date: 2001, change: 35, move: :renamed_to("bridge") },
    Adjustment { key: "bridge", date: 2015, change: -5 },
  ]

  answer = restate.as_of(
    2010,
    readings,
    adjustments,
    compose: (first, second) => first + second,
    apply: (level, offset) => level + offset,
    reverse: offset => -offset,
  )

  for done in answer.restated {
    year = readings[done.item].date
    Console.print("{year}: {done.value} at {done.key}, by {done.adjustments}")
  }

  for stuck in answer.stranded {
    Console.print("{readings[stuck.item].date}: {stuck.reason.description}")
  }
}
```
```text
1990: 245 at bridge, by [0]
2020: 265 at bridge, by [1]
```
demo/main.stet is a longer example, with calendar dates, both kinds of merge, and a price index in exact fractions.

### What you pass
An item has a `key`, a `date` and a `value`. An ordinary adjustment has a `key`, a `date`, and a `change`, a `move` or both. **An adjustment's date is the first in the new terms,** so an item or a target with that date already reflects it. None of the lists has to be sorted.

Values and changes are your own types, so you also pass the functions that work on them.

| Function | What it returns |
|-|-|
| `compose(first, second)` | It returns one change that does what the two do in that order. It has to be associative, but the order may matter. |
| `apply(value, change)` | It returns the changed value. An item's changes are composed first and applied once, so its value is rounded only once. |
| `reverse(change)` | It returns the change that undoes this one, or none. Leave it out if no change can be reversed. |

If `compose` or `apply` fails, so does `as_of`.

### What you get
Each item is in either `restated` or `stranded`, in your order. Items and adjustments are named by their positions in your lists.

A restated item has its new `key` and `value`, and the `adjustments` that it received, in order. A stranded item is one that couldn't be carried to the target. It has the first `adjustment` that stops it, and a `reason`.

| Reason | What it means |
|-|-|
| `:irreversible` | The item would have to go backward through a change that has no reverse. |
| `:merged` | It would have to go backward through an unmarked merge into its key, or a rename that might be one. |
| `:key_reused` | It would have to go to when its key means something else. If A was renamed to B, that's an older item under B going forward, or a newer one under A going backward. |
| `:clash` | It would have to take a move that clashes with another of the same date, as when one key is renamed to two. |

### Renames and merges
- **`:renamed_to(key)`** is for a key that wasn't in use. Items follow it both ways.
- **`:merged_into(key)`** is for a key that stands for other things too. Their items aren't affected going forward, and items are never added together. No item goes back through it.
- **`:absorbed_by(key)`** *marks* a merge as an absorption, in which the surviving key just carries on, so its items can go backward. When the small bag of oats is folded into the regular line, regular oats are still regular oats.

**Mark a merge if the surviving key's values mean the same before and after it,** as a price or a pack's weight does. **Don't mark it if they now cover both lines,** as sales totals and stock counts do, or if the key now stands for a new blend. Going backward, the whole would be credited to one of its parts, and the package can't tell. If you restate both prices and totals, make two calls, and mark the merge only in the one for prices.

```stet
import local/restate { Adjustment, Item, Move }

// Restates a figure for oats in 2015 in the terms of 2005.
fn show(title: Str, value: Int, move: Move<Text>) {
  items: List<Item<Text, Int, Int>> = [Item { key: "oats", date: 2015, value }]
  adjustments: List<Adjustment<Text, Int, Int>> = [
    Adjustment { key: "small oats", date: 2010, change: 2, move },
  ]

  answer = restate.as_of(2005, items, adjustments, (a, b) => a * b, (a, b) => a * b)
  for done in answer.restated {
    Console.print("{title}: {done.value} for {done.key}, by {done.adjustments}")
  }

  for stuck in answer.stranded { Console.print("{title}: {stuck.reason.description}") }
}

fn main() {
  show("price", 160, :absorbed_by("oats"))
  show("sales", 9000, :merged_into("oats"))
}
```
```text
price: 160 for oats, by []
sales: a merge can't be taken apart
```

### General adjustments
A new currency, a new datum or a price index changes every record at once. Pass those as `general`. Each has a `date`, a `change` and, if you wish, the keys that it `spares`, but no key of its own and no move. Every item that crosses its date receives it unless it's spared, even an item whose key no adjustment names.

The answer numbers the general adjustments after the ordinary ones, so `general[n]` is `adjustments.size + n`.

```stet
import local/restate { Adjustment, GeneralAdjustment, Item }

// A price is multiplied by `times`, and then `plus` is added.
data Change { times: Int = 1, plus: Int = 0 }

fn main() {
  prices: List<Item<Text, Int, Int>> = [
    Item { key: "tea", date: 2005, value: 3 },
    Item { key: "oats", date: 2005, value: 2 },
    Item { key: "coffee", date: 2005, value: 7 },
  ]

  // Each old crown becomes 20 new ones, but coffee is priced in dollars.
  general: List<GeneralAdjustment<Text, Int, Change>> = [
    GeneralAdjustment { date: 2010, change: Change { times: 20 }, spares: ["coffee"] },
  ]

  // On the same day, tea gets a duty of 5 new crowns.
  adjustments: List<Adjustment<Text, Int, Change>> = [
    Adjustment { key: "tea", date: 2010, change: Change { plus: 5 } },
  ]

  answer = restate.as_of(
    2020,
    prices,
    adjustments,
    compose: (a, b) => Change { times: a.times * b.times, plus: a.plus * b.times + b.plus },
    apply: (price, change) => price * change.times + change.plus,
    general: general,
  )

  for done in answer.restated {
    Console.print("{done.key}: {done.value}")
    for at in done.adjustments.list() {
      if at < adjustments.size {
        Console.print("  by adjustments[{at}]")
      } else {
        Console.print("  by general[{at - adjustments.size}]")
      }
    }
  }
}
```
```text
tea: 65
  by general[0]
  by adjustments[0]
oats: 40
  by general[0]
coffee: 7
```

## What's proved
These rules are proved for a call that succeeds, with every kind of adjustment, within the limits under "Where the proofs stop".

journey.stet defines the right answer for one item, by walking it across your adjustments in order and taking each date's moves together. This *walk* shares no code with `as_of`, which is proved to agree with it:
- Each item gets the key and the adjustments that the walk gives it, and `list()` returns just those adjustments.
- An item is stranded just when the table of reasons says, and names the adjustment and the reason that this page describes.
- A carried item's value gets just its adjustments' changes, composed in order, and reversed if it goes backward.
- No item is lost or repeated, and both lists keep your order.

The walk could be wrong too, so the next rules are stated without it. They still share its definitions of the adjustments' order, a clash, an absorption, and a rename that might be a merge.
- An item receives only adjustments between its date and the target, in order and once each. It misses none to its key, and receives just those general ones that don't spare the key that it has then.
- Its key changes only as those adjustments say, and it never stays under a key as something else is renamed to it.
- It takes at most one of a date's moves, counting a move of a key to itself, and never one that clashes. If a date moves its key to itself, it isn't carried across that date to another key, in either direction.
- Going backward, it never receives a merge, an absorption, or an adjustment whose change has no reverse. The only move into its key that it passes is an absorption that doesn't clash.
- It comes back unchanged if no ordinary adjustment on its way names its key, and every general one there spares it. Going backward, its key may also absorb others, if those moves don't clash.
- It's only stranded by an adjustment on its way, and only as `:irreversible`, `:merged` or `:clash` if that's true of the adjustment. No absorption strands it as either of the first two. Only the walk says that the adjustment concerns this item, or that a key was reused.
- Two items with one date and different keys never end up under one key, unless one of them went forward through a `:merged_into` or an `:absorbed_by`.

The next three compare two calls, and hold if both succeed.
- **If you list the adjustments in another order,** the same items are carried to the same keys, and they receive the same adjustments. Their values may differ, since one date's changes are composed as they're listed. A stranded item may name another adjustment and reason.
- **If you add general adjustments to the end of their list,** each item that's still carried keeps its key and its other adjustments. No stranded item is freed. An item is only newly stranded at an added change that has no reverse.
- **If you mark some merges as absorptions,** each item that was carried keeps its key, its adjustments and their changes. Without general adjustments, it keeps the very same value too. Each item that was stranded going forward keeps its adjustment and its reason.

A call only fails if `compose` or `apply` gives no answer for an item that could be carried, which can be one that marking a merge has just freed. A call ends if your functions do, and the package itself never panics, so a program that has `must not panic` can call it.

### Where the proofs stop
- **With general adjustments, the rules allow any grouping of an item's changes.** See "Your types and functions" below.
- **Your functions aren't checked.** Nothing shows that `compose` is associative, that it agrees with `apply`, or that `reverse` really undoes a change. The rules allow for a `compose` or an `apply` that fails. They say nothing about a call in which one of your functions panics, as a plain `*` does when it overflows.
- **The rules are proved for Int keys, dates, values and changes,** with any functions that have no side effects. Those about a single call are also proved for the demo's calls. Other types run the same code, but the rules aren't proved for them. A program that has `must not panic` proves for its own types and functions only that the call can't panic. That proof isn't found if a change is a bare List or Text, so put such a change in a record.
- **They rely on Stet's own library,** such as its sort and its Map, and they don't cover running out of memory.

Every call also checks twice that its positions are in range, though those checks are proved never to fail.

## What's only tested
- restate.tests checks how often `compose` and `apply` are called, and that the failure you get is the one that they gave.
- tests/properties.tests compares the package with a plain version in random histories. It also checks these rules:
  - An item that's carried there and back retraces its steps, unless it was absorbed.
  - A stop on the way makes no difference, and going forward, only the adjustments on the way matter.
  - Marking a merge that clashes changes nothing.
  - A move of a key to itself acts as a plain change, if nothing else on its date names that key.
  - A call that succeeds only composed changes that some carried item receives one straight after another.
- trail.tests checks how a list of adjustments is printed, and that a very long one can be dropped.
- demo/main.tests checks the demo's report, and that its arithmetic is exact, rounds once and only fails if a restated price is too large.
- test/readme.sh checks that this page's examples print what it shows, and that an ordinary adjustment with no key is refused.
- test/strict_user.sh checks that a program with `must not panic` can pass functions that have side effects.
- test/large.stet restates a million items in nine histories, and checks each one's key and value, or where and why it's stranded. They include a million renames on one date, 500,000 moves of a key to itself, 100,000 general adjustments and 500,000 absorptions. It checks every list of up to 21 adjustments, and a sample of the longer ones. It prints the times, but nothing checks the limits under "Time and memory".
- test/memory.stet checks that a large change which isn't composed doesn't take its memory again for each key. A table of 1,024 numbers may at most double the peak that one of two gives, over 500,000 keys and in random histories.

## Fine points
### Adjustments that share a date
- **General adjustments come first,** as they're listed. So a key's own change on the day of a new currency is in the new currency. An item then receives the adjustments for its old key, then its move, and then those for its new key, each group as it's listed. Going backward, it's the exact reverse.
- **The moves happen all at once.** A move's own key means what it did before that date, and its new key what it does from then on. So you can list a renumbering table in any order, and a swap needs no spare key. But **a real chain, A to B and then on to C, needs two dates.**
- **An adjustment with no move is for its key's old holder if that key is moved away on its date.** Otherwise it's for whatever is under the key after the moves.
- **A rename and merges into one key may share a date.** All of their items go forward, and none goes backward.
- **Two moves clash if they move the same key, or if both are renames to the same key.** That includes a move that's listed twice. An item that would take either is stranded in either direction, and `:clash` wins over that move's other reasons. For other items, they count as any moves do.
- **If several moves would stop an item,** it names the first listed going forward, and the last listed going backward.

### Reusing a key
A rename strands any older item under its new key going forward, unless that key is moved away on the same date. If earlier dates also left the key in use, the rename might be a merge, so it isn't followed backward either. To reuse a key, move its old holder away on the same date or before.

### A move of a key to itself
A renumbering table often moves a key to itself.
- **Such a move counts as a rename, however it's marked.** Only that key's own items receive it, forward and backward. So if B is merged into B and A into B, an older A gets only A's move, and an older B only B's.
- **It clashes as any rename does.** So if a table renames both A and B to B, both are stranded going forward, and B going backward.
- **It never counts as a merge or an absorption,** even if its key was in use.
- **It leaves the key in use, and doesn't move it away.** So that date's adjustments with no move are still for whatever is under the key after the moves.

### Absorptions
- **Going backward, an item under the surviving key passes the absorption.** It keeps its key, and goes on to that key's older adjustments. The absorption happened to the other line, so the item doesn't receive its change, which needs no reverse.
- **One key may absorb several on a date.** An unmarked merge into it on that date still strands the item, and is the one that's named, unless an absorption that clashes is listed after it.
- **The date's other moves still count.** If C is renamed to B as B absorbs A, a newer B follows that rename back, as it would without the absorption. If B is moved away and nothing but absorptions takes its place, the older B is another thing, so a newer B is stranded at B's move as `:key_reused`.
- **Nothing is carried back into the absorbed key.** A newer item under that key is stranded as `:key_reused`, as it is after any merge. An item that's absorbed on its way forward doesn't return by the same way, since it then has the survivor's past.
- **In all else an absorption is a merge.** That's so going forward, in which keys it leaves in use, and in what it clashes with. One that clashes acts just as if it weren't marked.

### Spared keys
- **A spared key means what it did just before the general adjustment's date.** An item is spared if that's the key it has at that point on its way, whichever key it set out with.
- **Sparing holds for that one adjustment alone.** It does no harm to spare a key twice, or one that nothing has.
- **A spared item goes back past a general change that has no reverse.** The others are stranded there as `:irreversible`.
- **Neither a general adjustment nor its spared keys show that any key is in use,** so it never makes a rename look like a merge.

### Your types and functions
- **A key can be of any type that a Map accepts,** and a date of any such type that's ordered, like an Int, a `time.Date` or a Moment. Keys, values and changes can't be borrowed, so use a Text and not a Str.
- **`compose` and `apply` are only given changes that some restated item receives.** But `reverse` may be given any change after the target, even if no item needs it. So have it return none for one such as a factor of 0, and not panic.
- **Changes are never reordered, but they may be regrouped.** Without general adjustments, three changes are always composed as `compose(a, compose(b, c))`. With some, an item's changes may be grouped in any way. So if your `compose` rounds, as floats do, or overflows, then the other items in the call, or marking a merge, can change an item's value or make the call fail.

### Time and memory
For n items and adjustments, a call takes O(n log n) time and O(n) memory, apart from your own functions and values. Each general adjustment and each spared key counts as one more. A million of each take a few seconds.

A change is shared by all the keys that receive it, even if they're moved on the way, so only composing it with another takes more memory. Items share their lists of adjustments too. Calling `list()` on one, printing it or comparing it takes time for its whole length, so `==` on two large answers can take far longer than the calls that made them.
