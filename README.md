# restate
A Stet package that expresses dated items in the terms of any chosen date. Old records stop being comparable when a pack size changes, a gauge is moved or a product is renumbered. You list those adjustments, and it carries each item forward or backward across the ones that fall between, following its key through renames and merges.

Add it to your project with `stet add DIR local/restate`, where DIR is this folder.

```stet
import local/restate { Adjustment, Item }

fn main() {
  // A river's level, in centimeters.
  readings: List<Item<Text, Int, Int>> = [
    Item { key: "mill", date: 1990, value: 210 },
    Item { key: "bridge", date: 2020, value: 260 },
  ]

  // The gauge was moved to where it reads 35 higher, and later reset to read 5 lower.
  adjustments: List<Adjustment<Text, Int, Int>> = [
    Adjustment { key: "mill", date: 2001, change: 35, move: :renamed_to("bridge") },
    Adjustment { key: "bridge", date: 2015, change: -5 },
  ]

  answer = restate.as_of(
    2010,
    readings,
    adjustments,
    compose: (first, second) => first + second,
    apply: (level, offset) => level + offset,
    reverse: offset => -offset,
  )

  for done in answer.restated {
    year = readings[done.item].date
    Console.print("{year}: {done.value} at {done.key}, by {done.adjustments}")
  }

  for stuck in answer.stranded {
    Console.print("{readings[stuck.item].date}: {stuck.reason.description}")
  }
}
```
```text
1990: 245 at bridge, by [0]
2020: 265 at bridge, by [1]
```
demo/main.stet is a longer example, with calendar dates, prices and a merge.

## What you pass
A key can be of any type that a Map accepts, and a date of any such type that's ordered, like an Int, a `time.Date` or a Moment. Values and changes are your own types. Neither list has to be sorted.

| Function | What it returns |
|-|-|
| `compose(first, second)` | One change that does what the two do in that order. It has to be associative, but the order may matter. |
| `apply(value, change)` | The changed value. An item's changes are composed first, so it's rounded only once. |
| `reverse(change)` | The change that undoes it, or none. Leave it out if no change can be reversed. |

If `compose` or `apply` fails, so does `as_of`. They're only given changes that some restated item receives.

An adjustment has a `change`, a `move` or both.
- **Its date is the first in the new terms.** An item or a target with that date already reflects it.
- **Adjustments with one date happen one after another, as they're listed.** So to renumber 1 as 2 and 2 as 3, list the second first, and to swap two keys, go through a spare one.
- **`:renamed_to(key)`** is for a key that wasn't in use, and is followed both ways. It counts as a merge if earlier adjustments left that key in use, so to reuse a key, first rename its old holder.
- **`:merged_into(key)`** is for a key that stands for other things too. Their items aren't affected going forward, and items are never added together.

## What you get
Each item is in either `restated` or `stranded`, in your order. Items and adjustments are named by their positions in your lists.

A restated item has its new `key` and `value`, and the `adjustments` that it received, in order. A stranded one has the first `adjustment` that stops it, and a `reason`:

| Reason | The item would have to go |
|-|-|
| `:irreversible` | backward through a change that has no reverse |
| `:merged` | backward through a merge into its key |
| `:key_reused` | to when its key means something else. If A was renamed to B, that's an older item under B going forward, or a newer one under A going backward |

For n items and adjustments, a call takes O(n log n) time and O(n) memory, apart from your own functions and values. A million of each take a few seconds. Items share their lists of adjustments, until you call `list()`.

## What's proved
These hold for calls that succeed:
- No item is lost or repeated.
- An item gets the key and the adjustments that it would by walking to the target one adjustment at a time (journey.stet), or is stranded where that walk stops. None between its date and the target is left out of the walk.
- It receives only adjustments between its date and the target, in order and once each.
- Its value gets just those changes, reversed if it goes backward, and composed in order. This is proved for a `compose` and an `apply` that can't fail.
- An item comes back unchanged if no adjustment between its date and the target names its key.
- No item is carried backward through a change that has no reverse, or a `:merged_into`.

The proofs are checked with Ints and with the demo's types, for functions that have no side effects.

## What's only tested
These are checked by examples, and against a plain version in tests/model.tests:
- An item is stranded just when the table above says, and with that reason. That includes reused keys, and renames that count as merges.
- A `move` leads to the key that it names.
- The results keep your order.

Examples also test how often `compose` and `apply` are called, and that their failures are passed on. test/large.stet checks a million items. It isn't proved that a call ends or never panics, and some indexes are checked at run time.
