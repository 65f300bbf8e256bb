// Restates a million items across a million shuffled adjustments, in histories of several shapes.
// It checks every value and prints the times. Carrying each item on its own would take hours.
import random
import restate { Adjustment, Item }

const count = 1_000_000
const middle = count / 2
const many_keys = 100_000

type Reading = Item<Int, Int, Int>
type Shift = Adjustment<Int, Int, Int>

data Overflow {}

fn add(a: Int, b: Int) -> Int { a.checked_add(b) else fail Overflow {} }

// There's one shift for each date, and each adds 1.
fn check(
  title: Str,
  key_count: Int,
  target: Int,
  shift_on: fn(Int) -> Shift,
  expected: fn(Reading) -> Int,
) {
  var rng = random.new(1)
  items =
    List.filled_by(count, _ => Item { key: rng.below(key_count), date: rng.below(count), value: 0 })
  var shifts = List.filled_by(count, shift_on)
  rng.shuffle(edit shifts)

  began = Clock.monotonic()
  answer = restate.as_of(target, items, shifts, add, add, shift => shift.checked_mul(-1))
  Console.print("{title}: {(Clock.monotonic() - began).ms()} ms")
  if answer.restated.map(done => done.value) != items.map(expected) { panic("a value is wrong") }
}

fn main() {
  check(
    "one key",
    key_count: 1,
    target: middle,
    shift_on: date => Shift { key: 0, date, change: 1 },
    expected: item => middle - item.date,
  )

  check(
    "many keys",
    key_count: many_keys,
    target: middle,
    shift_on: date => Shift { key: date % many_keys, date, change: 1 },
    expected: item => (middle - item.key).floor_div(many_keys)
      - (item.date - item.key).floor_div(many_keys),
  )

  check(
    "a chain of merges",
    key_count: count,
    target: count,
    shift_on: date => Shift { key: date, date, change: 1, move: :merged_into(date + 1) },
    expected: item => if item.date < item.key { count - item.key } else { 0 },
  )
}
