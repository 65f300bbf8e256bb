// Checks that a large change doesn't take its memory again for each key. Each history is restated
// with a small calibration table and then a large one, which mustn't double the peak memory.
import restate { Adjustment, GeneralAdjustment, Item }
import unix

const small_size = 2
const large_size = 1024

type Reading = Item<Int, Int, Int>

// What each value becomes.
type Table = List<Int>

fn compose(first: Table, second: Table) -> Table { first.map(value => second[value]) }
fn apply(value: Int, table: Table) -> Int { table[value] }

fn flipping(size: Size) -> Table { List.filled_by(size, value => size - 1 - value) }

fn peak_memory() -> Int {
  :ok(_, _, bytes) = Process.resource_usage() else panic("the peak memory can't be read")
  bytes
}

// The peak never falls, so the histories that need the least memory have to be checked first.
fn check(title: Str, run: fn(Size)) {
  run(small_size)
  with_small = peak_memory()
  run(large_size)
  with_large = peak_memory()
  Console.print("{title}: {with_small >> 20} MB, then {with_large >> 20} MB")
  if with_large > 2 * with_small { panic("the large table takes too much memory") }
}

// Each of 500,000 keys has one reading, and crosses one general adjustment.
fn calibration(size: Size, is_renamed: Bool) {
  count = 500_000
  shift = if is_renamed { count } else { 0 }
  items = List.filled_by(count, key => Reading { key, date: 2005, value: key % size })
  renames = List.filled_by(shift, key => Adjustment<Int, Int, Table> {
    key,
    date: 2008,
    move: :renamed_to(key + shift),
  })

  general = [GeneralAdjustment<Int, Int, Table> { date: 2010, change: flipping(size) }]
  answer = restate.as_of(2020, items, renames, compose, apply, general: general)
  if answer.restated.size != count { panic("every item should be restated") }
  for at, done in answer.restated {
    expected: List<Size> = if is_renamed { [at, count] } else { [0] }
    if done.key != at + shift
        or done.value != size - 1 - at % size
        or done.adjustments.list() != expected {
      panic("item {at} has the wrong key, value or adjustments")
    }
  }
}

fn main() {
  check("a calibration", size => calibration(size, is_renamed: false))
  check("a calibration of renamed keys", size => calibration(size, is_renamed: true))
}
