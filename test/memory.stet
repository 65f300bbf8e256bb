// Checks that a large change doesn't take its memory again for each key. Each history is restated
// with a small calibration table and then a large one, which mustn't double the peak memory.
import random
import restate { Adjustment, GeneralAdjustment, Item, Move }
import unix

const small_size = 2
const large_size = 1024

type Reading = Item<Int, Int, Int>

// What each value becomes.
data Table { values: List<Int> }

type Row = Adjustment<Int, Int, Table>
type General = GeneralAdjustment<Int, Int, Table>

type Mistake = composed | not_in_table

// No history has two changes.
fn compose(_first: Table, _second: Table) -> Table { fail Mistake.composed }

fn apply(value: Int, table: Table) -> Int { table.values.get(value) else fail Mistake.not_in_table }

fn flipping(size: Size) -> Table {
  Table { values: List.filled_by(size, value => size - 1 - value) }
}

fn peak_memory() -> Int {
  :ok(_, _, bytes) = Process.resource_usage() else panic("the peak memory can't be read")
  bytes
}

// The peak never falls, so the histories that need the least memory have to be checked first.
fn check(title: Str, run: fn(Size) fails Mistake) {
  run(small_size)
  with_small = peak_memory()
  run(large_size)
  with_large = peak_memory()
  Console.print("{title}: {with_small >> 20} MB, then {with_large >> 20} MB")
  if with_large > 2 * with_small { panic("the large table takes too much memory") }
}

const drawn_keys = 20_000
const last_date = 4

// Returns a date's moves of every key, which change no value.
fn random_moves(edit rng: random.Rng, date: Int) -> List<Row> {
  shape = rng.below(5)
  List.filled_by(drawn_keys, key => {
    move: Move<Int> = match shape {
      0 => :stays
      1 => :renamed_to(key)
      2 => :renamed_to((key + 1) % drawn_keys)
      3 => :merged_into(0)
      else => :absorbed_by(0)
    }

    Row { key, date, move }
  })
}

// Each history has just one change, which is general or else is on one of the key 0's rows.
fn random_histories(size: Size, is_general: Bool) {
  var rng = random.new(1), most_changed = 0
  for _ in 0..40 {
    var rows = List<Row>(), general = List<General>()
    changed_on = 1 + rng.below(last_date)
    for date in 1..=last_date {
      var moves = random_moves(edit rng, date)
      if date == changed_on and is_general {
        spares = List.filled_by(rng.below(100), _ => Int(rng.below(drawn_keys)))
        general.push(General { date, change: flipping(size), spares })
      } else if date == changed_on {
        moves[0].change = flipping(size)
      }

      rows.append(moves)
    }

    items = List.filled_by(2 * drawn_keys, at => Reading {
      key: at % drawn_keys,
      date: if at < drawn_keys { 0 } else { rng.below(last_date + 1) },
      value: 0,
    })

    // A flipping table is its own reverse.
    target = rng.below(last_date + 1)
    answer = restate.as_of(target, items, rows, compose, apply, table => table, general)
    most_changed = max(most_changed, answer.restated.count(done => done.value == size - 1))
  }

  if most_changed < drawn_keys { panic("some history should change every key's reading") }
}

// Each of 500,000 keys has one reading, and crosses one general adjustment.
fn calibration(size: Size, is_renamed: Bool) {
  count = 500_000
  shift = if is_renamed { count } else { 0 }
  items = List.filled_by(count, key => Reading { key, date: 2005, value: key % size })
  renames = List.filled_by(shift, key => Row { key, date: 2008, move: :renamed_to(key + shift) })

  general = [General { date: 2010, change: flipping(size) }]
  answer = restate.as_of(2020, items, renames, compose, apply, general: general)
  if answer.restated.size != count { panic("every item should be restated") }
  for at, done in answer.restated {
    expected: List<Size> = if is_renamed { [at, count] } else { [0] }
    if done.key != at + shift
        or done.value != size - 1 - at % size
        or done.adjustments.list() != expected {
      panic("item {at} has the wrong key, value or adjustments")
    }
  }
}

fn main() {
  check("an ordinary change", size => random_histories(size, is_general: false))
  check("a general change", size => random_histories(size, is_general: true))
  check("a calibration", size => calibration(size, is_renamed: false))
  check("a calibration of renamed keys", size => calibration(size, is_renamed: true))
}
