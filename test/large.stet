// Restates a million items across a million adjustments, in histories of several shapes.
// It checks what becomes of every item, and prints the times. Carrying each item on its own would
// take hours.
import random
import restate { Adjustment, GeneralAdjustment, Item, Reason, Restatement }

const count = 1_000_000
const middle = count / 2
const many_keys = 100_000

// Listing every long trail would take hours too, so those are sampled.
const longest_short_trail = 21
const sample_interval = 50_000

type Reading = Item<Int, Int, Int>

// A change is added to a value. One of 0 can't be reversed.
type Shift = Adjustment<Int, Int, Int>
type General = GeneralAdjustment<Int, Int, Int>

// An item is carried to a key, and its value is raised by some amount by this many adjustments.
data Arrival { key: Int, added: Int, received: Int }

// Or else it's stranded at the adjustment in some position.
type Fate = carried(Arrival) | stranded(Int, Reason)

data Overflow {}

fn add(a: Int, b: Int) -> Int { a.checked_add(b) else fail Overflow {} }

fn negate(change: Int) -> Int? {
  if change == 0 { none } else { change.checked_mul(-1) }
}

// Times one call, and checks its answer. `trail_of` lists the positions of the adjustments that a
// carried item should receive.
fn check(
  title: Str,
  target: Int,
  items: [Reading],
  shifts: [Shift],
  fate_of: fn(Reading) -> Fate,
  trail_of: fn(Reading) -> List<Size>,
  general: [General] = [],
) -> Restatement<Int, Int> {
  began = Clock.monotonic()
  answer = restate.as_of(target, items, shifts, add, add, negate, general)
  Console.print("{title}: {(Clock.monotonic() - began).ms()} ms, {answer.stranded.size} stranded")

  var restated = 0, stranded = 0
  for at, item in items {
    match fate_of(item) {
      :carried(Arrival { key, added, received }) => {
        done = answer.restated[restated]
        restated += 1
        if done.item != at { panic("item {at} should be the next that's restated") }
        if done.key != key { panic("item {at} has the wrong key") }
        if done.value != item.value + added { panic("item {at} has the wrong value") }
        has_right_trail = if received <= longest_short_trail or at % sample_interval == 0 {
          done.adjustments.list() == trail_of(item)
        } else {
          not done.adjustments.is_empty()
        }

        if not has_right_trail { panic("item {at} has the wrong adjustments") }
      }
      :stranded(adjustment, reason) => {
        stuck = answer.stranded[stranded]
        stranded += 1
        if stuck.item != at { panic("item {at} should be the next that's stranded") }
        if stuck.adjustment != adjustment { panic("item {at} stops at the wrong adjustment") }
        if stuck.reason != reason { panic("item {at} stops for the wrong reason") }
      }
    }
  }

  if answer.restated.size + answer.stranded.size != count { panic("there are too many results") }
  answer
}

// The dates of the shifts that an item receives. The stride is negative if it goes backward.
data Dates { first: Int = 0, stride: Int = 0, size: Int = 0 }

// An item is carried to a key, or is stranded at the shift with some date.
type DailyFate = carried(Int, Dates) | stranded(Int, Reason)

// Checks a history that has one shift for each date, listed at random. Each that's received adds 1.
// `key_for` is given an item's date and a random number below `count`.
fn check_daily(
  title: Str,
  target: Int,
  key_for: fn(Int, Int) -> Int,
  shift_on: fn(Int) -> Shift,
  fate_of: pure fn(Reading) -> DailyFate,
) {
  var rng = random.new(1)
  items = List.filled_by(count, at => {
    date = rng.below(count)
    Reading { key: key_for(date, rng.below(count)), date, value: at }
  })

  var shifts = List.filled_by(count, shift_on), position_on = List.filled(count, Size(0))
  rng.shuffle(edit shifts)
  for at, shift in shifts { position_on[shift.date] = at }

  _ = check(
    title,
    target,
    items,
    shifts,
    fate_of: item => match fate_of(item) {
      :carried(key, dates) =>
        :carried(Arrival { key, added: dates.size * dates.stride.sign(), received: dates.size })
      :stranded(date, reason) => :stranded(position_on[date], reason)
    },
    trail_of: item => {
      :carried(_, dates) = fate_of(item) else return []
      List.filled_by(dates.size, n => position_on[dates.first + n * dates.stride])
    },
  )
}

// The dates between an item and the target that are its key plus a multiple of `period`.
fn dates_between(item: Reading, target: Int, period: Int) -> Dates {
  latest = item.date - (item.date - item.key).floor_mod(period)
  periods = (target - latest).floor_div(period)
  if periods >= 0 {
    Dates { first: latest + period, stride: period, size: periods }
  } else {
    Dates { first: latest, stride: -period, size: -periods }
  }
}

fn one_key() {
  check_daily(
    "one key",
    target: middle,
    key_for: (_, _) => 0,
    shift_on: date => Shift { key: 0, date, change: 1 },
    fate_of: item => :carried(0, dates_between(item, middle, 1)),
  )
}

fn separate_keys() {
  check_daily(
    "many keys",
    target: middle,
    key_for: (_, draw) => draw % many_keys,
    shift_on: date => Shift { key: date % many_keys, date, change: 1 },
    fate_of: item => :carried(item.key, dates_between(item, middle, many_keys)),
  )
}

fn chain_of_merges() {
  check_daily(
    "a chain of merges",
    target: count,
    key_for: (_, draw) => draw,
    shift_on: date => Shift { key: date, date, change: 1, move: :merged_into(date + 1) },
    fate_of: item => if item.date < item.key {
      :carried(count, Dates { first: item.key, stride: 1, size: count - item.key })
    } else {
      :carried(item.key, Dates {})
    },
  )
}

// One thing is renumbered every day, so its key is always the date plus 1. Other things have keys
// near that, and are stranded if it has their key at some time on their way.
fn chain_of_renames() {
  check_daily(
    "a chain of renames",
    target: middle,
    key_for: (date, draw) => date - 1 + draw % 5,
    shift_on: date => Shift { key: date, date, change: 1, move: :renamed_to(date + 1) },
    fate_of: item => if item.key == item.date + 1 {
      :carried(middle + 1, dates_between(item, middle, 1))
    } else if item.date < item.key - 1 <= middle {
      :stranded(item.key - 1, :key_reused)
    } else if middle < item.key <= item.date {
      :stranded(item.key, :key_reused)
    } else {
      :carried(item.key, Dates {})
    },
  )
}

fn is_merge_day(date: Int) -> Bool { date % 17 == 0 }
fn is_one_way_day(date: Int) -> Bool { date % 13 == 0 }

fn one_way_shifts() {
  check_daily(
    "back through merges and one-way changes",
    target: -1,
    key_for: (_, draw) => draw % many_keys,
    shift_on: date => Shift {
      key: if is_merge_day(date) { many_keys + date } else { date % many_keys },
      date,
      change: if is_one_way_day(date) { 0 } else { 1 },
      move: if is_merge_day(date) { :merged_into(date % many_keys) } else { :stays },
    },
    fate_of: item => {
      dates = dates_between(item, -1, many_keys)
      for n in 0..dates.size {
        date = dates.first + n * dates.stride
        if is_merge_day(date) { return :stranded(date, :merged) }
        if is_one_way_day(date) { return :stranded(date, :irreversible) }
      }

      :carried(item.key, dates)
    },
  )
}

// Each number is renamed to the next on one date, in rising order, and has one older item.
fn renumbering_table() {
  _ = check(
    "a renumbering table",
    target: 2020,
    items: List.filled_by(count, at => Reading { key: at + 1, date: 2005, value: at }),
    shifts: List.filled_by(count, at => Shift {
      key: at + 1,
      date: 2010,
      move: :renamed_to(at + 2),
    }),
    fate_of: item => :carried(Arrival { key: item.key + 1, added: 0, received: 1 }),
    trail_of: item => [item.key - 1],
  )
}

// On one date, each even number is moved to itself, and the odd one after it is merged into it.
fn moves_to_itself() {
  _ = check(
    "a table that moves keys to themselves",
    target: 2020,
    items: List.filled_by(count, at => Reading { key: at, date: 2005, value: 0 }),
    shifts: List.filled_by(count, at => Shift {
      key: at,
      date: 2010,
      change: at,
      move: :merged_into(at - at % 2),
    }),
    fate_of: item => :carried(Arrival {
      key: item.key - item.key % 2,
      added: item.key,
      received: 1,
    }),
    trail_of: item => [item.key],
  )
}

// Each date adds 1 to one key. Every tenth date also adds 1,000 to all the keys but one, which is a
// tenth of the date.
fn price_index() {
  var rng = random.new(1)
  var items = List.filled_by(count, _ => Reading {
    key: rng.below(many_keys),
    date: rng.below(count),
    value: 0,
  })

  items[0] = Reading { key: 7, date: 0, value: 0 }
  items[1] = Reading { key: 60_000, date: 999_999, value: 0 }
  answer = check(
    "a price index",
    target: middle,
    items: items,
    shifts: List.filled_by(count, date => Shift { key: date % many_keys, date, change: 1 }),
    fate_of: indexed_fate,
    trail_of: indexed_trail,
    general: List.filled_by(count / 10, n => General { date: n * 10, change: 1000, spares: [n] }),
  )

  if answer.restated[0].value != 49_999_005 or answer.restated[1].value != -49_998_005 {
    panic("the first two items have the wrong values")
  }
}

fn indexed_fate(item: Reading) -> Fate {
  (low, high) = (min(item.date, middle), max(item.date, middle))
  own = dates_between(item, middle, many_keys).size
  indexed = high / 10 - low / 10 - (if low < item.key * 10 <= high { 1 } else { 0 })
  added = (own + indexed * 1000) * (middle - item.date).sign()
  :carried(Arrival { key: item.key, added, received: own + indexed })
}

fn indexed_trail(item: Reading) -> List<Size> {
  var trail = List<Size>()
  for date in min(item.date, middle) + 1..=max(item.date, middle) {
    if date % 10 == 0 and date / 10 != item.key { trail.push(count + date / 10) }
    if date % many_keys == item.key { trail.push(date) }
  }

  if item.date > middle { trail.reverse() }
  trail
}

// On each date, the key 0 absorbs the key with that number, and then has 1 added to it.
fn absorbed_lines() {
  absorptions =
    List.filled_by(middle, at => Shift { key: at + 1, date: at + 1, move: :absorbed_by(0) })
  _ = check(
    "back past absorptions",
    target: 0,
    items: List.filled_by(count, at => Reading { key: 0, date: at / 2 + 1, value: 0 }),
    shifts: absorptions + List.filled_by(middle, at => Shift { key: 0, date: at + 1, change: 1 }),
    fate_of: item => :carried(Arrival { key: 0, added: -item.date, received: item.date }),
    trail_of: item => List.filled_by(item.date, n => Size(middle + item.date - 1 - n)),
  )
}

fn main() {
  one_key()
  separate_keys()
  chain_of_merges()
  chain_of_renames()
  one_way_shifts()
  renumbering_table()
  moves_to_itself()
  price_index()
  absorbed_lines()
}
