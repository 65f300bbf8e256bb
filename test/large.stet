// Restates a million items across a million adjustments, in histories of several shapes.
// It checks what becomes of every item, and prints the times. Carrying each item on its own would
// take hours.
import random
import restate { Adjustment, GeneralAdjustment, Item, Reason, Restated }

const count = 1_000_000
const middle = count / 2
const many_keys = 100_000

// Listing every long trail would take hours too, so those are sampled.
const longest_short_trail = 20
const sample_interval = 50_000

type Reading = Item<Int, Int, Int>

// There's one shift for each date. It adds 1, or else it adds 0 and can't be reversed.
type Shift = Adjustment<Int, Int, Int>

// The dates of the shifts that an item receives. The stride is negative if it goes backward.
data Dates { first: Int = 0, stride: Int = 0, size: Int = 0 }

// An item is carried to a key, or is stranded at the shift with some date.
type Fate = carried(Int, Dates) | stranded(Int, Reason)

data Overflow {}

fn add(a: Int, b: Int) -> Int { a.checked_add(b) else fail Overflow {} }

fn negate(change: Int) -> Int? {
  if change == 0 { none } else { change.checked_mul(-1) }
}

// `key_for` is given an item's date and a random number below `count`.
fn check(
  title: Str,
  target: Int,
  key_for: fn(Int, Int) -> Int,
  shift_on: fn(Int) -> Shift,
  fate_of: fn(Reading) -> Fate,
) {
  var rng = random.new(1)
  items = List.filled_by(count, at => {
    date = rng.below(count)
    Reading { key: key_for(date, rng.below(count)), date, value: at }
  })

  var shifts = List.filled_by(count, shift_on)
  rng.shuffle(edit shifts)

  began = Clock.monotonic()
  answer = restate.as_of(target, items, shifts, add, add, negate)
  Console.print("{title}: {(Clock.monotonic() - began).ms()} ms, {answer.stranded.size} stranded")

  var restated = 0, stranded = 0
  for at, item in items {
    match fate_of(item) {
      :carried(key, dates) => {
        done = answer.restated[restated]
        restated += 1
        if done.item != at { panic("item {at} should be the next that's restated") }
        if done.key != key { panic("item {at} has the wrong key") }
        if done.value != at + dates.size * dates.stride.sign() {
          panic("item {at} has the wrong value")
        }

        if not has_received(done, dates, shifts) { panic("item {at} has the wrong adjustments") }
      }
      :stranded(date, reason) => {
        stuck = answer.stranded[stranded]
        stranded += 1
        if stuck.item != at { panic("item {at} should be the next that's stranded") }
        if shifts[stuck.adjustment].date != date {
          panic("item {at} stops at the wrong adjustment")
        }

        if stuck.reason != reason { panic("item {at} stops for the wrong reason") }
      }
    }
  }

  if answer.restated.size + answer.stranded.size != count { panic("there are too many results") }
}

fn has_received(done: Restated<Int, Int>, dates: Dates, shifts: [Shift]) -> Bool {
  if dates.size > longest_short_trail and done.item % sample_interval != 0 {
    return not done.adjustments.is_empty()
  }

  done.adjustments.list().map(at => shifts[at].date)
    == List.filled_by(dates.size, n => dates.first + n * dates.stride)
}

// The dates between an item and the target that are its key plus a multiple of `period`.
fn dates_between(item: Reading, target: Int, period: Int) -> Dates {
  latest = item.date - (item.date - item.key).floor_mod(period)
  periods = (target - latest).floor_div(period)
  if periods >= 0 {
    Dates { first: latest + period, stride: period, size: periods }
  } else {
    Dates { first: latest, stride: -period, size: -periods }
  }
}

fn one_key() {
  check(
    "one key",
    target: middle,
    key_for: (_, _) => 0,
    shift_on: date => Shift { key: 0, date, change: 1 },
    fate_of: item => :carried(0, dates_between(item, middle, 1)),
  )
}

fn separate_keys() {
  check(
    "many keys",
    target: middle,
    key_for: (_, draw) => draw % many_keys,
    shift_on: date => Shift { key: date % many_keys, date, change: 1 },
    fate_of: item => :carried(item.key, dates_between(item, middle, many_keys)),
  )
}

fn chain_of_merges() {
  check(
    "a chain of merges",
    target: count,
    key_for: (_, draw) => draw,
    shift_on: date => Shift { key: date, date, change: 1, move: :merged_into(date + 1) },
    fate_of: item => if item.date < item.key {
      :carried(count, Dates { first: item.key, stride: 1, size: count - item.key })
    } else {
      :carried(item.key, Dates {})
    },
  )
}

// One thing is renumbered every day, so its key is always the date plus 1. Other things have keys
// near that, and are stranded if it has their key at some time on their way.
fn chain_of_renames() {
  check(
    "a chain of renames",
    target: middle,
    key_for: (date, draw) => date - 1 + draw % 5,
    shift_on: date => Shift { key: date, date, change: 1, move: :renamed_to(date + 1) },
    fate_of: item => if item.key == item.date + 1 {
      :carried(middle + 1, dates_between(item, middle, 1))
    } else if item.date < item.key - 1 <= middle {
      :stranded(item.key - 1, :key_reused)
    } else if middle < item.key <= item.date {
      :stranded(item.key, :key_reused)
    } else {
      :carried(item.key, Dates {})
    },
  )
}

fn is_merge_day(date: Int) -> Bool { date % 17 == 0 }
fn is_one_way_day(date: Int) -> Bool { date % 13 == 0 }

fn one_way_shifts() {
  check(
    "back through merges and one-way changes",
    target: -1,
    key_for: (_, draw) => draw % many_keys,
    shift_on: date => Shift {
      key: if is_merge_day(date) { many_keys + date } else { date % many_keys },
      date,
      change: if is_one_way_day(date) { 0 } else { 1 },
      move: if is_merge_day(date) { :merged_into(date % many_keys) } else { :stays },
    },
    fate_of: item => {
      dates = dates_between(item, -1, many_keys)
      for n in 0..dates.size {
        date = dates.first + n * dates.stride
        if is_merge_day(date) { return :stranded(date, :merged) }
        if is_one_way_day(date) { return :stranded(date, :irreversible) }
      }

      :carried(item.key, dates)
    },
  )
}

// Each number is renamed to the next on one date, in rising order, and has one older item.
fn renumbering_table() {
  items = List.filled_by(count, at => Reading { key: at + 1, date: 2005, value: at })
  table = List.filled_by(count, at => Shift { key: at + 1, date: 2010, move: :renamed_to(at + 2) })

  began = Clock.monotonic()
  answer = restate.as_of(2020, items, table, add, add, negate)
  Console.print("a renumbering table: {(Clock.monotonic() - began).ms()} ms")

  if answer.restated.size != count { panic("every item should be restated") }
  for at, done in answer.restated {
    if done.item != at
        or done.key != at + 2
        or done.value != at
        or done.adjustments.list() != [at] {
      panic("item {at} should take just its own rename")
    }
  }
}

// On one date, each even number is moved to itself, and the odd one after it is merged into it.
fn moves_to_itself() {
  items = List.filled_by(count, at => Reading { key: at, date: 2005, value: 0 })
  table = List.filled_by(count, at => Shift {
    key: at,
    date: 2010,
    change: at,
    move: :merged_into(at - at % 2),
  })

  began = Clock.monotonic()
  answer = restate.as_of(2020, items, table, add, add, negate)
  Console.print("a table that moves keys to themselves: {(Clock.monotonic() - began).ms()} ms")

  if answer.restated.size != count { panic("every item should be restated") }
  for at, done in answer.restated {
    if done.item != at
        or done.key != at - at % 2
        or done.value != at
        or done.adjustments.list() != [at] {
      panic("item {at} should take just its own move")
    }
  }
}

// Every tenth date also adds 1,000 to all the keys but one, which is a tenth of the date.
fn price_index() {
  var rng = random.new(1)
  var items = List.filled_by(count, _ => Reading {
    key: rng.below(many_keys),
    date: rng.below(count),
    value: 0,
  })

  items[0] = Reading { key: 7, date: 0, value: 0 }
  items[1] = Reading { key: 60_000, date: 999_999, value: 0 }
  shifts = List.filled_by(count, date => Shift { key: date % many_keys, date, change: 1 })
  index = List.filled_by(count / 10, n => GeneralAdjustment<Int, Int, Int> {
    date: n * 10,
    change: 1000,
    spares: [n],
  })

  began = Clock.monotonic()
  answer = restate.as_of(middle, items, shifts, add, add, negate, general: index)
  Console.print("a price index: {(Clock.monotonic() - began).ms()} ms")

  if answer.restated.size != count { panic("every item should be restated") }
  if answer.restated[0].value != 49_999_005 or answer.restated[1].value != -49_998_005 {
    panic("the first two items have the wrong values")
  }

  for at, done in answer.restated {
    item = items[at]
    (low, high) = (min(item.date, middle), max(item.date, middle))
    own = dates_between(item, middle, many_keys)
    indexed = high / 10 - low / 10 - (if low < item.key * 10 <= high { 1 } else { 0 })
    if done.item != at
        or done.key != item.key
        or done.value != (own.size + indexed * 1000) * (middle - item.date).sign() {
      panic("item {at} has the wrong key or value")
    }

    if indexed > longest_short_trail and at % sample_interval != 0 { continue }
    var expected = List<Size>()
    for date in low + 1..=high {
      if date % 10 == 0 and date / 10 != item.key { expected.push(count + date / 10) }
      if date % many_keys == item.key { expected.push(date) }
    }

    if item.date > middle { expected.reverse() }
    if done.adjustments.list() != expected { panic("item {at} has the wrong adjustments") }
  }
}

// On each date, the key 0 absorbs the key with that number, and then has 1 added to it.
fn absorbed_lines() {
  items = List.filled_by(count, at => Reading { key: 0, date: at / 2 + 1, value: 0 })
  shifts = List.filled_by(middle, at => Shift { key: at + 1, date: at + 1, move: :absorbed_by(0) })
    + List.filled_by(middle, at => Shift { key: 0, date: at + 1, change: 1 })

  began = Clock.monotonic()
  answer = restate.as_of(0, items, shifts, add, add, negate)
  Console.print("back past absorptions: {(Clock.monotonic() - began).ms()} ms")

  if answer.restated.size != count { panic("every item should be restated") }
  for at, done in answer.restated {
    date = items[at].date
    if done.item != at or done.key != 0 or done.value != -date {
      panic("item {at} has the wrong key or value")
    }

    if date > longest_short_trail and at % sample_interval != 0 { continue }
    if done.adjustments.list() != List.filled_by(date, n => Size(middle + date - 1 - n)) {
      panic("item {at} has the wrong adjustments")
    }
  }
}

fn main() {
  one_key()
  separate_keys()
  chain_of_merges()
  chain_of_renames()
  one_way_shifts()
  renumbering_table()
  moves_to_itself()
  price_index()
  absorbed_lines()
}
