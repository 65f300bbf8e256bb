// Helpers for worked cases. Each adjustment is named by a letter, and is dated 2010 unless another
// year is given.
import restate { Adjustment, GeneralAdjustment, Item, Move }

// `linear(times, plus, over)` takes x to (x * times + plus) / over. `one_way` multiplies by 10, but
// has no reverse. `faulty` has none either, and fails the call if it's composed or applied.
pub type Change = linear(Int, Int, Int) | one_way | faulty

pub data Fault {}

pub fn plus(n: Int) -> Change { :linear(1, n, 1) }
pub fn times(n: Int) -> Change { :linear(n, 0, 1) }

// Writes a digit after a value's others, so that a result spells out what was applied.
pub fn digit(n: Int) -> Change { :linear(10, n, 1) }

fn terms_of(change: Change) -> (Int, Int, Int) {
  match change {
    :linear(a, b, c) => (a, b, c)
    :one_way => (10, 0, 1)
    :faulty => fail Fault {}
  }
}

fn compose(first: Change, second: Change) -> Change {
  (a, b, c) = terms_of(first)
  (d, e, f) = terms_of(second)
  :linear(a * d, b * d + e * c, c * f)
}

fn apply(value: Int, change: Change) -> Int {
  (a, b, c) = terms_of(change)

  // Rounding could hide changes that were undone in the wrong order.
  expect (value * a + b) % c == 0
  (value * a + b) / c
}

fn undo(change: Change) -> Change? {
  if change is :linear(a, b, c) { :linear(c, -b, a) } else { none }
}

pub type Entry =
  | ordinary(Adjustment<Text, Int, Change>)
  | general(GeneralAdjustment<Text, Int, Change>)

pub fn own(key: Str, change: Change, date: Int = 2010) -> Entry {
  :ordinary(Adjustment { key, date, change })
}

pub fn moved(key: Str, move: Move<Text>, date: Int = 2010, change: Change? = none) -> Entry {
  :ordinary(Adjustment { key, date, change, move })
}

pub fn for_all(change: Change, date: Int = 2010, spares: [Text] = []) -> Entry {
  :general(GeneralAdjustment { date, change, spares })
}

// Describes what becomes of these items, which each have a key, a value and a date.
pub fn fates(target: Int, items: [(Str, Int, Int)], entries: [(Str, Entry)]) -> List<Text> {
  adjustments =
    entries.filter_map(((_, entry)) => if entry is :ordinary(one) { some(one) } else { none })
  general =
    entries.filter_map(((_, entry)) => if entry is :general(one) { some(one) } else { none })
  names = entries.sorted_by(((_, entry)) => entry is :general(_)).map(((name, _)) => name)
  records = items.map(((key, value, date)) => Item<Text, Int, Int> { key, date, value })
  answer = restate.as_of(target, records, adjustments, compose, apply, undo, general)
  var lines: List<Text> = List.filled(items.size, "")
  for done in answer.restated {
    received = done.adjustments.list().map(at => names[at]).join(", ")
    lines[done.item].add("{done.key} {done.value} by [{received}]")
  }

  for stuck in answer.stranded {
    lines[stuck.item].add("{stuck.reason.name} at {names[stuck.adjustment]}")
  }

  lines
}

pub fn forward(
  key: Str,
  value: Int,
  entries: [(Str, Entry)],
  dated: Int = 2005,
  target: Int = 2020,
) -> Text {
  fates(target, [(key, value, dated)], entries)[0]
}

pub fn backward(
  key: Str,
  value: Int,
  entries: [(Str, Entry)],
  dated: Int = 2015,
  target: Int = 2005,
) -> Text {
  fates(target, [(key, value, dated)], entries)[0]
}
