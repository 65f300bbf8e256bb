// A plain version of the package, which carries one item at a time across one date at a time, and
// never composes. It calls none of the package's code. properties.tests compares the two.
import restate
import ./histories { Code, Day, Event, General, Marks, Record }

pub type Fate = carried(Code, Marks, List<Size>) | stopped(Size, restate.Reason)

pub fn new_key(event: Event) -> Code {
  match event.move {
    :stays => event.key
    :renamed_to(key) | :merged_into(key) | :absorbed_by(key) => key
  }
}

fn is_move(event: Event) -> Bool { event.move is not :stays }
pub fn is_move_to_itself(event: Event) -> Bool { is_move(event) and new_key(event) == event.key }
pub fn is_rename(event: Event) -> Bool { event.move is :renamed_to(_) or is_move_to_itself(event) }

pub fn is_absorption(event: Event) -> Bool {
  event.move is :absorbed_by(_) and not is_rename(event)
}

// The positions of a date's events that pass a test, as they're listed.
pub fn on(date: Int, events: [Event], test: fn(Event) -> Bool) -> List<Size> {
  List
    .filled_by(events.size, at => Size(at))
    .filter(at => events[at].date == date and test(events[at]))
}

fn moves_from(key: Code, date: Int, events: [Event]) -> List<Size> {
  on(date, events, event => is_move(event) and event.key == key)
}

pub fn moves_to(key: Code, date: Int, events: [Event]) -> List<Size> {
  on(date, events, event => is_move(event) and new_key(event) == key)
}

fn is_moved_away(key: Code, date: Int, events: [Event]) -> Bool {
  moves_from(key, date, events).any(at => not is_move_to_itself(events[at]))
}

fn changes_to(key: Code, date: Int, events: [Event]) -> List<Size> {
  on(date, events, event => not is_move(event) and event.key == key)
}

// The changes to a key's old holder, before a date's moves.
fn changes_before(key: Code, date: Int, events: [Event]) -> List<Size> {
  if is_moved_away(key, date, events) { changes_to(key, date, events) } else { [] }
}

// The changes to whatever is under a key after them.
fn changes_after(key: Code, date: Int, events: [Event]) -> List<Size> {
  if is_moved_away(key, date, events) { [] } else { changes_to(key, date, events) }
}

pub fn clashes(move: Event, events: [Event]) -> Bool {
  renames = moves_to(new_key(move), move.date, events).count(at => is_rename(events[at]))
  moves_from(move.key, move.date, events).size > 1 or (is_rename(move) and renames > 1)
}

fn is_merge(move: Event, events: [Event]) -> Bool {
  if not is_rename(move) { return true }
  key = new_key(move)
  if is_move_to_itself(move) or is_moved_away(key, move.date, events) { return false }
  for date in reverse 0..move.date {
    if moves_to(key, date, events).size + changes_after(key, date, events).size > 0 { return true }
    if is_moved_away(key, date, events) { return false }
  }

  false
}

data Stop { at: Size, reason: restate.Reason }

// The events that an item receives as it goes forward across a date, in order.
fn do_date(key: Code, date: Int, events: [Event]) -> List<Size> {
  if moves_from(key, date, events).first() is some(at) {
    if clashes(events[at], events) { fail Stop { at, reason: :clash } }
    return changes_before(key, date, events)
      + [at]
      + changes_after(new_key(events[at]), date, events)
  }

  if moves_to(key, date, events).first_where(at => is_rename(events[at])) is some(at) {
    fail Stop { at, reason: :key_reused }
  }

  changes_after(key, date, events)
}

// The same, going backward.
fn undo_date(key: Code, date: Int, events: [Event]) -> List<Size> {
  // An absorption happened to the other line, but one that clashes is like any merge.
  moves = moves_to(key, date, events)
    .filter(at => not is_absorption(events[at]) or clashes(events[at], events))
  if moves.is_empty() and moves_from(key, date, events).last() is some(at) {
    fail Stop { at, reason: :key_reused }
  }

  earlier = moves.flat_map(at => changes_before(events[at].key, date, events))
  received = (earlier + moves + changes_after(key, date, events)).reversed()
  for at in received {
    event = events[at]
    if is_move(event) and clashes(event, events) { fail Stop { at, reason: :clash } }
    if is_move(event) and is_merge(event, events) { fail Stop { at, reason: :merged } }
    if event.change == 0 { fail Stop { at, reason: :irreversible } }
  }

  received
}

pub fn plain_fate(target: Day, record: Record, events: [Event], general: [General]) -> Fate {
  var key = record.key, value = copy record.value, received = List<Size>()
  for date in record.date + 1..=target {
    for n, one in general {
      if one.date != date or one.spares.has(key) { continue }
      value.push(one.change)
      received.push(events.size + n)
    }

    done = do_date(key, date, events) catch stop { return :stopped(stop.at, stop.reason) }
    for at in done {
      if events[at].change is some(mark) { value.push(mark) }
      key = new_key(events[at])
      received.push(at)
    }
  }

  for date in reverse target + 1..record.date + 1 {
    undone = undo_date(key, date, events) catch stop { return :stopped(stop.at, stop.reason) }
    for at in undone {
      if events[at].change is some(mark) { value.push(-mark) }
      key = events[at].key
      received.push(at)
    }

    for n, one in reverse general {
      if one.date != date or one.spares.has(key) { continue }
      if one.change == 0 { return :stopped(events.size + n, :irreversible) }
      value.push(-one.change)
      received.push(events.size + n)
    }
  }

  :carried(key, value, received)
}
