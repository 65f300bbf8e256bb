// Compares the package with a plain version, which carries one item at a time across one
// date at a time, and never composes.
import random
import restate { Adjustment, GeneralAdjustment, Item, Move, Restatement, Stranded }

// With so few keys and dates, ties and reused keys are common.
type Code = a | b | c | d
type Day = Int where 0 <= it <= 6

// A value lists the changes that it has had. Negating a change undoes it, so 0 can't be undone.
type Marks = List<Int>
type Mark = Int where 0 <= it <= 9
type Record = Item<Code, Day, Marks>
type Event = Adjustment<Code, Day, Mark>
type General = GeneralAdjustment<Code, Day, Mark>

type Fate = carried(Code, Marks, List<Size>) | stopped(Size, restate.Reason)

fn new_key(event: Event) -> Code {
  match event.move {
    :stays => event.key
    :renamed_to(key) | :merged_into(key) | :absorbed_by(key) => key
  }
}

fn is_move(event: Event) -> Bool { event.move is not :stays }
fn is_move_to_itself(event: Event) -> Bool { is_move(event) and new_key(event) == event.key }
fn is_rename(event: Event) -> Bool { event.move is :renamed_to(_) or is_move_to_itself(event) }
fn is_absorption(event: Event) -> Bool { event.move is :absorbed_by(_) and not is_rename(event) }

// The positions of a date's events that pass a test, as they're listed.
fn on(date: Int, events: [Event], test: fn(Event) -> Bool) -> List<Size> {
  List
    .filled_by(events.size, at => Size(at))
    .filter(at => events[at].date == date and test(events[at]))
}

fn moves_from(key: Code, date: Int, events: [Event]) -> List<Size> {
  on(date, events, event => is_move(event) and event.key == key)
}

fn moves_to(key: Code, date: Int, events: [Event]) -> List<Size> {
  on(date, events, event => is_move(event) and new_key(event) == key)
}

fn is_moved_away(key: Code, date: Int, events: [Event]) -> Bool {
  moves_from(key, date, events).any(at => not is_move_to_itself(events[at]))
}

fn changes_to(key: Code, date: Int, events: [Event]) -> List<Size> {
  on(date, events, event => not is_move(event) and event.key == key)
}

// The changes to a key's old holder, before a date's moves.
fn changes_before(key: Code, date: Int, events: [Event]) -> List<Size> {
  if is_moved_away(key, date, events) { changes_to(key, date, events) } else { [] }
}

// The changes to whatever is under a key after them.
fn changes_after(key: Code, date: Int, events: [Event]) -> List<Size> {
  if is_moved_away(key, date, events) { [] } else { changes_to(key, date, events) }
}

fn clashes(move: Event, events: [Event]) -> Bool {
  renames = moves_to(new_key(move), move.date, events).count(at => is_rename(events[at]))
  moves_from(move.key, move.date, events).size > 1 or (is_rename(move) and renames > 1)
}

fn is_merge(move: Event, events: [Event]) -> Bool {
  if not is_rename(move) { return true }
  key = new_key(move)
  if is_move_to_itself(move) or is_moved_away(key, move.date, events) { return false }
  for date in reverse 0..move.date {
    if moves_to(key, date, events).size + changes_after(key, date, events).size > 0 { return true }
    if is_moved_away(key, date, events) { return false }
  }

  false
}

data Stop { at: Size, reason: restate.Reason }

// The events that an item receives as it goes forward across a date, in order.
fn do_date(key: Code, date: Int, events: [Event]) -> List<Size> {
  if moves_from(key, date, events).first() is some(at) {
    if clashes(events[at], events) { fail Stop { at, reason: :clash } }
    return changes_before(key, date, events)
      + [at]
      + changes_after(new_key(events[at]), date, events)
  }

  if moves_to(key, date, events).first_where(at => is_rename(events[at])) is some(at) {
    fail Stop { at, reason: :key_reused }
  }

  changes_after(key, date, events)
}

// The same, going backward.
fn undo_date(key: Code, date: Int, events: [Event]) -> List<Size> {
  // An absorption happened to the other line, but one that clashes is like any merge.
  moves = moves_to(key, date, events)
    .filter(at => not is_absorption(events[at]) or clashes(events[at], events))
  if moves.is_empty() and moves_from(key, date, events).last() is some(at) {
    fail Stop { at, reason: :key_reused }
  }

  earlier = moves.flat_map(at => changes_before(events[at].key, date, events))
  received = (earlier + moves + changes_after(key, date, events)).reversed()
  for at in received {
    event = events[at]
    if is_move(event) and clashes(event, events) { fail Stop { at, reason: :clash } }
    if is_move(event) and is_merge(event, events) { fail Stop { at, reason: :merged } }
    if event.change == 0 { fail Stop { at, reason: :irreversible } }
  }

  received
}

fn plain_fate(target: Day, record: Record, events: [Event], general: [General]) -> Fate {
  var key = record.key, value = copy record.value, received = List<Size>()
  for date in record.date + 1..=target {
    for n, one in general {
      if one.date != date or one.spares.has(key) { continue }
      value.push(one.change)
      received.push(events.size + n)
    }

    done = do_date(key, date, events) catch stop { return :stopped(stop.at, stop.reason) }
    for at in done {
      if events[at].change is some(mark) { value.push(mark) }
      key = new_key(events[at])
      received.push(at)
    }
  }

  for date in reverse target + 1..record.date + 1 {
    undone = undo_date(key, date, events) catch stop { return :stopped(stop.at, stop.reason) }
    for at in undone {
      if events[at].change is some(mark) { value.push(-mark) }
      key = events[at].key
      received.push(at)
    }

    for n, one in reverse general {
      if one.date != date or one.spares.has(key) { continue }
      if one.change == 0 { return :stopped(events.size + n, :irreversible) }
      value.push(-one.change)
      received.push(events.size + n)
    }
  }

  :carried(key, value, received)
}

fn swept(
  target: Day,
  records: [Record],
  events: [Event],
  general: [General] = [],
) -> Restatement<Code, Marks> {
  swept_by(target, records, events, general, (first, second) => first + second)
}

fn swept_by(
  target: Day,
  records: [Record],
  events: [Event],
  general: [General],
  compose: fn(Marks, Marks) -> Marks,
) -> Restatement<Code, Marks> {
  adjustments = events.map(event => Adjustment<Code, Day, Marks> {
    key: event.key,
    date: event.date,
    change: event.change.map(mark => [Int(mark)].list()),
    move: event.move,
  })

  restate.as_of(
    target,
    records,
    adjustments,
    compose,
    apply: (value, marks) => value + marks,
    reverse: marks => if marks.has(0) { none } else { marks.reversed().map(mark => -mark) },
    general: general.map(one => GeneralAdjustment<Code, Day, Marks> {
      date: one.date,
      change: [Int(one.change)],
      spares: one.spares,
    }),
  )
}

fn expect_agreement(target: Day, records: [Record], events: [Event], general: [General] = []) {
  answer = swept(target, records, events, general)
  carried = answer.restated.map(
    done => (done.item, Fate.carried(done.key, done.value, done.adjustments.list()))
  )
  stopped = answer.stranded.map(stuck => (stuck.item, Fate.stopped(stuck.adjustment, stuck.reason)))
  expected =
    List.filled_by(records.size, at => (Size(at), plain_fate(target, records[at], events, general)))
  expect carried == expected.filter(((_, fate)) => fate is :carried(_, _, _))
  expect stopped == expected.filter(((_, fate)) => fate is :stopped(_, _))
}

test "it agrees with the plain version" (target: Day, records: List<Record>, events: List<Event>) {
  expect_agreement(target, records, events)
}

fn every_record() -> List<Record> {
  Code.all.flat_map(key => List.filled_by(7, date => Record { key, date: Day(date), value: [] }))
}

fn random_event(edit rng: random.Rng) -> Event {
  other = Code.all[rng.below(4)]
  moves: [Move<Code>; 6] = [
    :stays,
    :stays,
    :renamed_to(other),
    :renamed_to(other),
    :merged_into(other),
    :absorbed_by(other),
  ]
  Event {
    key: Code.all[rng.below(4)],
    date: Day(rng.below(7)),
    change: Mark.of(rng.below(13)),
    move: moves[rng.below(6)],
  }
}

test "it agrees for every key, date and target in many histories" {
  var rng = random.new(1)
  for round in 0..300 {
    events = List.filled_by(round % 30, _ => random_event(edit rng))
    for target in 0..=6 { expect_agreement(target, every_record(), events) }
  }
}

test "going forward, only the events between an item and the target matter" {
  var rng = random.new(2)
  for round in 0..300 {
    events = List.filled_by(round % 30, _ => random_event(edit rng))
    for record in every_record() {
      target = Day(record.date + rng.below(7 - record.date))
      between = events.filter(event => record.date < event.date <= target)
      expect keys_and_values(target, record, events) == keys_and_values(target, record, between)
    }
  }
}

fn keys_and_values(target: Day, record: Record, events: [Event]) -> List<(Code, Marks)> {
  swept(target, [record], events).restated.map(done => (done.key, done.value))
}

test "an item that's carried there and back retraces its steps" (target: Day, events: List<Event>) {
  records = every_record()
  for there in swept(target, records, events).restated {
    original = records[there.item]
    answer = swept(original.date, [Record { key: there.key, date: target, value: [] }], events)
    if there.adjustments.list().last_where(at => is_absorption(events[at])) is some(last) {
      // From there on back, it has the past of the line that absorbed it.
      for back in answer.restated { expect not back.adjustments.list().has(last) }
    } else if answer.restated is [back] {
      expect back.key == original.key
      expect back.value == there.value.reversed().map(mark => -mark)
      expect back.adjustments.list() == there.adjustments.list().reversed()
    } else {
      // Only a merge or a one-way change can bar the way back, and only into the past. A move into
      // the merge's key may be named first, for its clash.
      stuck = answer.stranded[0]
      stop = events[stuck.adjustment]
      has_merge = moves_to(new_key(stop), stop.date, events).any(at => not is_rename(events[at]))
      expect original.date < target
      expect stuck.reason is :merged | :irreversible or (stuck.reason == :clash and has_merge)
    }
  }
}

test "a stop on the way makes no difference" (target: Day, events: List<Event>) {
  records = every_record()
  for direct in swept(target, records, events).restated {
    record = records[direct.item]
    for stop in min(record.date, target)..=max(record.date, target) {
      first = swept(stop, [record], events).restated[0]
      second = swept(
        target,
        [Record { key: first.key, date: stop, value: first.value }],
        events,
      ).restated[0]
      expect second.key == direct.key and second.value == direct.value
      expect first.adjustments.list() + second.adjustments.list() == direct.adjustments.list()
    }
  }
}

// What becomes of each record, leaving out the order of its adjustments. `order` lists the events.
fn outcomes(target: Day, events: [Event], order: [Size]) -> List<(Size, Code, List<Size>)> {
  swept(target, every_record(), order.map(at => events[at])).restated
    .map(done => (done.item, done.key, done.adjustments.list().map(n => order[n]).sorted()))
}

test "it doesn't matter where the changes are listed among the moves" {
  var rng = random.new(3)
  for round in 0..300 {
    events = List.filled_by(round % 30, _ => random_event(edit rng))
    listed = List.filled_by(events.size, at => Size(at))
    var order = listed.filter(at => is_move(events[at]))
    for at in listed.filter(at => not is_move(events[at])) {
      order.insert(rng.below(order.size + 1), at)
    }

    for target in 0..=6 {
      expect outcomes(target, events, order) == outcomes(target, events, listed)
    }
  }
}

test "it doesn't matter how a date's adjustments are listed" {
  var rng = random.new(4)
  for round in 0..300 {
    events = List.filled_by(round % 30, _ => random_event(edit rng))
    listed = List.filled_by(events.size, at => Size(at))
    var order = copy listed
    rng.shuffle(edit order)
    for target in 0..=6 {
      expect outcomes(target, events, order) == outcomes(target, events, listed)
    }
  }
}

test "any shuffle of numbers on one date is followed, both ways" (seed: u64) {
  var rng = random.new(seed), new_numbers = List.filled_by(1000, n => Int(n))
  rng.shuffle(edit new_numbers)
  var table = List.filled_by(1000, n => Adjustment<Int, Int, Int> {
    key: n,
    date: 2010,
    move: :renamed_to(new_numbers[n]),
  })

  rng.shuffle(edit table)
  older = List.filled_by(1000, n => Item<Int, Int, Int> { key: n, date: 2005, value: 0 })
  newer = new_numbers.map(key => Item<Int, Int, Int> { key, date: 2015, value: 0 })
  for (target, items, expected) in [(2020, older, newer), (2005, newer, older)] {
    answer = restate.as_of(target, items, table, (a, b) => a + b, (a, b) => a + b)
    expect answer.stranded.size == 0
    expect answer.restated.map(done => done.key) == expected.map(item => item.key)
  }
}

fn random_general(edit rng: random.Rng) -> General {
  spares = List.filled_by(rng.below(4), _ => Code.all[rng.below(4)])
  General { date: Day(rng.below(7)), change: Mark(rng.below(10)), spares }
}

test "it agrees with general adjustments too" (
  target: Day,
  records: List<Record>,
  events: List<Event>,
  general: List<General>,
) {
  expect_agreement(target, records, events, general)
}

test "it agrees in many histories that have general adjustments" {
  var rng = random.new(5)
  for round in 0..300 {
    events = List.filled_by(round % 20, _ => random_event(edit rng))
    general = List.filled_by(round % 13, _ => random_general(edit rng))
    for target in 0..=6 { expect_agreement(target, every_record(), events, general) }
  }
}

test "changes are only composed if a carried item receives them one straight after another" {
  var rng = random.new(6)
  for round in 0..2000 {
    events = List.filled_by(round % 20, _ => random_event(edit rng))
    general = List.filled_by(round % 13, _ => random_general(edit rng))
    records = every_record().filter(_ => rng.below(8) == 0)
    var composed = List<Marks>()
    answer = swept_by(Day(rng.below(7)), records, events, general, (first, second) => {
      composed.push(first + second)
      first + second
    })

    for run in composed {
      expect answer.restated.any(done => any at in 0..=done.value.size - run.size {
        done.value[at..at + run.size] == run
      })
    }
  }
}

fn unmarked(event: Event) -> Event {
  :absorbed_by(key) = event.move else return event
  Event { ..event, move: :merged_into(key) }
}

test "marking merges only changes the answer for items that were stranded going backward" {
  var rng = random.new(7), freed = 0
  records = every_record()
  for round in 0..300 {
    events = List.filled_by(round % 30, _ => random_event(edit rng))
    general = List.filled_by(round % 4, _ => random_general(edit rng))
    fewer_marks = events.map(event => if rng.below(4) == 0 { event } else { unmarked(event) })
    for target in 0..=6 {
      before = swept(target, records, fewer_marks, general)
      after = swept(target, records, events, general)
      for done in before.restated { expect after.restated.has(done) }
      for stuck in before.stranded {
        if records[stuck.item].date <= target { expect after.stranded.has(stuck) }
      }

      freed += after.restated.size - before.restated.size
    }
  }

  expect freed > 0
}

test "going backward, no item receives an absorption or shares a key with another" (
  target: Day,
  events: List<Event>,
) {
  records = every_record().filter(record => record.date == 6)
  restated = swept(target, records, events).restated
  for done in restated {
    expect not done.adjustments.list().any(at => is_absorption(events[at]))
    expect restated.count(other => other.key == done.key) == 1
  }
}

test "marking a merge that clashes changes nothing" {
  var rng = random.new(8)
  for round in 0..300 {
    events = List.filled_by(round % 30, _ => random_event(edit rng))
    fewer_marks = events.map(event => if clashes(event, events) { unmarked(event) } else { event })
    for target in 0..=6 {
      expect swept(target, every_record(), events) == swept(target, every_record(), fewer_marks)
    }
  }
}

test "a move of a key to itself acts as a plain change, if nothing else on its date names the key" {
  var rng = random.new(9), lone_moves = 0
  for round in 0..300 {
    events = List.filled_by(round % 30, _ => random_event(edit rng))
    general = List.filled_by(round % 4, _ => random_general(edit rng))
    var plain = copy events
    for edit move in plain {
      naming = on(move.date, events, event => event.key == move.key or new_key(event) == move.key)
      if is_move_to_itself(move) and naming.size == 1 {
        move.move = :stays
        lone_moves += 1
      }
    }

    for target in 0..=6 {
      expect swept(target, every_record(), events, general)
        == swept(target, every_record(), plain, general)
    }
  }

  expect lone_moves > 0
}
