// Compares the package with a plain version, which carries one item at a time across one
// adjustment at a time, and never composes.
import random
import restate { Adjustment, Item, Move, Restatement, Stranded }

// With so few keys and dates, ties and reused keys are common.
type Code = a | b | c | d
type Day = Int where 0 <= it <= 6

// A value lists the changes that it has had. Negating a change undoes it, so 0 can't be undone.
type Marks = List<Int>
type Mark = Int where 0 <= it <= 9
type Record = Item<Code, Day, Marks>
type Event = Adjustment<Code, Day, Mark>

type Fate = carried(Code, Marks, List<Size>) | stopped(Size, restate.Reason)

fn new_key(event: Event) -> Code {
  match event.move {
    :stays => event.key
    :renamed_to(key) | :merged_into(key) => key
  }
}

fn is_merge(event: Event, earlier: [Event]) -> Bool {
  key = new_key(event)
  if key == event.key { return false }
  latest = earlier.last_where(other => other.key == key or new_key(other) == key)
  event.move is :merged_into(_) or (latest is some(other) and new_key(other) == key)
}

// A date's moves come after the changes to the keys that they move away, and before all others.
fn part_of_day(event: Event, events: [Event]) -> Int {
  if new_key(event) != event.key { return 1 }
  is_moved = events.any(
    move => move.date == event.date and move.key == event.key and new_key(move) != move.key
  )
  if is_moved { 0 } else { 2 }
}

fn plain_fate(target: Day, record: Record, events: [Event]) -> Fate {
  order = List
    .filled_by(events.size, at => Size(at))
    .sorted_by(at => (events[at].date, part_of_day(events[at], events)))
  timeline = order.map(at => events[at])
  var key = record.key, value = copy record.value, received = List<Size>()
  for n, event in timeline {
    if not record.date < event.date <= target { continue }
    if key == event.key {
      if event.change is some(mark) { value.push(mark) }
      key = new_key(event)
      received.push(order[n])
    } else if key == new_key(event) and event.move is :renamed_to(_) {
      return :stopped(order[n], :key_reused)
    }
  }

  for n, event in reverse timeline {
    if not target < event.date <= record.date { continue }
    if key == new_key(event) {
      if is_merge(event, timeline[..n]) { return :stopped(order[n], :merged) }
      if event.change == 0 { return :stopped(order[n], :irreversible) }
      if event.change is some(mark) { value.push(-mark) }
      key = event.key
      received.push(order[n])
    } else if key == event.key {
      return :stopped(order[n], :key_reused)
    }
  }

  :carried(key, value, received)
}

fn swept(target: Day, records: [Record], events: [Event]) -> Restatement<Code, Marks> {
  adjustments = events.map(event => Adjustment<Code, Day, Marks> {
    key: event.key,
    date: event.date,
    change: event.change.map(mark => [Int(mark)].list()),
    move: event.move,
  })

  restate.as_of(
    target,
    records,
    adjustments,
    compose: (first, second) => first + second,
    apply: (value, marks) => value + marks,
    reverse: marks => if marks.has(0) { none } else { marks.reversed().map(mark => -mark) },
  )
}

fn expect_agreement(target: Day, records: [Record], events: [Event]) {
  answer = swept(target, records, events)
  carried = answer.restated.map(
    done => (done.item, Fate.carried(done.key, done.value, done.adjustments.list()))
  )
  stopped = answer.stranded.map(stuck => (stuck.item, Fate.stopped(stuck.adjustment, stuck.reason)))
  expected = List.filled_by(records.size, at => (Size(at), plain_fate(target, records[at], events)))
  expect carried == expected.filter(((_, fate)) => fate is :carried(_, _, _))
  expect stopped == expected.filter(((_, fate)) => fate is :stopped(_, _))
}

test "it agrees with the plain version" (target: Day, records: List<Record>, events: List<Event>) {
  expect_agreement(target, records, events)
}

fn every_record() -> List<Record> {
  Code.all.flat_map(key => List.filled_by(7, date => Record { key, date: Day(date), value: [] }))
}

fn random_event(edit rng: random.Rng) -> Event {
  other = Code.all[rng.below(4)]
  moves: [Move<Code>; 5] = [
    :stays,
    :stays,
    :renamed_to(other),
    :renamed_to(other),
    :merged_into(other),
  ]
  Event {
    key: Code.all[rng.below(4)],
    date: Day(rng.below(7)),
    change: Mark.of(rng.below(13)),
    move: moves[rng.below(5)],
  }
}

test "it agrees for every key, date and target in many histories" {
  var rng = random.new(1)
  for round in 0..300 {
    events = List.filled_by(round % 30, _ => random_event(edit rng))
    for target in 0..=6 { expect_agreement(target, every_record(), events) }
  }
}

test "going forward, only the events between an item and the target matter" {
  var rng = random.new(2)
  for round in 0..300 {
    events = List.filled_by(round % 30, _ => random_event(edit rng))
    for record in every_record() {
      target = Day(record.date + rng.below(7 - record.date))
      between = events.filter(event => record.date < event.date <= target)
      expect keys_and_values(target, record, events) == keys_and_values(target, record, between)
    }
  }
}

fn keys_and_values(target: Day, record: Record, events: [Event]) -> List<(Code, Marks)> {
  swept(target, [record], events).restated.map(done => (done.key, done.value))
}

test "an item that's carried there and back retraces its steps" (target: Day, events: List<Event>) {
  records = every_record()
  for there in swept(target, records, events).restated {
    original = records[there.item]
    answer = swept(original.date, [Record { key: there.key, date: target, value: [] }], events)
    if answer.restated is [back] {
      expect back.key == original.key
      expect back.value == there.value.reversed().map(mark => -mark)
      expect back.adjustments.list() == there.adjustments.list().reversed()
    } else {
      // Only a merge or a one-way change can bar the way back, and only into the past.
      expect original.date < target and answer.stranded[0].reason is :merged | :irreversible
    }
  }
}

test "a stop on the way makes no difference" (target: Day, events: List<Event>) {
  records = every_record()
  for direct in swept(target, records, events).restated {
    record = records[direct.item]
    for stop in min(record.date, target)..=max(record.date, target) {
      first = swept(stop, [record], events).restated[0]
      second = swept(
        target,
        [Record { key: first.key, date: stop, value: first.value }],
        events,
      ).restated[0]
      expect second.key == direct.key and second.value == direct.value
      expect first.adjustments.list() + second.adjustments.list() == direct.adjustments.list()
    }
  }
}

// What becomes of each record, leaving out the order of its adjustments. `order` lists the events.
fn outcomes(target: Day, events: [Event], order: [Size]) -> List<(Size, Code, List<Size>)> {
  swept(target, every_record(), order.map(at => events[at])).restated
    .map(done => (done.item, done.key, done.adjustments.list().map(n => order[n]).sorted()))
}

test "it doesn't matter where the changes are listed among the moves" {
  var rng = random.new(3)
  for round in 0..300 {
    events = List.filled_by(round % 30, _ => random_event(edit rng))
    listed = List.filled_by(events.size, at => Size(at))
    var order = listed.filter(at => new_key(events[at]) != events[at].key)
    for at in listed.filter(at => new_key(events[at]) == events[at].key) {
      order.insert(rng.below(order.size + 1), at)
    }

    for target in 0..=6 {
      expect outcomes(target, events, order) == outcomes(target, events, listed)
    }
  }
}

test "it doesn't matter how a date's adjustments are listed" {
  var rng = random.new(4)
  for round in 0..300 {
    events = List.filled_by(round % 30, _ => random_event(edit rng))
    listed = List.filled_by(events.size, at => Size(at))
    var order = copy listed
    rng.shuffle(edit order)
    for target in 0..=6 {
      expect outcomes(target, events, order) == outcomes(target, events, listed)
    }
  }
}

test "any shuffle of numbers on one date is followed, both ways" (seed: u64) {
  var rng = random.new(seed), new_numbers = List.filled_by(1000, n => Int(n))
  rng.shuffle(edit new_numbers)
  var table = List.filled_by(1000, n => Adjustment<Int, Int, Int> {
    key: n,
    date: 2010,
    move: :renamed_to(new_numbers[n]),
  })

  rng.shuffle(edit table)
  older = List.filled_by(1000, n => Item<Int, Int, Int> { key: n, date: 2005, value: 0 })
  newer = new_numbers.map(key => Item<Int, Int, Int> { key, date: 2015, value: 0 })
  for (target, items, expected) in [(2020, older, newer), (2005, newer, older)] {
    answer = restate.as_of(target, items, table, (a, b) => a + b, (a, b) => a + b)
    expect answer.stranded.size == 0
    expect answer.restated.map(done => done.key) == expected.map(item => item.key)
  }
}
