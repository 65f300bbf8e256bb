// What has to hold in any history: that the package agrees with the plain version, and rules that
// compare two calls.
import random
import restate { Adjustment, Item }
import ./histories {
  Code, Day, Event, General, History, Marks, Record, every_record, swept, swept_by,
}
import ./model {
  Fate, clashes, is_absorption, is_move_to_itself, is_rename, moves_to, new_key, on, plain_fate,
}

fn expect_agreement(target: Day, records: [Record], events: [Event], general: [General] = []) {
  answer = swept(target, records, events, general)
  carried = answer.restated.map(
    done => (done.item, Fate.carried(done.key, done.value, done.adjustments.list()))
  )
  stopped = answer.stranded.map(stuck => (stuck.item, Fate.stopped(stuck.adjustment, stuck.reason)))
  expected =
    List.filled_by(records.size, at => (Size(at), plain_fate(target, records[at], events, general)))
  expect carried == expected.filter(((_, fate)) => fate is :carried(_, _, _))
  expect stopped == expected.filter(((_, fate)) => fate is :stopped(_, _))
}

test "it agrees with the plain version" (target: Day, records: List<Record>, events: List<Event>) {
  expect_agreement(target, records, events)
}

test "it agrees with general adjustments too" (
  target: Day,
  records: List<Record>,
  events: List<Event>,
  general: List<General>,
) {
  expect_agreement(target, records, events, general)
}

test "it agrees for every key, date and target in many histories" {
  var rng = random.new(1)
  for History { events, .. } in histories.draw(edit rng) {
    for target in 0..=6 { expect_agreement(target, every_record(), events) }
  }
}

test "it agrees in many histories that have general adjustments" {
  var rng = random.new(5)
  for History { events, general } in histories.draw(edit rng, events_below: 20, general_below: 13) {
    for target in 0..=6 { expect_agreement(target, every_record(), events, general) }
  }
}

fn keys_and_values(target: Day, record: Record, events: [Event]) -> List<(Code, Marks)> {
  swept(target, [record], events).restated.map(done => (done.key, done.value))
}

test "going forward, only the events between an item and the target matter" {
  var rng = random.new(2)
  for History { events, .. } in histories.draw(edit rng) {
    for record in every_record() {
      target = Day(record.date + rng.below(7 - record.date))
      between = events.filter(event => record.date < event.date <= target)
      expect keys_and_values(target, record, events) == keys_and_values(target, record, between)
    }
  }
}

test "an item that's carried there and back retraces its steps" (target: Day, events: List<Event>) {
  records = every_record()
  for there in swept(target, records, events).restated {
    original = records[there.item]
    answer = swept(original.date, [Record { key: there.key, date: target, value: [] }], events)
    if there.adjustments.list().last_where(at => is_absorption(events[at])) is some(last) {
      // From there on back, it has the past of the line that absorbed it.
      for back in answer.restated { expect not back.adjustments.list().has(last) }
    } else if answer.restated is [back] {
      expect back.key == original.key
      expect back.value == there.value.reversed().map(mark => -mark)
      expect back.adjustments.list() == there.adjustments.list().reversed()
    } else {
      // Only a merge or a one-way change can bar the way back, and only into the past. A move into
      // the merge's key may be named first, for its clash.
      stuck = answer.stranded[0]
      stop = events[stuck.adjustment]
      has_merge = moves_to(new_key(stop), stop.date, events).any(at => not is_rename(events[at]))
      expect original.date < target
      expect stuck.reason is :merged | :irreversible or (stuck.reason == :clash and has_merge)
    }
  }
}

test "a stop on the way makes no difference" (target: Day, events: List<Event>) {
  records = every_record()
  for direct in swept(target, records, events).restated {
    record = records[direct.item]
    for stop in min(record.date, target)..=max(record.date, target) {
      first = swept(stop, [record], events).restated[0]
      second = swept(
        target,
        [Record { key: first.key, date: stop, value: first.value }],
        events,
      ).restated[0]
      expect second.key == direct.key and second.value == direct.value
      expect first.adjustments.list() + second.adjustments.list() == direct.adjustments.list()
    }
  }
}

// What becomes of each record, leaving out the order of its adjustments. `order` lists the events.
fn outcomes(target: Day, events: [Event], order: [Size]) -> List<(Size, Code, List<Size>)> {
  swept(target, every_record(), order.map(at => events[at])).restated
    .map(done => (done.item, done.key, done.adjustments.list().map(n => order[n]).sorted()))
}

test "it doesn't matter how a date's adjustments are listed" {
  var rng = random.new(each(3, 4))
  for History { events, .. } in histories.draw(edit rng) {
    listed = List.filled_by(events.size, at => Size(at))
    var order = copy listed
    rng.shuffle(edit order)
    for target in 0..=6 {
      expect outcomes(target, events, order) == outcomes(target, events, listed)
    }
  }
}

test "any shuffle of numbers on one date is followed, both ways" (seed: u64) {
  var rng = random.new(seed), new_numbers = List.filled_by(1000, n => Int(n))
  rng.shuffle(edit new_numbers)
  var table = List.filled_by(1000, n => Adjustment<Int, Int, Int> {
    key: n,
    date: 2010,
    move: :renamed_to(new_numbers[n]),
  })

  rng.shuffle(edit table)
  older = List.filled_by(1000, n => Item<Int, Int, Int> { key: n, date: 2005, value: 0 })
  newer = new_numbers.map(key => Item<Int, Int, Int> { key, date: 2015, value: 0 })
  for (target, items, expected) in [(2020, older, newer), (2005, newer, older)] {
    answer = restate.as_of(target, items, table, (a, b) => a + b, (a, b) => a + b)
    expect answer.stranded.size == 0
    expect answer.restated.map(done => done.key) == expected.map(item => item.key)
  }
}

test "changes are only composed if a carried item receives them one straight after another" {
  var rng = random.new(6)
  for History { events, general } in histories.draw(
    edit rng,
    count: 2000,
    events_below: 20,
    general_below: 13,
  ) {
    records = every_record().filter(_ => rng.below(8) == 0)
    var composed = List<Marks>()
    answer = swept_by(Day(rng.below(7)), records, events, general, (first, second) => {
      composed.push(first + second)
      first + second
    })

    for run in composed {
      expect answer.restated.any(done => any at in 0..=done.value.size - run.size {
        done.value[at..at + run.size] == run
      })
    }
  }
}

test "going backward, no item receives an absorption or shares a key with another" (
  target: Day,
  events: List<Event>,
) {
  records = every_record().filter(record => record.date == 6)
  restated = swept(target, records, events).restated
  for done in restated {
    expect not done.adjustments.list().any(at => is_absorption(events[at]))
    expect restated.count(other => other.key == done.key) == 1
  }
}

fn unmarked(event: Event) -> Event {
  :absorbed_by(key) = event.move else return event
  Event { ..event, move: :merged_into(key) }
}

test "marking merges only changes the answer for items that were stranded going backward" {
  var rng = random.new(7), freed = 0
  records = every_record()
  for History { events, general } in histories.draw(edit rng, general_below: 4) {
    fewer_marks = events.map(event => if rng.below(4) == 0 { event } else { unmarked(event) })
    for target in 0..=6 {
      before = swept(target, records, fewer_marks, general)
      after = swept(target, records, events, general)
      for done in before.restated { expect after.restated.has(done) }
      for stuck in before.stranded {
        if records[stuck.item].date <= target { expect after.stranded.has(stuck) }
      }

      freed += after.restated.size - before.restated.size
    }
  }

  expect freed > 0
}

test "marking a merge that clashes changes nothing" {
  var rng = random.new(8)
  for History { events, .. } in histories.draw(edit rng) {
    fewer_marks = events.map(event => if clashes(event, events) { unmarked(event) } else { event })
    for target in 0..=6 {
      expect swept(target, every_record(), events) == swept(target, every_record(), fewer_marks)
    }
  }
}

test "a move of a key to itself acts as a plain change, if nothing else on its date names the key" {
  var rng = random.new(9), lone_moves = 0
  for History { events, general } in histories.draw(edit rng, general_below: 4) {
    var plain = copy events
    for edit move in plain {
      naming = on(move.date, events, event => event.key == move.key or new_key(event) == move.key)
      if is_move_to_itself(move) and naming.size == 1 {
        move.move = :stays
        lone_moves += 1
      }
    }

    for target in 0..=6 {
      expect swept(target, every_record(), events, general)
        == swept(target, every_record(), plain, general)
    }
  }

  expect lone_moves > 0
}
