// Small, crowded histories for the properties, and the call that restates one.
import random
import restate { Adjustment, GeneralAdjustment, Item, Move, Restatement }

// With so few keys and dates, ties and reused keys are common.
pub type Code = a | b | c | d
pub type Day = Int where 0 <= it <= 6

// A value lists the changes that it has had. Negating a change undoes it, so 0 can't be undone.
pub type Marks = List<Int>
pub type Mark = Int where 0 <= it <= 9
pub type Record = Item<Code, Day, Marks>
pub type Event = Adjustment<Code, Day, Mark>
pub type General = GeneralAdjustment<Code, Day, Mark>

pub data History { events: List<Event>, general: List<General> }

// Draws histories of each size that's below both limits in turn. By default, they have no general
// adjustments.
pub fn draw(
  edit rng: random.Rng,
  count: Size = 300,
  events_below: Size = 30,
  general_below: Size = 1,
) -> List<History> {
  List.filled_by(count, round => History {
    events: List.filled_by(round % events_below, _ => random_event(edit rng)),
    general: List.filled_by(round % general_below, _ => random_general(edit rng)),
  })
}

fn random_event(edit rng: random.Rng) -> Event {
  other = Code.all[rng.below(4)]
  moves: [Move<Code>; 6] = [
    :stays,
    :stays,
    :renamed_to(other),
    :renamed_to(other),
    :merged_into(other),
    :absorbed_by(other),
  ]
  Event {
    key: Code.all[rng.below(4)],
    date: Day(rng.below(7)),
    change: Mark.of(rng.below(13)),
    move: moves[rng.below(6)],
  }
}

fn random_general(edit rng: random.Rng) -> General {
  spares = List.filled_by(rng.below(4), _ => Code.all[rng.below(4)])
  General { date: Day(rng.below(7)), change: Mark(rng.below(10)), spares }
}

pub fn every_record() -> List<Record> {
  Code.all.flat_map(key => List.filled_by(7, date => Record { key, date: Day(date), value: [] }))
}

pub fn swept(
  target: Day,
  records: [Record],
  events: [Event],
  general: [General] = [],
) -> Restatement<Code, Marks> {
  swept_by(target, records, events, general, (first, second) => first + second)
}

pub fn swept_by(
  target: Day,
  records: [Record],
  events: [Event],
  general: [General],
  compose: fn(Marks, Marks) -> Marks,
) -> Restatement<Code, Marks> {
  adjustments = events.map(event => Adjustment<Code, Day, Marks> {
    key: event.key,
    date: event.date,
    change: event.change.map(mark => [Int(mark)].list()),
    move: event.move,
  })

  restate.as_of(
    target,
    records,
    adjustments,
    compose,
    apply: (value, marks) => value + marks,
    reverse: marks => if marks.has(0) { none } else { marks.reversed().map(mark => -mark) },
    general: general.map(one => GeneralAdjustment<Code, Day, Marks> {
      date: one.date,
      change: [Int(one.change)],
      spares: one.spares,
    }),
  )
}
