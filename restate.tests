// A value here is a text, and a change is a letter that's added to it, so a result spells out what
// was applied. A change is undone by its capital, and "!" can't be undone.
type Note = Item<Text, Int, Text>
type Edit = Adjustment<Text, Int, Text>

fn item(key: Str, date: Int) -> Note { Item { key, date, value: ">" } }
fn change(key: Str, date: Int, letter: Str) -> Edit { Adjustment { key, date, change: letter } }
fn rename(key: Str, date: Int, to: Str) -> Edit { Adjustment { key, date, move: :renamed_to(to) } }
fn merge(key: Str, date: Int, to: Str) -> Edit { Adjustment { key, date, move: :merged_into(to) } }

fn undo(letter: Text) -> Text? {
  if letter == "!" { none } else { letter.upper_ascii() }
}

fn spell(target: Int, items: [Note], edits: [Edit]) -> Restatement<Text, Text> {
  as_of(
    target,
    items,
    edits,
    (first, second) => first + second,
    (value, added) => value + added,
    undo,
  )
}

// Describes what becomes of one item.
fn fate(target: Int, note: Note, edits: [Edit]) -> Text {
  answer = spell(target, [note], edits)
  match (answer.restated, answer.stranded) {
    ([done], []) => "{done.key} {done.value} {done.adjustments.list()}"
    ([], [stuck]) => "{stuck.reason.name} at {stuck.adjustment}"
    else => panic("one item should have one outcome")
  }
}

expect spell(0, [], []) == Restatement { restated: [], stranded: [] }

test "without a reverse function, no change is reversed" {
  items = [item("A", 9), item("B", 9)]
  answer = as_of(1, items, [change("A", 5, "a")], (a, b) => a + b, (a, b) => a + b)
  expect answer.stranded == [Stranded { item: 0, adjustment: 0, reason: :irreversible }]
  expect answer.restated.map(done => done.item) == [1]
}

test "items on both sides of the target keep their order" {
  edits = [change("A", 2, "a"), change("A", 6, "b"), change("A", 8, "!")]
  answer = spell(4, [9, 7, 1, 8, 4, 1].map(date => item("A", date)), edits)
  expect answer.restated.map(done => "{done.item}{done.value}") == ["1>B", "2>a", "4>", "5>a"]
  expect answer.stranded.map(stuck => stuck.item) == [0, 3]
}

test "a rename that changes no value needs no reverse function" {
  answer = as_of(1, [item("B", 9)], [rename("A", 5, "B")], (a, b) => a + b, (a, b) => a + b)
  expect answer.restated.map(done => done.key) == ["A"]
}

test "renames of keys that are in use don't fold two things into one" {
  third = each("1", "3")
  edits = [change("2", 1, "a"), rename("1", 5, "2"), rename("2", 5, third)]
  answer = spell(9, [item("1", 3), item("2", 3)], edits)
  expect answer.restated.map(done => done.key) == ["2", third]
}

test "a chain needs two dates, so a spare key keeps what's moved to it" {
  edits = [rename("A", 5, "spare"), rename("B", 5, "A"), rename("spare", 5, "B")]
  expect fate(5, item("A", 4), edits) == "spare > [0]"
  expect fate(5, item("B", 4), edits) == "A > [1]"
  expect fate(4, item("B", 5), edits) == "spare > [2]"
}

test "a renumbering table moves each item once, however it's listed" {
  rising = [rename("1", 5, "2"), rename("2", 5, "3")]
  (edits, first, second) = each((rising.list(), 0, 1), (rising.reversed(), 1, 0))
  expect fate(9, item("1", 1), edits) == "2 > [{first}]"
  expect fate(9, item("2", 1), edits) == "3 > [{second}]"
  expect fate(9, item("3", 1), edits) == "key_reused at {second}"
  expect fate(1, item("2", 9), edits) == "1 > [{first}]"
  expect fate(1, item("3", 9), edits) == "2 > [{second}]"
  expect fate(1, item("1", 9), edits) == "key_reused at {first}"
}

test "two keys that are in use are swapped without a spare one" {
  edits = [change("A", 2, "a"), change("B", 2, "b"), rename("A", 5, "B"), rename("B", 5, "A")]
  expect fate(9, item("A", 3), edits) == "B > [2]"
  expect fate(9, item("B", 3), edits) == "A > [3]"
  expect fate(3, item("A", 9), edits) == "B > [3]"
  expect fate(3, item("B", 9), edits) == "A > [2]"
}

test "a change to a key that's both given up and taken is for its old holder" {
  edits = [rename("1", 5, "2"), rename("2", 5, "3"), change("2", 5, "a")]
  expect fate(9, item("1", 1), edits) == "2 > [0]"
  expect fate(9, item("2", 1), edits) == "3 >a [2, 1]"
}

test "a merge into a key that's moved away doesn't follow it" {
  edits = [merge("A", 5, "B"), rename("B", 5, "C")]
  expect fate(9, item("A", 1), edits) == "B > [0]"
  expect fate(9, item("B", 1), edits) == "C > [1]"
  expect fate(1, item("B", 9), edits) == "merged at 0"
  expect fate(1, item("C", 9), edits) == "B > [1]"
}

test "a rename and a merge into one key both go forward, and nothing goes back" {
  edits = [change("B", 5, "b"), merge("A", 5, "B"), rename("C", 5, "B")]
  expect fate(9, item("A", 1), edits) == "B >b [1, 0]"
  expect fate(9, item("C", 1), edits) == "B >b [2, 0]"
  expect fate(9, item("B", 1), edits) == "key_reused at 2"
  expect fate(1, item("B", 9), edits) == "merged at 1"
}

test "moves that clash strand only the items that would take them" {
  edits = [("A", "B"), ("A", "C"), ("D", "F"), ("E", "F"), ("G", "H")].map(
    ((key, to)) => rename(key, 5, to)
  )
  expect ["A", "D", "E", "G"].map(key => fate(9, item(key, 1), edits))
    == ["clash at 0", "clash at 2", "clash at 3", "H > [4]"]
  expect ["B", "C", "F", "H"].map(key => fate(1, item(key, 9), edits))
    == ["clash at 0", "clash at 1", "clash at 3", "G > [4]"]

  // They still show that a key is reused.
  expect fate(9, item("F", 1), edits) == "key_reused at 2"
  expect fate(1, item("A", 9), edits) == "key_reused at 1"
}

test "a clash wins over its own move's other reasons, but not over a move that's met first" {
  edits = [Edit { ..merge("A", 5, "B"), change: "!" }, rename("A", 5, "C")].list()
  expect fate(1, item("B", 9), edits) == "clash at 0"
  expect fate(9, item("B", 1), edits) == "B > []"
  expect fate(1, item("B", 9), edits + [merge("D", 5, "B")]) == "merged at 2"
  one_way = Edit { ..rename("D", 5, "B"), change: "!" }
  expect fate(1, item("B", 9), edits + [one_way]) == "irreversible at 2"
}

test "a move that's listed twice clashes with itself" {
  move = each(rename("A", 5, "B"), merge("A", 5, "B"))
  expect fate(9, item("A", 1), [move, move]) == "clash at 0"
  expect fate(1, item("B", 9), [move, move]) == "clash at 1"
}

test "a date leaves in use the keys that it moves to, and not those that it only moves away" {
  edits = [rename("1", 3, "2"), rename("2", 3, "3"), change("1", 3, "a")].list()
  expect fate(4, item("1", 9), edits + [rename("X", 5, "1")]) == "X > [3]"
  expect fate(4, item("2", 9), edits + [rename("X", 5, "2")]) == "merged at 3"
}

test "a change on the day of a move is received under either key, wherever it's listed" {
  expect fate(9, item("A", 1), [change("B", 5, "p"), rename("A", 5, "B")]) == "B >p [1, 0]"
  expect fate(9, item("A", 1), [rename("A", 5, "B"), change("A", 5, "r")]) == "B >r [1, 0]"
}

test "an item receives its old key's changes, then its move, then its new key's" {
  edits = [change("B", 5, "p"), Edit { ..rename("A", 5, "B"), change: "q" }, change("A", 5, "r")]
  expect fate(9, item("A", 1), edits) == "B >rqp [2, 1, 0]"
  expect fate(1, item("B", 9), edits) == "A >PQR [0, 1, 2]"
}

data Overflow {}

fn times(a: Int, b: Int) -> Int { a.checked_mul(b) else fail Overflow {} }

test "a failure of compose or apply is passed on" {
  edits = [2, 3].map(date => Adjustment { key: 0, date, change: some(1 << 40) })
  expect as_of(9, [Item { key: 0, date: 1, value: 0 }], edits, times, times) fails Overflow {}
  expect as_of(9, [Item { key: 0, date: 2, value: 1 << 40 }], edits, times, times) fails Overflow {}
}

test "changes that no item receives aren't composed" {
  edits = [2, 3].map(date => Adjustment { key: 0, date, change: some(1 << 40) })
  items = [Item { key: 1, date: 1, value: 7 }, Item { key: 0, date: 2, value: 1 }]
  expect as_of(9, items, edits, times, times).restated.map(done => done.value) == [7, 1 << 40]
}

test "nor are those that only a stranded item would have received" {
  edits = [change("A", 2, "a"), change("A", 3, "b"), each(change("A", 4, "!"), rename("A", 4, "B"))]
  answer = as_of(1, [item("A", 9)], edits, (_, _) => fail Overflow {}, (a, b) => a + b, undo)
  expect answer.stranded.size == 1
}

test "each change is composed once at most, and each item is changed once at most" {
  edits = List.filled_by(50, date => change("A", date + 1, "a"))
  items = List.filled_by(510, at => item("A", at % 51))
  var composed = 0, applied = 0
  _ = as_of(
    50,
    items,
    edits,
    (first, _) => {
      composed += 1
      first
    },
    (value, _) => {
      applied += 1
      value
    },
  )
  expect composed == 49 and applied == 500
}
