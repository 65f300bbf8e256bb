// Worked cases of several adjustments that share a date with a move.
import ./case_helpers { backward, digit, fates, forward, moved, own, plus, times }

test "renames of keys that are in use don't fold two things into one" {
  third = each("1", "3")
  entries = [
    ("p", own("2", digit(1), 2006)),
    ("m", moved("1", :renamed_to("2"))),
    ("n", moved("2", :renamed_to(third))),
  ]
  expect fates(2020, [("1", 9, 2008), ("2", 9, 2008)], entries)
    == ["2 9 by [m]", "{third} 9 by [n]"]
}

test "a chain needs two dates, so a spare key keeps what's moved to it" {
  entries = [
    ("m", moved("A", :renamed_to("spare"))),
    ("n", moved("B", :renamed_to("A"))),
    ("k", moved("spare", :renamed_to("B"))),
  ]
  expect forward("A", 9, entries, dated: 2009, target: 2010) == "spare 9 by [m]"
  expect forward("B", 9, entries, dated: 2009, target: 2010) == "A 9 by [n]"
  expect backward("B", 9, entries, dated: 2010, target: 2009) == "spare 9 by [k]"
}

test "a renumbering table moves each item once, however it's listed" {
  m = ("m", moved("1", :renamed_to("2")))
  n = ("n", moved("2", :renamed_to("3")))
  entries = each([m, n], [n, m])
  expect ["1", "2", "3"].map(key => forward(key, 9, entries))
    == ["2 9 by [m]", "3 9 by [n]", "key_reused at n"]
  expect ["1", "2", "3"].map(key => backward(key, 9, entries))
    == ["key_reused at m", "1 9 by [m]", "2 9 by [n]"]
}

test "two keys that are in use are swapped without a spare one" {
  entries = [
    ("p", own("A", digit(1), 2007)),
    ("q", own("B", digit(2), 2007)),
    ("m", moved("A", :renamed_to("B"))),
    ("n", moved("B", :renamed_to("A"))),
  ]
  expect forward("A", 9, entries, dated: 2008) == "B 9 by [m]"
  expect forward("B", 9, entries, dated: 2008) == "A 9 by [n]"
  expect backward("A", 9, entries, target: 2008) == "B 9 by [n]"
  expect backward("B", 9, entries, target: 2008) == "A 9 by [m]"
}

test "a change on the day of a move is received under either key, wherever it's listed" {
  m = ("m", moved("A", :renamed_to("B")))
  expect forward("A", 9, [("p", own("B", digit(1))), m]) == "B 91 by [m, p]"
  expect forward("A", 9, [m, ("r", own("A", digit(3)))]) == "B 93 by [r, m]"
}

test "an item receives its old key's changes, then its move, then its new key's" {
  entries = [
    ("p", own("B", digit(3))),
    ("m", moved("A", :renamed_to("B"), change: digit(2))),
    ("r", own("A", digit(1))),
  ]
  expect forward("A", 9, entries) == "B 9123 by [r, m, p]"
  expect backward("B", 9123, entries) == "A 9 by [p, m, r]"
}

test "a change to a key that's both given up and taken is for its old holder" {
  entries = [
    ("m", moved("1", :renamed_to("2"))),
    ("n", moved("2", :renamed_to("3"))),
    ("p", own("2", digit(1))),
  ]
  expect forward("1", 9, entries) == "2 9 by [m]"
  expect forward("2", 9, entries) == "3 91 by [p, n]"
}

test "a merge into a key that's moved away doesn't follow it" {
  entries = [("m", moved("A", :merged_into("B"))), ("n", moved("B", :renamed_to("C")))]
  expect forward("A", 9, entries) == "B 9 by [m]"
  expect forward("B", 9, entries) == "C 9 by [n]"
  expect backward("B", 9, entries) == "merged at m"
  expect backward("C", 9, entries) == "B 9 by [n]"
}

test "a rename and a merge into one key both go forward, and nothing goes back" {
  entries = [
    ("p", own("B", digit(1))),
    ("m", moved("A", :merged_into("B"))),
    ("n", moved("C", :renamed_to("B"))),
  ]
  expect forward("A", 9, entries) == "B 91 by [m, p]"
  expect forward("C", 9, entries) == "B 91 by [n, p]"
  expect forward("B", 9, entries) == "key_reused at n"
  expect backward("B", 91, entries) == "merged at m"
}

test "a date leaves in use the keys that it moves to, and not those that it only moves away" {
  entries = [
    ("m", moved("1", :renamed_to("2"), 2008)),
    ("n", moved("2", :renamed_to("3"), 2008)),
    ("p", own("1", digit(1), 2008)),
  ]
  expect backward("1", 9, entries + [("k", moved("X", :renamed_to("1")))], target: 2009)
    == "X 9 by [k]"
  expect backward("2", 9, entries + [("k", moved("X", :renamed_to("2")))], target: 2009)
    == "merged at k"
}

test "moves that clash strand only the items that would take them" {
  entries = [
    ("m", moved("A", :renamed_to("B"))),
    ("n", moved("A", :renamed_to("C"))),
    ("k", moved("D", :renamed_to("F"))),
    ("j", moved("E", :renamed_to("F"))),
    ("i", moved("G", :renamed_to("H"))),
  ]
  expect ["A", "D", "E", "G"].map(key => forward(key, 9, entries))
    == ["clash at m", "clash at k", "clash at j", "H 9 by [i]"]
  expect ["B", "C", "F", "H"].map(key => backward(key, 9, entries))
    == ["clash at m", "clash at n", "clash at j", "G 9 by [i]"]

  // They still show that a key is reused.
  expect forward("F", 9, entries) == "key_reused at k"
  expect backward("A", 9, entries) == "key_reused at n"
}

test "a clash wins over its own move's other reasons, but not over a move that's met first" {
  entries = [
    ("m", moved("A", :merged_into("B"), change: :one_way)),
    ("n", moved("A", :renamed_to("C"))),
  ]
  expect backward("B", 9, entries) == "clash at m"
  expect forward("B", 9, entries) == "B 9 by []"
  expect backward("B", 9, entries + [("k", moved("D", :merged_into("B")))]) == "merged at k"
  expect backward("B", 9, entries + [("k", moved("D", :renamed_to("B"), change: :one_way))])
    == "irreversible at k"
}

test "a move that's listed twice clashes with itself" {
  move = moved("A", each(:renamed_to("B"), :merged_into("B")))
  expect forward("A", 9, [("m", move), ("n", move)]) == "clash at m"
  expect backward("B", 9, [("m", move), ("n", move)]) == "clash at n"
}

test "three keys can be renamed in a circle, and a change to one is for its old holder" {
  entries = [
    ("m", moved("A", :renamed_to("B"), change: times(2))),
    ("n", moved("B", :renamed_to("C"), change: times(3))),
    ("k", moved("C", :renamed_to("A"), change: times(5))),
    ("p", own("A", plus(1))),
  ]
  expect ["A", "B", "C"].map(key => forward(key, 600, entries))
    == ["B 1202 by [p, m]", "C 1800 by [n]", "A 3000 by [k]"]
  expect backward("B", 1202, entries) == "A 600 by [m, p]"
  expect backward("A", 3000, entries) == "C 600 by [k]"
}

test "a merge with no reverse is named as a merge, unless a change to its new key is met first" {
  m = ("m", moved("A", :merged_into("B"), change: :one_way))
  expect backward("B", 600, [m, ("p", own("B", :one_way))]) == "irreversible at p"
  expect backward("B", 600, [m]) == "merged at m"
}
