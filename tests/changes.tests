// Worked cases of changes to a key that isn't moved.
import ./case_helpers { backward, digit, fates, forward, own }

expect forward("A", 9, []) == "A 9 by []"

test "an item receives its own key's adjustments, oldest first" {
  entries = [
    ("r", own("A", digit(3))),
    ("x", own("B", digit(7), 2009)),
    ("p", own("A", digit(1), 2007)),
    ("q", own("A", digit(2), 2008)),
  ]
  expect forward("A", 9, entries) == "A 9123 by [p, q, r]"
  expect forward("A", 9, entries, dated: 2007, target: 2009) == "A 92 by [q]"
}

test "going backward, they're undone newest first" {
  entries = [
    ("r", own("A", digit(3))),
    ("p", own("A", digit(1), 2007)),
    ("q", own("A", digit(2), 2008)),
  ]
  expect backward("A", 9123, entries) == "A 9 by [r, q, p]"
}

test "an adjustment's date is the first in the new terms" {
  entries = [("p", own("A", digit(1)))]
  expect forward("A", 9, entries, dated: 2009, target: 2010) == "A 91 by [p]"
  expect backward("A", 91, entries, dated: 2010, target: 2009) == "A 9 by [p]"
  expect fates(each(2010, 2011), [("A", 9, each(2010, 2011))], entries) == ["A 9 by []"]
  expect fates(each(2008, 2009), [("A", 9, each(2008, 2009))], entries) == ["A 9 by []"]
}

test "one key's changes on one date happen as they're listed" {
  entries = [("p", own("A", digit(2))), ("q", own("A", digit(1))), ("r", own("A", digit(1)))]
  expect forward("A", 9, entries, dated: 2009, target: 2010) == "A 9211 by [p, q, r]"
  expect backward("A", 9211, entries, dated: 2010, target: 2009) == "A 9 by [r, q, p]"
}

test "dates can be as far apart as their type allows" {
  (first, last) = (Int.min_value(), Int.max_value())
  entries = [("q", own("A", digit(2), last)), ("p", own("A", digit(1), first))]
  expect forward("A", 9, entries, dated: first, target: last) == "A 92 by [q]"
  expect backward("A", 92, entries, dated: last, target: first) == "A 9 by [q]"
}

test "an item going backward stops at the first change that can't be reversed" {
  entries = [
    ("p", own("A", :one_way, 2007)),
    ("q", own("A", :one_way, 2009)),
    ("r", own("A", digit(1), 2011)),
  ]
  expect backward("A", 9001, entries) == "irreversible at q"
  expect backward("A", 9001, entries, target: 2009) == "A 900 by [r]"
  expect forward("A", 9, entries) == "A 9001 by [p, q, r]"
}
