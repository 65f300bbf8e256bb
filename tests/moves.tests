// Worked cases of renames and unmarked merges, each on a date of its own.
import ./case_helpers { backward, digit, fates, forward, moved, own, times }

test "an item follows its key through renames, both ways" {
  entries = [
    ("p", own("A", digit(1), 2007)),
    ("m", moved("A", :renamed_to("B"), 2008)),
    ("q", own("B", digit(2), 2009)),
    ("n", moved("B", :renamed_to("C"))),
  ]
  expect forward("A", 9, entries) == "C 912 by [p, m, q, n]"
  expect backward("C", 912, entries) == "A 9 by [n, q, m, p]"
}

test "merged keys keep their own pasts and share a future" {
  entries = [
    ("p", own("A", digit(1), 2007)),
    ("q", own("B", digit(2), 2007)),
    ("m", moved("A", :merged_into("B"), 2009, digit(3))),
    ("r", own("B", digit(4), 2011)),
  ]
  expect forward("A", 9, entries) == "B 9134 by [p, m, r]"
  expect forward("B", 9, entries) == "B 924 by [q, r]"
  expect backward("B", 94, entries, target: 2009) == "B 9 by [r]"
  expect backward("B", 94, entries, target: 2008) == "merged at m"
  expect backward("A", 94, entries, target: 2008) == "key_reused at m"
}

test "a rename onto a key that's in use strands its old holder, and isn't followed backward" {
  entries = [("n", moved("B", :renamed_to("C"))), ("m", moved("A", :renamed_to("C"), 2008))]
  expect forward("A", 9, entries) == "key_reused at n"
  expect forward("B", 9, entries) == "C 9 by [n]"
  expect backward("C", 9, entries) == "merged at n"
  expect backward("C", 9, entries, dated: 2009) == "A 9 by [m]"
}

test "a key that was given up can be used again" {
  entries = [
    ("p", own("A", digit(1), 2007)),
    ("m", moved("A", :renamed_to("B"), 2008)),
    ("n", moved("C", :renamed_to("A"), 2009)),
    ("q", own("A", digit(2))),
  ]
  expect forward("A", 9, entries) == "B 91 by [p, m]"
  expect forward("C", 9, entries) == "A 92 by [n, q]"
  expect backward("A", 92, entries) == "C 9 by [q, n]"
}

test "an item isn't carried to a date when its key meant something else" {
  entries = [("m", moved("A", :renamed_to("B")))]
  expect backward("A", 9, entries) == "key_reused at m"
  expect forward("B", 9, entries) == "key_reused at m"
}

test "a dropped product doesn't get the changes of the one that takes its number" {
  reuse = [("m", moved("200", :renamed_to("100"))), ("q", own("100", digit(2), 2011))]
  older = ("p", own("100", digit(1), 2007))
  expect forward("100", 9, reuse, dated: 2008) == "key_reused at m"
  expect forward("100", 9, reuse + [older], dated: 2008) == "key_reused at m"
}

test "an item that still has the old key after a rename isn't taken for the renamed thing" {
  entries = [("m", moved("A", :renamed_to("B"))), ("p", own("B", times(2), 2012))]
  expect forward("A", 600, entries, dated: 2011) == "A 600 by []"
  expect forward("B", 600, entries, dated: 2011) == "B 1200 by [p]"
}

test "an older item doesn't show that its key was in use" {
  entries = [("m", moved("A", :renamed_to("B"), change: times(2)))]
  expect fates(2005, [("B", 600, 2005), ("B", 600, 2015)], entries)
    == ["B 600 by []", "A 300 by [m]"]
}
