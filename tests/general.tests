// Worked cases of general adjustments.
import ./case_helpers { Fault, backward, fates, for_all, forward, moved, own, plus, times }

test "every item that crosses its date receives it" {
  entries = [
    ("p", own("A", plus(10), 2008)),
    ("g", for_all(times(2))),
    ("q", own("A", plus(1), 2012)),
  ]
  expect forward("A", 100, entries) == "A 221 by [p, g, q]"
  expect forward("Z", 100, entries) == "Z 200 by [g]"
  expect backward("A", 221, entries) == "A 100 by [q, g, p]"
  expect fates(2020, [("Z", 100, 2010)], entries) == ["Z 100 by []"]
  expect fates(2010, [("A", 221, 2015)], entries) == ["A 220 by [q]"]
}

test "its dates can be as far apart as their type allows" {
  (first, last) = (Int.min_value(), Int.max_value())
  entries = [("g", for_all(plus(1), last)), ("h", for_all(plus(10), first))]
  expect fates(last, [("A", 0, first)], entries) == ["A 1 by [g]"]
  expect fates(first, [("A", 0, last)], entries) == ["A -1 by [g]"]
}

test "a date's general adjustments come before its ordinary ones" {
  entries = [
    ("p", own("B", plus(1))),
    ("m", moved("A", :renamed_to("B"), change: plus(10))),
    ("g", for_all(times(2))),
    ("r", own("A", times(3))),
    ("h", for_all(plus(4))),
  ]
  expect forward("A", 100, entries) == "B 623 by [g, h, r, m, p]"
  expect backward("B", 623, entries) == "A 100 by [p, m, r, h, g]"
}

test "sparing a key doesn't show that it's in use" {
  entries = [("g", for_all(times(2), 2008, ["B"])), ("m", moved("A", :renamed_to("B")))]
  expect backward("B", 200, entries) == "A 100 by [m, g]"
  expect forward("A", 100, entries) == "B 200 by [g, m]"
  expect forward("B", 100, entries) == "key_reused at m"
}

test "a spared key means what it did just before the date" {
  entries = [
    ("m", moved("A", :renamed_to("B"))),
    ("n", moved("B", :renamed_to("A"))),
    ("g", for_all(times(2), spares: ["A", "Q", "A"])),
  ]
  expect forward("A", 100, entries) == "B 100 by [m]"
  expect forward("B", 100, entries) == "A 200 by [g, n]"
  expect backward("B", 100, entries) == "A 100 by [m]"
  expect backward("A", 200, entries) == "B 100 by [n, g]"
}

test "an item is spared by the key that it has then, and for that adjustment alone" {
  entries = [
    ("m", moved("A", :merged_into("B"), 2008)),
    ("n", moved("C", :renamed_to("D"), 2008)),
    ("h", for_all(plus(1), 2012)),
    ("g", for_all(times(2), spares: ["B", "C"])),
  ]
  expect forward("A", 100, entries) == "B 101 by [m, h]"
  expect forward("B", 100, entries) == "B 101 by [h]"
  expect forward("C", 100, entries) == "D 201 by [n, g, h]"
}

test "a general change with no reverse strands the items that it doesn't spare" {
  entries = [
    ("h", for_all(times(2), 2008)),
    ("g", for_all(:one_way, spares: ["B"])),
    ("m", moved("C", :merged_into("D"))),
  ]
  expect backward("A", 200, entries) == "irreversible at g"
  expect backward("B", 200, entries) == "B 100 by [h]"
  expect backward("D", 200, entries) == "merged at m"
  expect fates(2005, [("A", 200, 2009)], entries) == ["A 100 by [h]"]
}

test "a general change can only fail the call if a carried item receives it" {
  entries = [
    ("g", for_all(plus(1), 2008)),
    ("x", for_all(:faulty, spares: ["A"])),
    ("h", for_all(plus(2), 2012)),
    ("m", moved("C", :renamed_to("B"), 2014)),
  ]
  expect fates(2020, [("A", 100, 2005), ("B", 100, 2005), ("Z", 100, 2011)], entries)
    == ["A 103 by [g, h]", "key_reused at m", "Z 102 by [h]"]
  expect forward("Z", 100, entries) fails Fault {}
}

test "an item stops at the first general change with no reverse that doesn't spare it" {
  entries = [("g", for_all(:one_way, 2008, ["A"])), ("h", for_all(:one_way, 2012, ["A", "B"]))]
  expect fates(2005, [("A", 600, 2015), ("B", 600, 2015), ("C", 600, 2015)], entries)
    == ["A 600 by []", "irreversible at g", "irreversible at h"]
}
