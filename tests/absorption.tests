// Worked cases of absorptions.
import ./case_helpers { backward, fates, for_all, forward, moved, own, plus, times }

test "going forward, an absorption is a merge" {
  entries = [("m", moved("A", each(:absorbed_by("B"), :merged_into("B")), change: times(2)))]
  expect forward("A", 100, entries) == "B 200 by [m]"
  expect forward("B", 100, entries) == "B 100 by []"
}

test "nothing is carried back into the absorbed key" {
  entries = [("m", moved("A", each(:absorbed_by("B"), :merged_into("B")), change: times(2)))]
  expect backward("A", 200, entries) == "key_reused at m"
}

test "an absorption that clashes strands the same items as an unmarked merge" {
  entries = [
    ("m", moved("A", each(:absorbed_by("B"), :merged_into("B")))),
    ("n", moved("A", :renamed_to("C"))),
  ]
  expect forward("A", 100, entries) == "clash at m"
  expect forward("B", 100, entries) == "B 100 by []"
  expect backward("B", 100, entries) == "clash at m"
  expect backward("C", 100, entries) == "clash at n"
}

test "an absorption leaves the surviving key in use, and frees the other" {
  entries = [
    ("p", own("A", plus(1), 2006)),
    ("m", moved("A", :absorbed_by("B"), 2008)),
    ("n", moved("C", :renamed_to("A"))),
    ("k", moved("D", :renamed_to("B"))),
  ]
  expect backward("A", 100, entries) == "C 100 by [n]"
  expect backward("B", 100, entries) == "merged at k"
}

test "going backward, the surviving key passes an absorption but not an unmarked merge" {
  expect backward("B", 200, [("m", moved("A", :absorbed_by("B"), change: times(2)))])
    == "B 200 by []"
  expect backward("B", 200, [("m", moved("A", :merged_into("B"), change: times(2)))])
    == "merged at m"
}

test "the surviving key goes on to its own past, whether or not the change has a reverse" {
  entries = [
    ("p", own("B", plus(10), 2008)),
    ("r", own("A", times(3), 2008)),
    ("m", moved("A", :absorbed_by("B"), change: :one_way)),
    ("q", own("B", plus(1))),
  ]
  expect backward("B", 111, entries) == "B 100 by [q, p]"
}

test "the surviving key is followed through its renames" {
  entries = [
    ("n", moved("C", :renamed_to("B"), 2008)),
    ("m", moved("A", :absorbed_by("B"))),
    ("k", moved("B", :renamed_to("D"), 2012)),
  ]
  expect backward("D", 100, entries) == "C 100 by [k, n]"
  expect forward("A", 100, entries) == "D 100 by [m, k]"
}

test "a key may absorb several, but an unmarked merge among them strands the item" {
  m = ("m", moved("A", :absorbed_by("B")))
  n = ("n", moved("C", :merged_into("B")))
  k = ("k", moved("D", :absorbed_by("B")))
  expect backward("B", 100, each([m, n, k], [m, k, n], [n, m, k], [n, k, m], [k, m, n], [k, n, m]))
    == "merged at n"
  expect backward("B", 100, [m, k]) == "B 100 by []"
}

test "a general adjustment spares an item by its own key, and not the other line's" {
  entries = [
    ("g", for_all(times(2), spares: ["A"])),
    ("h", for_all(plus(1), spares: ["B"])),
    ("m", moved("A", :absorbed_by("B"))),
  ]
  expect backward("B", 200, entries) == "B 100 by [g]"
  expect forward("A", 100, entries) == "B 101 by [h, m]"
}

test "the surviving key's own past can still strand an item" {
  entries = [("x", own("B", :one_way, 2008)), ("m", moved("A", :absorbed_by("B")))]
  expect backward("B", 100, entries) == "irreversible at x"
  expect fates(2009, [("B", 100, 2015)], entries) == ["B 100 by []"]
}

test "a key that's moved away as it absorbs another has no past to go back to" {
  m = ("m", moved("A", :absorbed_by("B")))
  n = ("n", moved("B", each(:renamed_to("C"), :merged_into("C"), :absorbed_by("C"))))
  expect backward("B", 100, each([m, n], [n, m])) == "key_reused at n"
}

test "a line that's renamed as it absorbs another goes back to its old key" {
  m = ("m", moved("A", :absorbed_by("B"), change: times(2)))
  n = ("n", moved("C", :renamed_to("B"), change: plus(1)))
  entries = each([m, n], [n, m])
  expect backward("B", 101, entries) == "C 100 by [n]"
  expect backward("B", 101, entries + [("p", own("B", plus(5), 2008))]) == "merged at n"
}

test "an absorption that clashes is named, whatever else moves the surviving key" {
  m = ("m", moved("A", :absorbed_by("B")))
  n = ("n", moved("A", :renamed_to("C")))
  k = (
    "k",
    each(moved("B", :renamed_to("D")), moved("D", :renamed_to("B")), moved("D", :absorbed_by("B"))),
  )
  expect backward("B", 100, each([m, n, k], [k, n, m])) == "clash at m"
}

test "the change of an absorption that's passed can't fail the call" {
  entries = [("p", own("B", plus(1), 2008)), ("m", moved("A", :absorbed_by("B"), change: :faulty))]
  expect backward("B", 101, entries) == "B 100 by [p]"
}

test "an absorbed line doesn't follow the surviving key's move on the same date" {
  entries = [
    ("m", moved("A", :absorbed_by("B"), change: times(2))),
    ("n", moved("B", :renamed_to("C"))),
    ("p", own("C", times(5), 2012)),
  ]
  expect forward("A", 600, entries) == "B 1200 by [m]"
  expect forward("B", 600, entries) == "C 3000 by [n, p]"
  expect backward("C", 3000, entries) == "B 600 by [p, n]"
}
