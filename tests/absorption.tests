// Worked cases of absorptions.
import ./cases { backward, forward, moved, own, plus, times }

test "going forward, an absorption is a merge" {
  entries = [("m", moved("A", each(:absorbed_by("B"), :merged_into("B")), change: times(2)))]
  expect forward("A", 100, entries) == "B 200 by [m]"
  expect forward("B", 100, entries) == "B 100 by []"
}

test "nothing is carried back into the absorbed key" {
  entries = [("m", moved("A", each(:absorbed_by("B"), :merged_into("B")), change: times(2)))]
  expect backward("A", 200, entries) == "key_reused at m"
}

test "an absorption that clashes strands the same items as an unmarked merge" {
  entries = [
    ("m", moved("A", each(:absorbed_by("B"), :merged_into("B")))),
    ("n", moved("A", :renamed_to("C"))),
  ]
  expect forward("A", 100, entries) == "clash at m"
  expect forward("B", 100, entries) == "B 100 by []"
  expect backward("B", 100, entries) == "clash at m"
  expect backward("C", 100, entries) == "clash at n"
}

test "an absorption leaves the surviving key in use, and frees the other" {
  entries = [
    ("p", own("A", plus(1), 2006)),
    ("m", moved("A", :absorbed_by("B"), 2008)),
    ("n", moved("C", :renamed_to("A"))),
    ("k", moved("D", :renamed_to("B"))),
  ]
  expect backward("A", 100, entries) == "C 100 by [n]"
  expect backward("B", 100, entries) == "merged at k"
}

test "a key that absorbs itself makes no move, so its change is received both ways" {
  entries = [("m", moved("A", each(:absorbed_by("A"), :merged_into("A")), change: times(2)))]
  expect forward("A", 100, entries) == "A 200 by [m]"
  expect backward("A", 200, entries) == "A 100 by [m]"
}
