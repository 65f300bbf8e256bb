// Worked cases of a move of a key to itself.
import restate { Move }
import ./case_helpers { backward, fates, for_all, forward, moved, own, plus, times }

// Each way of marking a move to this key.
fn any_move_to(key: Str) -> Move<Text> {
  each(:renamed_to(key), :merged_into(key), :absorbed_by(key))
}

test "it's received both ways, however it's marked" {
  u = ("u", moved("A", any_move_to("A"), change: times(2)))
  expect forward("A", 100, [u]) == "A 200 by [u]"
  expect backward("A", 200, [u]) == "A 100 by [u]"
}

test "one with no change is received too" {
  entries = [("p", own("A", plus(1), 2007)), ("u", moved("A", any_move_to("A")))]
  expect forward("A", 100, entries) == "A 101 by [p, u]"
  expect backward("A", 101, entries) == "A 100 by [u, p]"
}

test "a line that's merged into its key doesn't receive it" {
  u = ("u", moved("B", any_move_to("B"), change: times(3)))
  m = ("m", moved("A", :merged_into("B"), change: times(2)))
  entries = each([u, m], [m, u])
  expect forward("A", 600, entries) == "B 1200 by [m]"
  expect forward("B", 600, entries) == "B 1800 by [u]"
  expect backward("B", 600, entries) == "merged at m"
}

test "it clashes with another rename to its key" {
  u = ("u", moved("B", any_move_to("B")))
  m = ("m", moved("A", :renamed_to("B"), change: times(2)))
  v = ("v", moved("D", :renamed_to("D")))
  (entries, last) = each(([u, m, v], "m"), ([m, u, v], "u"))
  expect ["A", "B", "D"].map(key => forward(key, 600, entries))
    == ["clash at m", "clash at u", "D 600 by [v]"]
  expect ["A", "B", "D"].map(key => backward(key, 600, entries))
    == ["key_reused at m", "clash at {last}", "D 600 by [v]"]
}

test "a change with no move is for all that's under the key after it" {
  entries = [
    ("p", own("B", plus(1))),
    ("u", moved("B", any_move_to("B"), change: times(3))),
    ("m", moved("A", :absorbed_by("B"), change: times(2))),
  ]
  expect forward("A", 600, entries) == "B 1201 by [m, p]"
  expect forward("B", 600, entries) == "B 1801 by [u, p]"
  expect backward("B", 1801, entries) == "B 600 by [p, u]"
}

test "it clashes with another move of its key" {
  entries = [
    ("u", moved("B", any_move_to("B"))),
    ("m", moved("B", :renamed_to("C"))),
    ("v", moved("D", :renamed_to("D"))),
    ("w", moved("D", any_move_to("D"))),
  ]
  expect ["B", "C", "D"].map(key => forward(key, 600, entries))
    == ["clash at u", "key_reused at m", "clash at v"]
  expect ["B", "C", "D"].map(key => backward(key, 600, entries))
    == ["clash at u", "clash at m", "clash at w"]
}

test "it's never a merge, even if its key was in use" {
  move = any_move_to("B")
  p = ("p", own("B", plus(10), 2008))
  entries = [p, ("u", moved("B", move, change: times(2)))]
  expect forward("B", 600, entries) == "B 1220 by [p, u]"
  expect backward("B", 1220, entries) == "B 600 by [u, p]"
  expect backward("B", 1220, [p, ("u", moved("B", move, change: :one_way))]) == "irreversible at u"
}

test "it leaves its key in use, even if it clashes" {
  u = ("u", moved("B", any_move_to("B")))
  n = ("n", moved("A", :renamed_to("B"), 2012))
  m = ("m", moved("B", :renamed_to("C")))
  expect fates(2011, [("B", 600, 2015)], each([u, n].list(), [u, m, n].list())) == ["merged at n"]
  expect fates(2011, [("B", 600, 2015)], [m, n]) == ["A 600 by [n]"]
}

test "if it and a merge both stop an item, the last listed is named" {
  u = ("u", moved("B", any_move_to("B"), change: :one_way))
  m = ("m", moved("A", :merged_into("B")))
  expect backward("B", 600, [u, m]) == "merged at m"
  expect backward("B", 600, [m, u]) == "irreversible at u"
}

test "a general adjustment that spares its key doesn't spare a line that the key absorbs" {
  entries = [
    ("u", moved("B", :renamed_to("B"), change: times(3))),
    ("m", moved("A", :absorbed_by("B"), change: plus(1))),
    ("g", for_all(times(2), spares: ["B"])),
  ]
  expect forward("A", 600, entries) == "B 1201 by [g, m]"
  expect forward("B", 600, entries) == "B 1800 by [u]"
  expect backward("B", 1800, entries) == "B 600 by [u]"
}

test "if its key is also moved away, a change with no move is for the old holder" {
  u = ("u", moved("B", :renamed_to("B")))
  m = ("m", moved("B", :renamed_to("C")))
  n = ("n", moved("A", :merged_into("B"), change: times(2)))
  p = ("p", own("B", plus(1)))
  expect forward("A", 600, [u, m, n, p]) == "B 1200 by [n]"
  expect forward("B", 600, [u, m, n, p]) == "clash at u"
  expect forward("A", 600, [u, n, p]) == "B 1201 by [n, p]"
  expect forward("B", 600, [u, n, p]) == "B 601 by [u, p]"
}
