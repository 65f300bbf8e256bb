#!/bin/sh
# Adds the package to a program that has `must not panic`, which then has to be ready for release.
# Its functions fail, print or neither, since each kind is proved separately.
set -eu
package=$(pwd)
project=$(mktemp -d)
trap 'rm -rf "$project"' EXIT

cd "$project"
mkdir src
cp "$package/package.stet" .
cat > src/main.stet <<'END'
must not panic

import local/restate { Adjustment, GeneralAdjustment, Item }

data Overflow {}

fn checked(a: Int, b: Int) -> Int { a.checked_add(b) else fail Overflow {} }
fn wrapping(a: Int, b: Int) -> Int { a +% b }

fn printing(a: Int, b: Int) -> Int {
  Console.print("adding {b}")
  a +% b
}

fn main() {
  items: List<Item<Text, Int, Int>> = [Item { key: "mill", date: Env.args().size, value: 210 }]
  shifts: List<Adjustment<Text, Int, Int>> = [Adjustment { key: "mill", date: 5, change: 35 }]
  general: List<GeneralAdjustment<Text, Int, Int>> = [GeneralAdjustment { date: 7, change: 2 }]
  first = restate.as_of(9, items, shifts, checked, checked, general: general)
  second = restate.as_of(9, items, shifts, wrapping, wrapping, shift => 0 -% shift)
  third = restate.as_of(9, items, shifts, printing, printing, shift => printing(0, shift))
  for done in first.restated { Console.print("{done.value} by {done.adjustments}") }
  Console.print("{second == third}")
}
END

stet add "$package" local/restate
stet prove
