// A shop compares its past prices, although its packs have been resized and renumbered, and money
// has lost value.

// So that each position in an answer is proved to be looked up in the right list.
must only panic explicitly

import big { Integer }
import restate { Adjustment, GeneralAdjustment, Item, Restatement }
import time { Date }

type Price = Decimal(2)

type Positive = Int where it > 0

// A fraction keeps a combined change exact, so that a price is rounded only once. Its parts can be
// of any size, since an Int would overflow after a few years of a price index.
data Factor { times: Integer, over: Integer }

fn Factor.new(times: Positive, over: Positive) -> Factor {
  Factor { times: Integer.from_int(times), over: Integer.from_int(over) }
}

data TooLarge {}

fn compose(first: Factor, second: Factor) -> Factor {
  Factor { times: first.times.mul(second.times), over: first.over.mul(second.over) }
}

fn apply(price: Price, factor: Factor) -> Price {
  cents = factor.times.mul_int(price.units).div_rounded(factor.over, :half_even)
  Price.units(cents?.to_int() else fail TooLarge {})
}

fn invert(factor: Factor) -> Factor? { Factor { times: factor.over, over: factor.times } }

fn new_year(year: time.Year) -> Date { Date { year, month: 1, day: 1 } }

const prices: List<Item<Text, Date, Price>> = [
  Item { key: "tea", date: new_year(2020), value: 2.00 },
  Item { key: "tea", date: new_year(2022), value: 1.80 },
  Item { key: "T-100", date: new_year(2025), value: 3.90 },
  Item { key: "small oats", date: new_year(2021), value: 0.70 },
  Item { key: "oats", date: new_year(2025), value: 1.60 },
  Item { key: "mixed nuts", date: new_year(2025), value: 4.20 },
]

const adjustments: List<Adjustment<Text, Date, Factor>> = [
  // A box of tea goes from 100 bags to 80, gets a number, and then grows to 160 bags.
  Adjustment { key: "tea", date: new_year(2021), change: Factor(80, 100) },
  Adjustment { key: "tea", date: new_year(2023), move: :renamed_to("T-100") },
  Adjustment { key: "T-100", date: new_year(2024), change: Factor(160, 80) },
  // The small bag of oats is folded into the line that's twice its size, which carries on.
  Adjustment {
    key: "small oats",
    date: new_year(2024),
    change: Factor(2, 1),
    move: :absorbed_by("oats"),
  },
  // Cashews go into the mix, which is no longer what it was.
  Adjustment { key: "cashews", date: new_year(2024), move: :merged_into("mixed nuts") },
]

// All prices rise by 2.1% in each year from 2021 to 2027.
const price_index: List<GeneralAdjustment<Text, Date, Factor>> =
  List.filled_by(7, n => GeneralAdjustment { date: new_year(2021 + n), change: Factor(1021, 1000) })

fn describe(price: Item<Text, Date, Price>) -> Text {
  "{price.key} at {price.value} in {price.date.year}"
}

fn report(answer: Restatement<Text, Price>, general: [GeneralAdjustment<Text, Date, Factor>]) {
  proved require every done in answer.restated { done.item < prices.size }
  proved require every stuck in answer.stranded {
    stuck.item < prices.size and stuck.adjustment < adjustments.size + general.size
  }

  for done in answer.restated {
    Console.print(
      "  {describe(prices[done.item])} is {done.key} at {done.value}, by {done.adjustments}"
    )
  }

  for stuck in answer.stranded {
    // The general adjustments are numbered after the ordinary ones.
    at = stuck.adjustment
    date = if at < adjustments.size {
      adjustments[at].date
    } else {
      general[at - adjustments.size].date
    }

    Console.print("  {describe(prices[stuck.item])} stops at {date}: {stuck.reason.description}")
  }
}

fn compare(target: Date, general: [GeneralAdjustment<Text, Date, Factor>] = []) {
  answer = restate.as_of(target, prices, adjustments, compose, apply, invert, general)
  basis = if general.is_empty() { "" } else { ", with general adjustments" }
  Console.print("In the terms of {target}{basis}:")
  report(answer, general)
}

fn main() {
  compare(new_year(2026))
  compare(new_year(2020))
  compare(new_year(2027), general: price_index)
}
