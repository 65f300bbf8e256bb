import system { FakeLog, FakeStdout }

test "the shop's prices are restated both ways, and by an index" {
  var stdout = FakeStdout.new()
  with Console = edit stdout, Log = FakeLog.new() { expect main() == 0 }
  expect stdout.out.utf8_lossy() == """
    In the terms of 2026-01-01:
      tea at 2.00 in 2020 is T-100 at 3.20, by [0, 1, 2]
      tea at 1.80 in 2022 is T-100 at 3.60, by [1, 2]
      T-100 at 3.90 in 2025 is T-100 at 3.90, by []
      small oats at 0.70 in 2021 is oats at 1.40, by [3]
      oats at 1.60 in 2025 is oats at 1.60, by []
      mixed nuts at 4.20 in 2025 is mixed nuts at 4.20, by []
    In the terms of 2020-01-01:
      tea at 2.00 in 2020 is tea at 2.00, by []
      tea at 1.80 in 2022 is tea at 2.25, by [0]
      T-100 at 3.90 in 2025 is tea at 2.44, by [2, 1, 0]
      small oats at 0.70 in 2021 is small oats at 0.70, by []
      oats at 1.60 in 2025 is oats at 1.60, by []
      mixed nuts at 4.20 in 2025 stops at 2024-01-01: a merge can't be taken apart
    In the terms of 2027-01-01, with general adjustments:
      tea at 2.00 in 2020 is T-100 at 3.70, by [5, 0, 6, 7, 1, 8, 2, 9, 10, 11]
      tea at 1.80 in 2022 is T-100 at 3.99, by [7, 1, 8, 2, 9, 10, 11]
      T-100 at 3.90 in 2025 is T-100 at 4.07, by [10, 11]
      small oats at 0.70 in 2021 is oats at 1.59, by [6, 7, 8, 3, 9, 10, 11]
      oats at 1.60 in 2025 is oats at 1.67, by [10, 11]
      mixed nuts at 4.20 in 2025 is mixed nuts at 4.38, by [10, 11]

    """
}

// Restates a price in the first of these pack sizes as one in the last, or the other way around.
fn resized(price: Price, sizes: [Int], is_forward: Bool) -> Price {
  changes = List.filled_by(sizes.size - 1, at => Adjustment<Text, Date, Factor> {
    key: "oats",
    date: new_year(2020),
    change: Factor(sizes[at + 1], sizes[at]),
  })

  (date, target) = if is_forward { (2019, 2021) } else { (2021, 2019) }
  item = Item<Text, Date, Price> { key: "oats", date: new_year(date), value: price }
  restate.as_of(new_year(target), [item], changes, compose, apply, invert).restated[0].value
}

test "a pack can change its size eight times" {
  expect resized(2.00, [500, 450, 500, 450, 500, 450, 500, 450, 400], true) == 1.60
}

type Grams = Int where 1 <= it <= 1_000_000

test "only a pack's first and last sizes matter" (first: Grams, between: List<Grams>, last: Grams) {
  sizes = ([first].list() + between + [last]).map(Int)
  expect resized(Price.units(first), sizes, true) == Price.units(last)
  expect resized(Price.units(last), sizes, false) == Price.units(first)
}

// Restates these prices, which each have a key and a year, in the terms of 2020.
fn in_2020(
  shelf: [(Str, time.Year, Price)],
  own: [Adjustment<Text, Date, Factor>] = [],
  general: [GeneralAdjustment<Text, Date, Factor>] = [],
) -> List<Price> {
  items =
    shelf.map(((key, year, value)) => Item<Text, Date, Price> { key, date: new_year(year), value })
  answer = restate.as_of(new_year(2020), items, own, compose, apply, invert, general)
  answer.restated.map(done => done.value)
}

fn rise(date: Date, times: Int, over: Int) -> GeneralAdjustment<Text, Date, Factor> {
  GeneralAdjustment { date, change: Factor(times, over) }
}

fn for_tea(general: GeneralAdjustment<Text, Date, Factor>) -> Adjustment<Text, Date, Factor> {
  Adjustment { key: "tea", date: general.date, change: general.change }
}

test "a price can rise for seven years" {
  rises = List.filled_by(7, n => rise(new_year(2011 + n), 1021, 1000))
  expect in_2020([("tea", 2010, 2.00)], general: rises) == [2.31]
  expect in_2020([("tea", 2010, 2.00)], own: rises.map(for_tea)) == [2.31]
}

test "two prices that each work alone work together" {
  rises = List.filled_by(6, n => rise(new_year(2012 + n), 1021, 1000))
  general = [rise(new_year(2011), 1000, 1021)].list() + rises
  expect in_2020([("tea", 2010, 2.00), ("oats", 2011, 2.00)], general: general) == [2.22, 2.27]
}

test "a price can rise every month for ten years" {
  rises = List.filled_by(
    120,
    n => rise(Date { year: 2010 + n / 12, month: 1 + n % 12, day: 1 }, 1003, 1000),
  )
  expect in_2020([("tea", 2009, 2.00)], general: rises) == [2.87]
}

// A price's exact value in cents after some factors, which is `top / bottom`.
data Unrounded { top: Integer, bottom: Integer }

// Whether it rounds to this price, with a tie going to the even cent.
fn Unrounded.rounds_to(self, price: Price) -> Bool {
  twice_error = @top.sub(@bottom.mul_int(price.units)).abs().mul_int(2)
  order = twice_error.compare(@bottom)
  order < 0 or (order == 0 and price.units % 2 == 0)
}

// Whether it's half a cent or more past the largest price, or more than that past the smallest.
fn Unrounded.is_too_large(self) -> Bool {
  @top.mul_int(2).compare(@bottom.mul_int(Int.max_value()).mul_int(2).add(@bottom)) >= 0
    or @top.mul_int(2).compare(@bottom.mul_int(Int.min_value()).mul_int(2).sub(@bottom)) < 0
}

test "a price is exact until it's rounded, and only fails if it's then too large" (
  cents: Int,
  factors: List<(Positive, Positive)>,
  general_count: u8,
) {
  var exact = Unrounded { top: Integer.from_int(cents), bottom: Integer.from_int(1) }
  for (times, over) in factors {
    exact = Unrounded { top: exact.top.mul_int(times), bottom: exact.bottom.mul_int(over) }
  }

  rises = factors.map(((times, over)) => rise(new_year(2015), times, over))
  cut = Int(general_count) % (rises.size + 1)
  (general, own) = (rises[..cut], rises[cut..].map(for_tea))
  restated = in_2020([("tea", 2010, Price.units(cents))], own, general) catch TooLarge(_) {
    expect exact.is_too_large()
    return
  }

  expect exact.rounds_to(restated[0])
}

test "half a cent goes to the even one" {
  halving = [rise(new_year(2015), 1, 2)]
  expect in_2020(
    [("tea", 2010, 0.05), ("tea", 2010, 0.07), ("refund", 2010, -0.05)],
    general: halving,
  ) == [0.02, 0.04, -0.02]
}

test "the largest price can be doubled and halved, but not just doubled" {
  largest = Price.units(Int.max_value())
  (doubling, halving) = (rise(new_year(2015), 2, 1), rise(new_year(2016), 1, 2))
  expect in_2020([("tea", 2010, largest)], general: [doubling, halving]) == [largest]
  expect in_2020([("tea", 2010, largest)], general: [doubling]) fails TooLarge {}
}

test "a price of nothing stays nothing, however small its factor" {
  falls = [rise(new_year(2015), 1, 2), rise(new_year(2016), 1, 1 << 62)]
  expect in_2020([("tea", 2010, 0.00)], own: falls.map(for_tea)) == [0.00]
}

test "the report names a general adjustment that strands a price, and goes on" {
  general = [GeneralAdjustment { ..rise(new_year(2025), 2, 1), spares: ["oats"] }]
  answer = restate.as_of(new_year(2024), prices, adjustments, compose, apply, general: general)
  var stdout = FakeStdout.new()
  with Console = edit stdout { report(answer, general) }
  expect stdout.out.utf8_lossy().lines() == [
    "  tea at 2.00 in 2020 is T-100 at 3.20, by [0, 1, 2]",
    "  tea at 1.80 in 2022 is T-100 at 3.60, by [1, 2]",
    "  small oats at 0.70 in 2021 is oats at 1.40, by [3]",
    "  oats at 1.60 in 2025 is oats at 1.60, by []",
    "  T-100 at 3.90 in 2025 stops at 2025-01-01: the change can't be reversed",
    "  mixed nuts at 4.20 in 2025 stops at 2025-01-01: the change can't be reversed",
  ]
}
