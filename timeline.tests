import ./history { GeneralAdjustment }

test "a date's general adjustments come first, as they're listed" {
  ordinary: List<Adjustment<Int, Int, Int>> = [
    Adjustment { key: 1, date: 5, move: :renamed_to(2) },
    Adjustment { key: 1, date: 5, change: 1 },
    Adjustment { key: 1, date: 4, change: 1 },
  ]
  general = [6, 5, 3, 5].map(date => GeneralAdjustment<Int, Int, Int> { date, change: 1 })
  expect of(Adjustments { ordinary, general }).order == [5, 2, 4, 6, 1, 0, 3]
}
