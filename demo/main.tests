import system { FakeLog, FakeStdout }

test "the shop's prices are restated both ways" {
  var stdout = FakeStdout.new()
  with Console = edit stdout, Log = FakeLog.new() { expect main() == 0 }
  expect stdout.out.utf8_lossy() == """
    In the terms of 2026-01-01:
      tea at 2.00 in 2020 is T-100 at 3.20, by [0, 1, 2]
      tea at 1.80 in 2022 is T-100 at 3.60, by [1, 2]
      T-100 at 3.90 in 2025 is T-100 at 3.90, by []
      small oats at 0.70 in 2021 is oats at 1.40, by [3]
      oats at 1.60 in 2025 is oats at 1.60, by []
    In the terms of 2020-01-01:
      tea at 2.00 in 2020 is tea at 2.00, by []
      tea at 1.80 in 2022 is tea at 2.25, by [0]
      T-100 at 3.90 in 2025 is tea at 2.44, by [2, 1, 0]
      small oats at 0.70 in 2021 is small oats at 0.70, by []
      oats at 1.60 in 2025 stops at 2024-01-01: a merge can't be taken apart

    """
}
