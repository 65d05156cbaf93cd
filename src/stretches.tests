test "runs have exact edges, and may touch either end of the scan" {
  found =
    runs(0, 9_500_000, tick => tick <= 5 or 2_345_678 <= tick <= 4_000_000 or tick > 9_400_000)
  expect found == [(0, 5), (2_345_678, 4_000_000), (9_400_001, 9_500_000)]
}

test "a single tick isn't a run" {
  expect runs(7, 7, _ => true).is_empty()
  expect runs(0, 3 * scan_step, tick => tick == scan_step).is_empty()
}

test "a run or a gap of 0.001 pH is found, wherever it lies between the steps" {
  low = each(1..5) * 1_000_000 + each(-1, 0, 1, 500_000)
  high = low + 999_999
  expect runs(0, 9_000_000, tick => low <= tick <= high) == [(low, high)]
  expect runs(0, 9_000_000, tick => not low <= tick <= high)
    == [(0, low - 1), (high + 1, 9_000_000)]
}

test "the claims' resolution is 0.001 pH" { expect ticks.to_ph(resolution) == 0.001 }
