test "runs have exact edges, and may touch either end of the scan" {
  found =
    runs(0, 9_500_000, tick => tick <= 5 or 2_345_678 <= tick <= 4_000_000 or tick > 9_400_000)
  expect found == [(0, 5), (2_345_678, 4_000_000), (9_400_001, 9_500_000)]
}

test "a single tick isn't a run" {
  expect runs(7, 7, _ => true).is_empty()
  expect runs(0, 3 * scan_step, tick => tick == scan_step).is_empty()
}
