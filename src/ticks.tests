test "a search finds the exact edge, wherever it is" {
  edge = each(lowest, -1, 0, 7 * per_ph, highest - 1)
  expect last_where(lowest, highest, tick => tick <= edge) == edge
}
