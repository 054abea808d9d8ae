test "trust is high or low by its printed figure" {
  (shares, figure, level) = each(
    (0, "0.0%", Level.low),
    (3994, "39.9%", Level.low),
    (3995, "40.0%", Level.mixed),
    (3996, "40.0%", Level.mixed),
    (5994, "59.9%", Level.mixed),
    (5995, "60.0%", Level.high),
    (5996, "60.0%", Level.high),
    (10_000, "100.0%", Level.high),
  )

  census = Census { counts: [], candy: 0, shares, moves: 10_000 }
  expect trust_text(census) == figure and trust_level(census) == level
}
