import ./candy { Move }

test "the most candy that a tile can earn doesn't spill between the numbers in a word" {
  (host, guest) = (each(Move.all), each(Move.all))
  everywhere = lanes_of(_ => u32.max_value())
  var board = Board {}
  for round in 0..stretch_rounds {
    board.set(round, :host, if host == :cheat { everywhere } else { no_lanes })
    board.set(round, :guest, if guest == :cheat { everywhere } else { no_lanes })
  }

  var candy = List.filled(90, 0), expected = List.filled(90, 0), expected_shares = 0
  for strip in 0..tile_strips {
    for place in 0..strip_size {
      expected[2 + strip] += stretch_rounds * payoff(host, guest)
      expected[35 + strip + place] += stretch_rounds * payoff(guest, host)
      expected_shares += stretch_rounds * (Int(host == :share) + Int(guest == :share))
    }
  }

  band = Band { strip: 1, first_host: 2 }
  expect pay(edit board, stretch_rounds, band, everywhere, edit candy) == expected_shares
  expect candy == expected
}
