// Returns the seats of the host and the guest in each match of the tile at the cursor.
fn matches_at(cursor: Cursor) -> List<(Int, Int)> {
  var matches = List<(Int, Int)>(), is_taken = [false; tile_strips]
  for at in 0..cursor.band_count() {
    band = cursor.band(at)
    for k, word in band.playing(cursor.goblins) {
      if word == 0 { continue }
      expect not is_taken[k]
      is_taken[k] = true
      for place in 0..strip_size {
        if (word >> place) & 1 == 0 { continue }
        matches.push((band.first_host + k, band.first_guest() + k + place))
      }
    }
  }

  matches
}

test "the tiles have every pair once" {
  goblins = each(0..=100)
  var cursor = Cursor { goblins }, matches = List<(Int, Int)>()
  for tile in 0..count(goblins) {
    var jumped = Cursor { goblins }
    jumped.skip(tile)
    expect jumped == cursor

    matches.append(matches_at(cursor))
    cursor.skip(1)
  }

  expect matches.all(((host, guest)) => empty_seats <= host < guest < empty_seats + goblins)
  expect Set.of(matches).size == matches.size
  expect matches.size == goblins * (goblins - 1) / 2
}

expect [count(0), count(1), count(2), count(17), count(18), count(200)] == [0, 0, 1, 1, 2, 46]
