// Each row has a generation's number of goblins of each personality.
fn finishes_of(rows: [List<Int>]) -> List<Finish> {
  history = rows.map(counts => Census { counts, candy: 0, shares: 0, moves: 0 })
  List.filled_by(rows[0].size, kind => finish_in(history, kind))
}

// Returns each one's points, and whether it won.
fn scores_of(rows: [List<Int>]) -> List<(Int, Bool)> {
  finishes = finishes_of(rows)
  List.filled_by(finishes.size, at => (points(finishes, at), is_winner(finishes, at)))
}

test "a finish has the last generation's goblins, and the last generation that had any" {
  expect finishes_of([[1, 3, 1], [3, 2, 0], [5, 0, 0]]) == [
    Finish { goblins: 5, lasted: 3 },
    Finish { goblins: 0, lasted: 2 },
    Finish { goblins: 0, lasted: 1 },
  ]
}

test "more goblins at the end is ahead, whatever came before" {
  expect scores_of([[1, 1, 4], [3, 2, 1]]) == [(4, true), (2, false), (0, false)]
}

test "of two that died out, the one that lasted longer is ahead" {
  expect scores_of([[7, 1, 1], [0, 1, 8], [0, 0, 9]]) == [(0, false), (2, false), (4, true)]
}

test "equal survivors tie, and so do those that died out together" {
  expect scores_of([[1, 2, 3, 4], [5, 0, 5, 0]]) == [(5, true), (1, false), (5, true), (1, false)]
}

test "a personality that's alone wins, with no points" { expect scores_of([[2]]) == [(0, true)] }
