import ../tests/shapes { apart, path, ring }

test "once a second start has succeeded, later attempts go back to the same homes" (seed: u64) {
  // Of the host's ten pieces, only one has a cycle, and it isn't the roomiest.
  problem = Problem.new(ring(3), apart([ring(4)] + List.filled(9, path(5))))
  (graphs, pieces) = (Graphs.new(problem), Pieces.new(problem))
  var rng = random.new(seed)
  var search = Search.new(graphs, pieces, rng.next())
  effort = Effort { untangling_rounds: 30 }
  for _ in 0..200 {
    if search.make_starts(is_careful: false, effort, edit rng) is not none { break }
  }

  for _ in 0..3 {
    expect search.make_starts(is_careful: false, effort, edit rng) is not none
  }
}
