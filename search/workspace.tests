import ../problem { Problem }
import ../tests/shapes { chimera, complete, grid, path, star }
import ./graphs { Pieces }
import ./start { Start }

// Recounts what the layout keeps track of, and looks at each link.
fn Workspace.expect_consistent(self) {
  var occupants = List.filled(@graphs.host.size, List<Int>())
  for owner, chain in @layout.chains {
    for node in chain.nodes() { occupants[node].push(owner) }
    expect chain.linked_neighbors().sorted() == @graphs.wanted[owner].sorted()
    for neighbor in chain.linked_neighbors() {
      expect chain.has(chain.anchor(neighbor))
      expect @graphs.host[chain.anchor(neighbor)].has(@layout.chains[neighbor].anchor(owner))
    }
  }

  expect @layout.occupants.map(owners => owners.sorted()) == occupants
  expect @layout.total_size == occupants.sum(owners => owners.size)
  expect @layout.overlaps == occupants.sum(owners => max(owners.size - 1, 0))
}

// The wanted nodes have more neighbors than there are guides, so a growth can fail partway.
fn crowded() -> (Graphs, Pieces) {
  problem = Problem.new(complete(10), chimera(4), [3, 20, 41])
  (Graphs.new(problem), Pieces.new(problem))
}

// A workspace in which every chain has been grown once.
fn placed(graphs: Graphs, pieces: Pieces, is_careful: Bool, edit rng: random.Rng) -> Workspace {
  var start = Start.new(graphs, pieces, edit rng)
  start.place([0], is_careful, edit rng)
  start.work
}

test "regrowing keeps the layout consistent, and leaves no branch that leads nowhere" (
  seed: u64,
  is_careful: Bool,
) {
  (graphs, pieces) = crowded()
  var rng = random.new(seed)
  var work = placed(graphs, pieces, is_careful, edit rng)
  work.expect_consistent()
  for step in 0..30 {
    owner = step % 10
    if owner == 0 { work.prices.raise(work.layout, pieces.wanted[0], edit rng) }
    work.regrow(owner, edit rng)
    work.expect_consistent()
    chain = work.layout.chains[owner]
    expect not chain.nodes().any(node => chain.is_leaf(node, anchor_count: 0))
  }
}

test "a shortening step adds no overlap, no longer chain, and no more nodes than its slack" {
  (graphs, pieces) = crowded()
  var rng = random.new(each(1, 2, 3, 4))
  var work = placed(graphs, pieces, is_careful: false, edit rng)
  expect work.untangle(pieces.wanted[0], 300, edit rng)
  for step in 0..300 {
    longest = work.layout.longest_chain()
    total = work.layout.total_size
    slack = rng.below(2)
    work.free_prices.vary(edit rng)
    work.regrow_if_shorter(step % 10, slack, longest, edit rng)
    work.expect_consistent()
    expect work.layout.overlaps == 0
    expect work.layout.longest_chain() <= longest and work.layout.total_size <= total + slack
  }
}

test "a chain is widened just when it has more neighbors than there's room for around it" {
  (leaves, expected) = each((4, 1), (5, 2))
  graphs = Graphs.new(Problem.new(star(leaves), grid(5, 5)))
  var rng = random.new(1)
  var work = Workspace.new(graphs, edit rng)
  work.layout.add(0, 12, attached_to: none)
  work.grow(1, edit rng)
  expect work.layout.chains[0].size() == expected
}

test "a piece starts on a free node while there is one" (seed: u64) {
  graphs = Graphs.new(Problem.new(path(3), path(3)))
  var rng = random.new(seed)
  var work = Workspace.new(graphs, edit rng)
  work.layout.add(0, 0, attached_to: none)
  work.layout.add(2, 2, attached_to: none)
  expect work.starting_node([0, 1, 2], edit rng) == 1
  expect work.starting_node([2], edit rng) == 2
}
