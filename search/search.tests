import ../problem { Graph }
import ../tests/shapes { apart, chimera, complete, grid, path, ring, star }

// Lays chains of these lengths end to end in a host that's a path, and offers them as the best.
fn Attempt.offer(edit self, lengths: [Size]) {
  @layout = Layout.new(lengths.size, @graphs.host.size)
  var node = 0
  for owner, length in lengths {
    for at in 0..length {
      @layout.add(owner, node, attached_to: if at > 0 { node - 1 } else { none })
      node += 1
    }
  }

  @keep_if_best()
}

// The lengths of the chains that are kept, when three chains are offered several times.
fn best_of(offers: [List<Size>], host_size: Size = 12, unusable: [Int] = []) -> List<Int>? {
  graphs = Graphs.new(Problem.new(Graph { node_count: 3, edges: [] }, path(host_size), unusable))
  var rng = random.new(1)
  var attempt = Attempt.new(graphs, edit rng)
  for lengths in offers { attempt.offer(lengths) }
  (try attempt.best).chains.map(chain => chain.size)
}

test "a shorter longest chain wins, even if it takes more nodes" {
  expect best_of([[4, 1, 1], [3, 3, 3]]) == [3, 3, 3]
  expect best_of([[3, 3, 3], [4, 1, 1]]) == [3, 3, 3]
}

test "of two with the same longest chain, the one with fewer nodes wins" {
  expect best_of([[3, 2, 2], [1, 3, 2]]) == [1, 3, 2]
  expect best_of([[1, 3, 2], [3, 2, 2]]) == [1, 3, 2]
}

test "a layout that leaves no usable node for a wanted node with no edges isn't kept" {
  expect best_of([[2, 2, 0]], host_size: 5) == [2, 2, 1]
  expect best_of([[2, 2, 0]], host_size: 5, unusable: [4]) is none
  expect best_of([[3, 1, 0], [2, 2, 0]], host_size: 4) is none
  expect best_of([[4, 1, 0], [3, 3, 0]], host_size: 6) == [4, 1, 1]
}

test "once a second start has succeeded, later attempts go back to the same homes" (seed: u64) {
  // Of the host's ten pieces, only one has a cycle, and it isn't the roomiest.
  graphs = Graphs.new(Problem.new(ring(3), apart([ring(4)] + List.filled(9, path(5)))))
  var rng = random.new(seed)
  var search = Search.new(graphs, rng.next())
  effort = Effort { untangling_rounds: 30 }
  for _ in 0..200 {
    if search.attempt(is_careful: false, effort, edit rng) is not none { break }
  }

  for _ in 0..3 {
    expect search.attempt(is_careful: false, effort, edit rng) is not none
  }
}

// Recounts what the layout keeps track of, and looks at each link.
fn Attempt.expect_consistent(self) {
  var occupants = List.filled(@graphs.host.size, List<Int>())
  for owner, chain in @layout.chains {
    for node in chain.nodes() { occupants[node].push(owner) }
    expect chain.linked_neighbors().sorted() == @graphs.wanted[owner].sorted()
    for neighbor in chain.linked_neighbors() {
      expect chain.has(chain.anchor(neighbor))
      expect @graphs.host[chain.anchor(neighbor)].has(@layout.chains[neighbor].anchor(owner))
    }
  }

  expect @layout.occupants.map(owners => owners.sorted()) == occupants
  expect @layout.total_size == occupants.sum(owners => owners.size)
  expect @layout.overlaps == occupants.sum(owners => max(owners.size - 1, 0))
}

// The wanted nodes have more neighbors than there are guides, so a growth can fail partway.
fn crowded_graphs() -> Graphs {
  Graphs.new(Problem.new(complete(10), chimera(4), [3, 20, 41]))
}

test "regrowing keeps the layout consistent, and leaves no branch that leads nowhere" (
  seed: u64,
  is_careful: Bool,
) {
  graphs = crowded_graphs()
  var rng = random.new(seed)
  var attempt = Attempt.new(graphs, edit rng)
  attempt.place([0], is_careful, edit rng)
  attempt.expect_consistent()
  for step in 0..30 {
    owner = step % 10
    if owner == 0 { attempt.prices.raise(attempt.layout, edit rng) }
    attempt.regrow(owner, edit rng)
    attempt.expect_consistent()
    chain = attempt.layout.chains[owner]
    expect not chain.nodes().any(node => chain.is_leaf(node, anchor_count: 0))
  }
}

test "a shortening step adds no overlap, no longer chain, and no more nodes than its slack" {
  graphs = crowded_graphs()
  var rng = random.new(each(1, 2, 3, 4))
  var attempt = Attempt.new(graphs, edit rng)
  attempt.place([0], is_careful: false, edit rng)
  expect attempt.untangle(300, edit rng)
  for step in 0..300 {
    longest = attempt.layout.longest_chain()
    total = attempt.layout.total_size
    slack = rng.below(2)
    attempt.free_prices.vary(edit rng)
    attempt.regrow_if_shorter(step % 10, slack, longest, edit rng)
    attempt.expect_consistent()
    expect attempt.layout.overlaps == 0
    expect attempt.layout.longest_chain() <= longest and attempt.layout.total_size <= total + slack
  }
}

test "a chain is widened just when it has more neighbors than there's room for around it" {
  (leaves, expected) = each((4, 1), (5, 2))
  graphs = Graphs.new(Problem.new(star(leaves), grid(5, 5)))
  var rng = random.new(1)
  var attempt = Attempt.new(graphs, edit rng)
  attempt.layout.add(0, 12, attached_to: none)
  attempt.grow(1, edit rng)
  expect attempt.layout.chains[0].size() == expected
}

test "a piece starts on a free node while there is one" (seed: u64) {
  var rng = random.new(seed), layout = Layout.new(3, 3)
  layout.add(0, 0, attached_to: none)
  layout.add(2, 2, attached_to: none)
  expect starting_node(layout, [0, 1, 2], edit rng) == 1
  expect starting_node(layout, [2], edit rng) == 2
}
