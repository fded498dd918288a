import ../problem { Graph, Problem }
import ../tests/shapes { path }
import ./layout { Layout }

// Lays chains of these lengths end to end in a host that's a path, and offers them as the best.
fn Start.offer(edit self, lengths: [Size]) {
  @work.layout = Layout.new(lengths.size, @work.graphs.host.size)
  var node = 0
  for owner, length in lengths {
    for at in 0..length {
      @work.layout.add(owner, node, attached_to: if at > 0 { node - 1 } else { none })
      node += 1
    }
  }

  @keep_if_best()
}

// The lengths of the chains that are kept, when three chains are offered several times.
fn best_of(offers: [List<Size>], host_size: Size = 12, unusable: [Int] = []) -> List<Int>? {
  problem = Problem.new(Graph { node_count: 3, edges: [] }, path(host_size), unusable)
  (graphs, pieces) = (Graphs.new(problem), Pieces.new(problem))
  var rng = random.new(1)
  var start = Start.new(graphs, pieces, edit rng)
  for lengths in offers { start.offer(lengths) }
  (try start.best).chains.map(chain => chain.size)
}

test "a shorter longest chain wins, even if it takes more nodes" {
  expect best_of([[4, 1, 1], [3, 3, 3]]) == [3, 3, 3]
  expect best_of([[3, 3, 3], [4, 1, 1]]) == [3, 3, 3]
}

test "of two with the same longest chain, the one with fewer nodes wins" {
  expect best_of([[3, 2, 2], [1, 3, 2]]) == [1, 3, 2]
  expect best_of([[1, 3, 2], [3, 2, 2]]) == [1, 3, 2]
}

test "a layout that leaves no usable node for a wanted node with no edges isn't kept" {
  expect best_of([[2, 2, 0]], host_size: 5) == [2, 2, 1]
  expect best_of([[2, 2, 0]], host_size: 5, unusable: [4]) is none
  expect best_of([[3, 1, 0], [2, 2, 0]], host_size: 4) is none
  expect best_of([[4, 1, 0], [3, 3, 0]], host_size: 6) == [4, 1, 1]
}
