import embedding { Graph, Problem, Resource, find_shortage }
import random
import ./model
import ./shapes { apart, complete, grid, path, ring, star }

fn shortage(take wanted: Graph, take host: Graph, unusable: [Int] = []) -> (Resource, Int, Int)? {
  found = try find_shortage(Problem.new(wanted, host, unusable))
  (found.resource, found.needed, found.available)
}

test "each wanted node needs a usable host node" {
  expect shortage(path(5), path(4)) == (Resource.nodes, 5, 4)
  expect shortage(path(4), path(4), [3, 3]) == (Resource.nodes, 4, 3)
  expect shortage(path(1), path(0)) == (Resource.nodes, 1, 0)
}

test "a node with more neighbors than any host node needs a longer chain" {
  // Nine neighbors take four nodes of a grid, which have ten edges to spare.
  expect shortage(complete(10), grid(6, 6)) == (Resource.nodes, 40, 36)
}

test "each wanted edge needs a host edge, and so does each step along a chain" {
  expect shortage(ring(4), path(4)) == (Resource.edges, 4, 3)
  expect shortage(ring(3), ring(4), [0]) == (Resource.edges, 3, 2)

  // Both have five edges, but the star's center needs two host nodes and the edge between them.
  wanted = Graph { node_count: 5, edges: star(4).edges + [(1, 2)] }
  host = Graph { node_count: 6, edges: [(0, 1), (0, 2), (0, 3), (3, 4), (3, 5)] }
  expect shortage(wanted, host) == (Resource.edges, 6, 5)
}

test "no length of ring has room for a fork" {
  expect shortage(star(3), ring(1000)) == (Resource.branches, 1, 0)
}

test "a broken node can cut the host into pieces that are all too small" {
  expect shortage(path(6), path(10), [4]) == (Resource.connected_nodes, 6, 5)
  expect shortage(path(5), path(10), [4]) is none
}

test "an exact fit is no shortage, however often its edges are listed" {
  graph = each(path(0), path(1), ring(5), star(6), complete(6), grid(4, 3))
  doubled = Graph { ..graph, edges: graph.edges + graph.edges.map(((a, b)) => (b, a)) }
  expect shortage(doubled, graph) is none
}

test "where there's a shortage, trying everything finds no embedding" (seed: u64) {
  var rng = random.new(seed)
  small = model.small_problem(edit rng)
  if shortage(small.wanted, small.host, small.unusable) is not none {
    expect not model.has_embedding(small.wanted, small.host, small.unusable)
  }
}

test "the first shortage is reported, with the model's numbers" {
  graphs = [
    path(0),
    path(1),
    path(4),
    path(9),
    ring(5),
    star(3),
    star(7),
    complete(4),
    complete(6),
    grid(3, 2),
    grid(3, 3),
    apart([ring(3), ring(3), path(1)]),
    apart([complete(4), complete(4)]),
    apart([path(3), star(3), path(2)]),
  ]

  var seen = Set<List<Resource>>()
  for wanted in graphs {
    for host in graphs {
      for broken_count in 0..=min(host.node_count, 2) {
        unusable =
          List.filled_by(broken_count, i => host.node_count / 2 - i).filter(node => node >= 0)
        expected = model.shortages(wanted, host, unusable)
        expect find_shortage(Problem.new(wanted, host, unusable)) == expected.first()
        seen.add(expected.first_items(2).map(count => count.resource))
      }
    }
  }

  // These graphs do put each resource up against each later one.
  for i, first in Resource.all {
    for second in Resource.all[i + 1..] { expect seen.has([first, second]) }
  }
}

test "counting agrees with the model when edges repeat or loop" (seed: u64) {
  var rng = random.new(seed)
  small = model.small_problem(edit rng)
  expect find_shortage(Problem.new(small.wanted, small.host, small.unusable))
    == model.shortages(small.wanted, small.host, small.unusable).first()
}
