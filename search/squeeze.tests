import random
import ../problem { Graph }
import ../tests/model
import ../tests/shapes { grid, path, random_piece, star }

fn lists_of(shape: Graph) -> List<List<Int>> {
  List.filled_by(shape.node_count, a => {
    List.filled_by(shape.node_count, b => b).filter(b => a != b and model.joins(shape, a, b))
  })
}

fn squeezed_in(
  wanted: Graph,
  host: Graph,
  chains: [List<Int>],
  limit: Size,
  pinned: [Int] = [],
) -> List<List<Int>>? {
  is_pinned = List.filled_by(chains.size, owner => pinned.has(owner))
  squeezed(lists_of(wanted), lists_of(host), chains, is_pinned, limit)
}

test "a spare node is dropped from the middle of a chain that has another way round" {
  // 0 1 2    The long chain is the square at the top right.
  // 3 4 5
  // 6 7 8
  short = squeezed_in(path(3), grid(3, 3), [[0], [1, 2, 4, 5], [8]], limit: 3)
  expect short == [[0], [1, 2, 5], [8]] or short == [[0], [1, 4, 5], [8]]
}

test "a long chain that has been cut down is valid, and has no spare node left" (seed: u64) {
  // The first chain has all the host but the last few nodes, which are its neighbors.
  var rng = random.new(seed)
  (size, leaves) = (rng.between(2, 14), rng.below(4))
  var host = random_piece(size, rng.below(12), edit rng)
  host.node_count += leaves
  for leaf in 0..leaves {
    for _ in 0..rng.between(1, 3) { host.edges.push((size + leaf, rng.below(size))) }
  }

  wanted = star(leaves)
  chains: List<List<Int>> =
    [List.filled_by(size, node => node)] + List.filled_by(leaves, leaf => [size + leaf])
  if squeezed_in(wanted, host, chains, limit: size - 1, pinned: [1, 2, 3]) is some(short) {
    expect model.chains_fit(wanted, host, [], short)
    expect model.without_a_spare_node(wanted, host, short, 0).is_empty()
  } else {
    expect model.without_a_spare_node(wanted, host, chains, 0).is_empty()
  }
}

test "nodes are passed along by a full chain, unless it's pinned" {
  chains: List<List<Int>> = [[0], [1, 2, 3], [4, 5], [6]]
  expect squeezed_in(path(4), path(7), chains, limit: 2, pinned: [0])
    == [[0], [1, 2], [3, 4], [5, 6]]
  expect squeezed_in(path(4), path(7), chains, limit: 2, pinned: [0, 2]) is none
}
