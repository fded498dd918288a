// Why a connected piece of the wanted graph is no larger than some piece of the host.

part of counting

proof fn piece_fits_in_a_piece(
  problem: Problem,
  embedding: Embedding,
  piece: [Int],
  host_pieces: [List<Int>],
  limit: Int,
) {
  require is_valid(problem, embedding), is_piece(problem.wanted_neighbors, piece)
  require every home in host_pieces {
    is_piece(problem.host_neighbors, home) and home.size <= limit and home.size <= 1 << 48
  }

  require every node in 0..problem.host.node_count {
    any home in host_pieces { home.has(node) }
  }

  claim piece.size <= limit

  chains = embedding.chains
  start = chains[piece[0]][0]
  if host_pieces.first_where(home => home.has(start)) is some(home) {
    prove every i, v in piece { home.has(chains[v][0]) } by {
      chains_stay_home(problem, embedding, piece, home, i)
    }

    pigeonhole(piece, v => first_node(chains, v), home)
  }
}

spec fn first_node(chains: [List<Int>], v: Int) -> Int {
  if 0 <= v < chains.size and chains[v].size > 0 { chains[v][0] } else { -1 }
}

// Each chain touches an earlier one, which is already known to lie in `home`.
proof fn chains_stay_home(
  problem: Problem,
  embedding: Embedding,
  piece: [Int],
  home: [Int],
  i: Int,
) {
  require is_valid(problem, embedding),
    is_piece(problem.wanted_neighbors, piece),
    0 <= i < piece.size
  require is_piece(problem.host_neighbors, home), home.size <= 1 << 48
  require home.has(embedding.chains[piece[0]][0])
  decreases i
  claim every node in embedding.chains[piece[i]] { home.has(node) }

  chain = embedding.chains[piece[i]]
  if i > 0 {
    earlier = piece[..i].find_where(v => problem.wanted_neighbors[v].has(piece[i])) else 0
    chains_stay_home(problem, embedding, piece, home, earlier)
    neighbors_touch(problem, embedding, piece[earlier], piece[i])
    touching_chain_enters(problem, embedding.chains[piece[earlier]], chain, home)
  }

  chain_stays_home(problem, chain, home)
}

proof fn touching_chain_enters(problem: Problem, inside: [Int], chain: [Int], home: [Int]) {
  require is_piece(problem.host_neighbors, home), rules.touch(problem.host, inside, chain)
  require every node in inside { home.has(node) and not problem.unusable.has(node) }
  require every node in chain { not problem.unusable.has(node) }
  claim any node in chain { home.has(node) }
}

proof fn chain_stays_home(problem: Problem, chain: [Int], home: [Int]) {
  require is_piece(problem.host_neighbors, home), home.size <= 1 << 48
  require rules.is_connected(problem.host, chain), any node in chain { home.has(node) }
  require every node in chain {
    0 <= node < problem.host.node_count and not problem.unusable.has(node)
  }

  claim every node in chain { home.has(node) }

  prove rules.is_cut_off(problem.host, chain, home)
}
