// What an embedding is, and what makes one valid. The checker and the counts are both proved
// against these definitions, which use only what the caller supplied.

import ./problem { Graph, Problem }

pub data Embedding {
  // For each wanted node, the host nodes that stand for it.
  chains: List<List<Int>>,
  // For each wanted edge, in the order that they were listed, the host edge that serves it.
  links: List<(Int, Int)>,
}

pub spec fn is_valid(problem: Problem, embedding: Embedding) -> Bool {
  are_valid_chains(problem, embedding.chains)
    and embedding.links.size == problem.wanted.edges.size
    and every i, edge in problem.wanted.edges {
      serves(problem.host, embedding.links[i], embedding.chains[edge.0], embedding.chains[edge.1])
    }
}

pub spec fn are_valid_chains(problem: Problem, chains: [List<Int>]) -> Bool {
  chains.size == problem.wanted.node_count
    and are_usable(problem, chains)
    and are_disjoint(chains)
    and every chain in chains { chain.size > 0 and is_connected(problem.host, chain) }
}

pub spec fn are_usable(problem: Problem, chains: [List<Int>]) -> Bool {
  every chain in chains {
    every node in chain {
      0 <= node < problem.host.node_count and not problem.unusable.has(node)
    }
  }
}

// No host node is listed twice, whether in two chains or in one.
pub spec fn are_disjoint(chains: [List<Int>]) -> Bool {
  every u, first in chains {
    every v, second in chains {
      every i, a in first {
        every j, b in second { a != b or (u == v and i == j) }
      }
    }
  }
}

// However a connected chain is divided in two, some host edge joins the parts.
pub spec fn is_connected(host: Graph, chain: [Int]) -> Bool {
  every part: List<Int> {
    if is_cut_off(host, chain, part) {
      (every node in chain { part.has(node) }) or (every node in chain { not part.has(node) })
    }
  }
}

// Whether no host edge leads from the chain's nodes in `part` to its other nodes.
pub spec fn is_cut_off(host: Graph, chain: [Int], part: [Int]) -> Bool {
  every a in chain {
    every b in chain {
      if host.joins(a, b) { part.has(a) == part.has(b) }
    }
  }
}

// Whether the link is a host edge with one end in each of the two chains.
pub spec fn serves(host: Graph, link: (Int, Int), first: [Int], second: [Int]) -> Bool {
  host.joins(link.0, link.1)
    and ((first.has(link.0) and second.has(link.1)) or (first.has(link.1) and second.has(link.0)))
}

pub spec fn touch(host: Graph, first: [Int], second: [Int]) -> Bool {
  any a in first {
    any b in second { host.joins(a, b) }
  }
}

// Whether the link for each wanted edge (u, v) starts in u's chain and ends in v's.
pub spec fn has_links_in_order(problem: Problem, embedding: Embedding) -> Bool {
  embedding.chains.size == problem.wanted.node_count
    and embedding.links.size == problem.wanted.edges.size
    and every i, edge in problem.wanted.edges {
      embedding.chains[edge.0].has(embedding.links[i].0)
        and embedding.chains[edge.1].has(embedding.links[i].1)
    }
}

pub spec fn are_ascending(chains: [List<Int>]) -> Bool {
  every chain in chains {
    every i in 1..chain.size { chain[i - 1] <= chain[i] }
  }
}

// Whether no chain has more nodes than the limit, if there is one. That's no part of being valid.
pub spec fn are_within(chains: [List<Int>], limit: Size?) -> Bool {
  if limit is some(most) {
    every chain in chains { chain.size <= most }
  }
}
