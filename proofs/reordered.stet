// Why chains that are valid stay so when their nodes are put in order, and why they get no shorter.

part of given

pub proof fn order_does_not_matter(
  problem: Problem,
  embedding: rules.Embedding,
  chains: [List<Int>],
) {
  require rules.is_valid(problem, embedding), chains.size == embedding.chains.size
  require every owner, chain in chains { is_permutation(chain, embedding.chains[owner]) }
  claim rules.are_valid_chains(problem, chains)
  claim every edge in problem.wanted.edges {
    rules.touch(problem.host, chains[edge.0], chains[edge.1])
  }

  prove every owner, chain in chains { rules.is_connected(problem.host, chain) } by {
    same_nodes_are_connected(problem.host, embedding.chains[owner], chain)
  }

  prove every owner, chain in chains { chain.all_distinct(node => node) } by {
    prove embedding.chains[owner].all_distinct(node => node)
  }

  prove rules.are_disjoint(chains)
}

proof fn same_nodes_are_connected(host: Graph, first: [Int], second: [Int]) {
  require rules.is_connected(host, first), every node: Int { first.has(node) == second.has(node) }
  claim rules.is_connected(host, second)

  // Whether a division cuts a chain depends only on which nodes the chain has.
  prove every part: List<Int> {
    rules.is_cut_off(host, first, part) == rules.is_cut_off(host, second, part)
  }
}

pub proof fn kept_chain_is_no_shorter(old_chains: [List<Int>], chains: [List<Int>], owner: Int) {
  require chain_of(old_chains, owner).all_distinct(node => node), is_kept(old_chains, chains, owner)
  claim chain_of(old_chains, owner).size <= chain_of(chains, owner).size

  pigeonhole(chain_of(old_chains, owner), node => node, chain_of(chains, owner))
}
