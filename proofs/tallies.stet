// Why a valid embedding never takes more of a resource than the host has.

part of counting

proof fn supplies_meet_demands(
  problem: Problem,
  embedding: Embedding,
  tally: Tally,
  top_degree: Size,
  demands: [Int],
  supplies: [Int],
) {
  require is_valid(problem, embedding)
  require every neighbors in problem.host_neighbors { neighbors.size <= top_degree }
  require demands.size == problem.wanted.node_count and supplies.size == problem.host.node_count
  require every v, amount in demands {
    amount == demand(tally, problem.wanted_neighbors[v].size, top_degree)
  }

  require every node, amount in supplies { amount == supply(problem, tally, node) }
  claim demands.sum() <= supplies.sum()

  prove every v, chain in embedding.chains { demands[v] <= total(supplies, chain) } by {
    chain_has_enough_ends(problem, embedding, v)
    chain_meets_demand(
      problem,
      chain,
      problem.wanted_neighbors[v].size,
      tally,
      top_degree,
      supplies,
    )
  }

  disjoint_chains_share_out(embedding.chains, demands, supplies)
}

// The amounts at some nodes, added up.
spec fn total(amounts: [Int], nodes: [Int]) -> Int { nodes.sum(node => amounts.get(node) else 0) }

spec fn degree_of(problem: Problem, node: Int) -> Int {
  if 0 <= node < problem.host_neighbors.size { problem.host_neighbors[node].size } else { 0 }
}

spec fn ends_of(problem: Problem, nodes: [Int]) -> Int {
  nodes.sum(node => degree_of(problem, node))
}

// A chain's nodes have an edge end for each wanted neighbor, and two for each node after the first.
proof fn chain_has_enough_ends(problem: Problem, embedding: Embedding, v: Int) {
  require is_valid(problem, embedding), 0 <= v < problem.wanted.node_count
  claim problem.wanted_neighbors[v].size + 2 * (embedding.chains[v].size - 1)
    <= ends_of(problem, embedding.chains[v])

  chain = embedding.chains[v]
  exits = exits_of(problem, chain, [chain[0]], problem.host_neighbors[chain[0]].keys())
  each_neighbor_takes_an_exit(problem, embedding, v, exits)
}

// Whether `exits` has every host node that's next to `part` and outside it, and is no longer than
// the list of edge ends that `part` has to spare.
spec fn are_exits(problem: Problem, part: [Int], exits: [Int]) -> Bool {
  exits.size + 2 * (part.size - 1) <= ends_of(problem, part) and every a in part {
    0 <= a < problem.host_neighbors.size
      and every b in problem.host_neighbors[a] { part.has(b) or exits.has(b) }
  }
}

// Grows `part` into the whole chain, along one edge at a time. Each such edge uses up two ends.
spec fn exits_of(problem: Problem, chain: [Int], part: [Int], exits: [Int]) -> [Int] {
  require chain.size <= 1 << 48,
    rules.is_connected(problem.host, chain),
    chain.all_distinct(node => node)
  require every node in chain {
    0 <= node < problem.host.node_count and not problem.unusable.has(node)
  }

  require 0 < part.size <= chain.size,
    part.all_distinct(node => node),
    every node in part { chain.has(node) }
  require are_exits(problem, part, exits)
  decreases chain.size - part.size
  claim are_exits(problem, chain, result)

  if chain.first_where(b => not part.has(b) and part.any(a => problem.host.joins(a, b)))
      is some(next) {
    from = part.first_where(a => problem.host.joins(a, next)) else return []
    onward = problem.host_neighbors[next].keys()
    prove exits.has(next) and onward.has(from)
    grown = part + [next]
    grown_exits = dropping(exits, next) + dropping(onward, from)
    proof distinct_push(part, next, node => node)
    proof pigeonhole(grown, node => node, chain)
    prove are_exits(problem, grown, grown_exits)
    return exits_of(problem, chain, grown, grown_exits)
  }

  prove rules.is_cut_off(problem.host, chain, part)
  prove every node in chain { part.has(node) }
  proof pigeonhole(chain, node => node, part)
  proof subset_sum(part, chain, node => degree_of(problem, node))
  exits
}

spec fn dropping(nodes: [Int], node: Int) -> [Int] {
  require nodes.has(node)
  claim result.size == nodes.size - 1
  claim every other in nodes { other == node or result.has(other) }

  nodes.without(nodes.find(node) else 0)
}

proof fn subset_sum(some_nodes: [Int], all_nodes: [Int], amount: fn(Int) -> Int) {
  require some_nodes.all_distinct(node => node), every node in some_nodes { all_nodes.has(node) }
  require every node in all_nodes { amount(node) >= 0 }
  decreases some_nodes.size
  claim some_nodes.sum(amount) <= all_nodes.sum(amount)

  if some_nodes.last() is some(last) {
    at = all_nodes.find(last) else 0
    subset_sum(some_nodes[..some_nodes.size - 1], all_nodes.without(at), amount)
  }
}

pub spec fn owner_of(chains: [List<Int>], node: Int) -> Int {
  chains.find_where(chain => chain.has(node)) else -1
}

pub proof fn neighbors_touch(problem: Problem, embedding: Embedding, v: Int, u: Int) {
  require is_valid(problem, embedding), problem.wanted.joins(v, u)
  claim rules.touch(problem.host, embedding.chains[v], embedding.chains[u])
}

proof fn each_neighbor_takes_an_exit(problem: Problem, embedding: Embedding, v: Int, exits: [Int]) {
  require is_valid(problem, embedding), 0 <= v < problem.wanted.node_count
  require are_exits(problem, embedding.chains[v], exits)
  claim problem.wanted_neighbors[v].size <= exits.size

  chains = embedding.chains
  owners = exits.map(node => owner_of(chains, node))
  prove every u in problem.wanted_neighbors[v] { owners.has(u) } by {
    prove 0 <= u < chains.size and u != v
    neighbors_touch(problem, embedding, v, u)
    prove every b in chains[u] { owner_of(chains, b) == u and not chains[v].has(b) }
    prove any b in chains[u] { exits.has(b) }
  }

  pigeonhole(problem.wanted_neighbors[v].keys(), u => u, owners)
}

proof fn chain_meets_demand(
  problem: Problem,
  chain: [Int],
  degree: Size,
  tally: Tally,
  top_degree: Size,
  supplies: [Int],
) {
  require chain.size > 0,
    every node in chain {
      0 <= node < problem.host.node_count and not problem.unusable.has(node)
    }

  require degree + 2 * (chain.size - 1) <= ends_of(problem, chain)
  require every neighbors in problem.host_neighbors { neighbors.size <= top_degree }
  require supplies.size == problem.host.node_count
  require every node, amount in supplies { amount == supply(problem, tally, node) }
  claim demand(tally, degree, top_degree) <= total(supplies, chain)

  // Each node has only so many ends, so a chain that has enough of them can't be too short.
  prove ends_of(problem, chain) <= chain.size * top_degree
  prove shortest_chain(degree, top_degree) <= chain.size
  prove if tally is :nodes { total(supplies, chain) == chain.size }
}

// No node is in two chains, so no part of the supply is counted twice.
proof fn disjoint_chains_share_out(chains: [List<Int>], demands: [Int], supplies: [Int]) {
  require rules.are_disjoint(chains), demands.size == chains.size
  require every amount in supplies { amount >= 0 }
  require every chain in chains {
    every node in chain { 0 <= node < supplies.size }
  }

  require every v, chain in chains { demands[v] <= total(supplies, chain) }
  claim demands.sum() <= supplies.sum()

  used = nodes_of(chains)
  demands_add_up(chains, demands, supplies)
  disjoint_nodes_are_distinct(chains)
  prove every node in used { range_list(0, supplies.size).has(node) } by {
    prove 0 <= node < supplies.size and range_list(0, supplies.size)[node] == node
  }

  subset_sum(used, range_list(0, supplies.size), node => supplies.get(node) else 0)
}

spec fn nodes_of(chains: [List<Int>]) -> [Int] {
  claim every node in result {
    any chain in chains { chain.has(node) }
  }

  last = chains.last() else return []
  nodes_of(chains[..chains.size - 1]) + last
}

proof fn demands_add_up(chains: [List<Int>], demands: [Int], supplies: [Int]) {
  require demands.size == chains.size,
    every v, chain in chains { demands[v] <= total(supplies, chain) }
  claim demands.sum() <= total(supplies, nodes_of(chains))

  if chains.size > 0 {
    demands_add_up(chains[..chains.size - 1], demands[..chains.size - 1], supplies)
  }
}

proof fn disjoint_nodes_are_distinct(chains: [List<Int>]) {
  require rules.are_disjoint(chains)
  claim nodes_of(chains).all_distinct(node => node)

  if chains.size > 0 { disjoint_nodes_are_distinct(chains[..chains.size - 1]) }
}
