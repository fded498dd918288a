// Checks any embedding, whoever made it, in time linear in the sizes of the graphs and the chains.

import ./flaws { Flaw, is_in_chains, is_in_embedding }
import ./problem { Graph, Problem }
import ./rules {
  Embedding, are_disjoint, are_usable, are_valid_chains, is_connected, is_cut_off, is_valid, serves,
  touch,
}

pub fn check(problem: Problem, embedding: Embedding) fails Flaw {
  claim succeeds == is_valid(problem, embedding)
  claim if fails flaw { is_in_embedding(flaw, problem, embedding) }

  owners = check_chains(problem, embedding.chains)
  if embedding.links.size != problem.wanted.edges.size {
    fail :wrong_link_count(problem.wanted.edges.size, embedding.links.size)
  }

  for edge, (u, v) in problem.wanted.edges {
    invariant every i, done in problem.wanted.edges[..edge] {
      serves(problem.host, embedding.links[i], embedding.chains[done.0], embedding.chains[done.1])
    }

    (a, b) = embedding.links[edge]
    joins_chains =
      (owners.get(a) == u and owners.get(b) == v) or (owners.get(a) == v and owners.get(b) == u)
    if not joins_chains { fail :link_misses_chains(edge) }
    if not problem.host_neighbors[a].has(b) { fail :link_not_in_host(edge) }
  }
}

pub fn link_chains(problem: Problem, chains: [List<Int>]) -> Embedding fails Flaw {
  claim succeeds
    == (are_valid_chains(problem, chains) and every edge in problem.wanted.edges {
      touch(problem.host, chains[edge.0], chains[edge.1])
    })

  claim if fails flaw { is_in_chains(flaw, problem, chains) }
  claim if succeeds {
    result.chains == chains
      and is_valid(problem, result)
      and rules.has_links_in_order(problem, result)
  }

  contacts = contacts_of(problem.host, check_chains(problem, chains))
  var links = List<(Int, Int)>()
  for edge, ends in problem.wanted.edges {
    invariant links.size == edge
    invariant every i, done in problem.wanted.edges[..edge] {
      problem.host.joins(links[i].0, links[i].1)
        and chains[done.0].has(links[i].0)
        and chains[done.1].has(links[i].1)
    }

    links.push(contacts.get(ends) else fail :chains_do_not_touch(edge))
  }

  Embedding { chains, links }
}

// Checks just the chosen chains, and the wanted edges between them. The others have to be empty.
// Returns the chain that each used host node is in.
pub fn check_some(problem: Problem, chains: [List<Int>], chosen: Set<Int>) -> Map<Int, Int>
    fails Flaw {
  proved require chains.size == problem.wanted.node_count
  claim if fails flaw { is_in_chains(flaw, problem, chains) }
  claim if fails :empty_chain(chain) { chosen.has(chain) }
  claim if fails :chains_do_not_touch(edge) {
    chosen.has(problem.wanted.edges[edge].0) and chosen.has(problem.wanted.edges[edge].1)
  }

  claim if succeeds {
    are_owners(result, chains)
      and are_usable(problem, chains)
      and (every chain, nodes in chains {
        if chosen.has(chain) { nodes.size > 0 and is_connected(problem.host, nodes) }
      })
      and every edge in problem.wanted.edges {
        if chosen.has(edge.0) and chosen.has(edge.1) {
          touch(problem.host, chains[edge.0], chains[edge.1])
        }
      }
  }

  check_nodes(problem, chains)
  owners = owners_of(chains)
  for chain, nodes in chains {
    invariant every at, done in chains[..chain] {
      if chosen.has(at) { done.size > 0 and is_connected(problem.host, done) }
    }

    if not chosen.has(chain) { continue }
    if nodes.is_empty() { fail :empty_chain(chain) }
    if not is_one_piece(problem, nodes) { fail :disconnected_chain(chain) }
  }

  contacts = contacts_of(problem.host, owners)
  for edge, (u, v) in problem.wanted.edges {
    invariant every done in problem.wanted.edges[..edge] {
      if chosen.has(done.0) and chosen.has(done.1) {
        touch(problem.host, chains[done.0], chains[done.1])
      }
    }

    if chosen.has(u) and chosen.has(v) and not contacts.has((u, v)) {
      fail :chains_do_not_touch(edge)
    }
  }

  owners
}

// For each ordered pair of chains that touch, a host edge from the first to the second.
fn contacts_of(host: Graph, owners: Map<Int, Int>) -> Map<(Int, Int), (Int, Int)> {
  claim every pair, link in result {
    host.joins(link.0, link.1) and owners.get(link.0) == pair.0 and owners.get(link.1) == pair.1
  }

  claim every edge in host.edges {
    if owners.get(edge.0) is some(u) and owners.get(edge.1) is some(v) {
      result.has((u, v)) and result.has((v, u))
    }
  }

  var contacts = Map<(Int, Int), (Int, Int)>()
  for (a, b) in host.edges {
    if owners.get(a) is some(u) and owners.get(b) is some(v) {
      contacts[(u, v)] = (a, b)
      contacts[(v, u)] = (b, a)
    }
  }

  contacts
}

// Returns the chain that each used host node is in.
fn check_chains(problem: Problem, chains: [List<Int>]) -> Map<Int, Int> fails Flaw {
  claim succeeds == are_valid_chains(problem, chains)
  claim if fails flaw { is_in_chains(flaw, problem, chains) }
  claim if succeeds { are_owners(result, chains) }

  if chains.size != problem.wanted.node_count {
    fail :wrong_chain_count(problem.wanted.node_count, chains.size)
  }

  check_nodes(problem, chains)
  owners = owners_of(chains)
  for chain, nodes in chains {
    invariant every done in chains[..chain] { done.size > 0 and is_connected(problem.host, done) }

    if nodes.is_empty() { fail :empty_chain(chain) }
    if not is_one_piece(problem, nodes) { fail :disconnected_chain(chain) }
  }

  owners
}

fn check_nodes(problem: Problem, chains: [List<Int>]) fails Flaw {
  claim succeeds == are_usable(problem, chains)
  claim if fails flaw { is_in_chains(flaw, problem, chains) }

  for chain, nodes in chains {
    if nodes.first_where(node => not problem.is_usable(node)) is some(node) {
      if problem.host.has_node(node) { fail :unusable_node(chain, node) }
      fail :node_not_in_host(chain, node)
    }
  }
}

fn owners_of(chains: [List<Int>]) -> Map<Int, Int> fails Flaw {
  claim succeeds == are_disjoint(chains)

  // A node that's listed twice is a flaw whatever the problem is.
  claim if fails flaw {
    every problem: Problem { is_in_chains(flaw, problem, chains) }
  }

  claim if succeeds { are_owners(result, chains) }

  var owners = Map<Int, Int>()
  for chain, nodes in chains {
    invariant are_owners(owners, chains[..chain]) and are_disjoint(chains[..chain])

    for at, node in nodes {
      invariant every other, owner in owners {
        if owner == chain {
          nodes[..at].has(other)
        } else {
          0 <= owner < chain and chains[owner].has(other)
        }
      }

      invariant every u in 0..chain {
        every other in chains[u] { owners.get(other) == u }
      }

      invariant every other in nodes[..at] { owners.get(other) == chain }
      invariant nodes[..at].all_distinct(other => other)

      if owners.get(node) is some(owner) {
        if owner == chain { fail :repeated_node(chain, node) }
        fail :shared_node(owner, chain, node)
      }

      owners[node] = chain
    }
  }

  owners
}

pub spec fn are_owners(owners: Map<Int, Int>, chains: [List<Int>]) -> Bool {
  (every node, owner in owners { 0 <= owner < chains.size and chains[owner].has(node) })
    and every chain, nodes in chains {
      every node in nodes { owners.get(node) == chain }
    }
}

// Walks outward from the chain's first node, and sees whether that reaches all the others.
pub fn is_one_piece(problem: Problem, chain: [Int]) -> Bool {
  proved require chain.size > 0 and every node in chain { problem.is_usable(node) }
  claim result == is_connected(problem.host, chain)

  var unreached = Set.of(chain), reached: List<Int> = [chain[0]], done = 0
  _ = unreached.swap_remove(chain[0])
  while done < reached.size {
    invariant 0 <= done <= reached.size
    invariant is_walk(problem, chain, reached, unreached)
    invariant every a in reached[..done] {
      every b in problem.host_neighbors[a] { not unreached.has(b) }
    }

    decreases unreached.size + reached.size - done

    reach(problem.host_neighbors[reached[done]], edit reached, edit unreached)
    done += 1
  }

  prove is_cut_off(problem.host, chain, reached)
  unreached.is_empty()
}

// Moves those of the nodes that are still unreached to the end of `reached`.
fn reach(nodes: Set<Int>, edit reached: List<Int>, edit unreached: Set<Int>) {
  claim (old reached).is_prefix_of(reached)
  claim reached.size + unreached.size == old reached.size + old unreached.size
  claim every node: Int {
    unreached.has(node) == ((old unreached).has(node) and not nodes.has(node))
  }

  claim every node: Int {
    reached.has(node)
      == ((old reached).has(node) or ((old unreached).has(node) and nodes.has(node)))
  }

  for node in nodes {
    if unreached.swap_remove(node) { reached.push(node) }
  }
}

// Whether `reached` and `unreached` divide the chain, and no cut separates a node that has been
// reached from the first one.
spec fn is_walk(problem: Problem, chain: [Int], reached: [Int], unreached: Set<Int>) -> Bool {
  chain.size > 0
    and reached.has(chain[0])
    and (every node in reached { chain.has(node) and not unreached.has(node) })
    and (every node in unreached { chain.has(node) })
    and (every node in chain { reached.has(node) or unreached.has(node) })
    and every part: List<Int> {
      if is_cut_off(problem.host, chain, part) {
        every node in reached { part.has(node) == part.has(chain[0]) }
      }
    }
}
