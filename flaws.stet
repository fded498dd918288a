// What can be wrong with an embedding, and what it means for each flaw to really be there.

import ./problem { Problem }
import ./rules { Embedding, is_connected, touch }

// A `chain` is numbered by its wanted node, a `node` is one of the host's, and an `edge` is a
// position in the list of wanted edges.
pub type Flaw =
  | wrong_chain_count(expected: Int, given: Int)
  | node_not_in_host(chain: Int, node: Int)
  | unusable_node(chain: Int, node: Int)
  | repeated_node(chain: Int, node: Int)
  | shared_node(first_chain: Int, second_chain: Int, node: Int)
  | empty_chain(chain: Int)
  | disconnected_chain(chain: Int)
  | wrong_link_count(expected: Int, given: Int)
  | link_misses_chains(edge: Int)
  | link_not_in_host(edge: Int)
  | chains_do_not_touch(edge: Int)

Flaw is Shown {
  fn text(self) -> Text {
    match self {
      :wrong_chain_count(expected, given) => "the number of chains is {given}, and not {expected}"
      :node_not_in_host(chain, node) => "chain {chain} has node {node}, which isn't in the host"
      :unusable_node(chain, node) => "chain {chain} has node {node}, which is unusable"
      :repeated_node(chain, node) => "chain {chain} has node {node} twice"
      :shared_node(first, second, node) => "chains {first} and {second} share node {node}"
      :empty_chain(chain) => "chain {chain} is empty"
      :disconnected_chain(chain) => "chain {chain} isn't connected"
      :wrong_link_count(expected, given) => "the number of links is {given}, and not {expected}"
      :link_misses_chains(edge) => "the link for wanted edge {edge} doesn't join its two chains"
      :link_not_in_host(edge) => "the link for wanted edge {edge} isn't an edge of the host"
      :chains_do_not_touch(edge) => "no host edge joins the two chains of wanted edge {edge}"
    }
  }
}

// Whether the embedding has the flaw, at the place that the flaw names.
pub spec fn is_in_embedding(flaw: Flaw, problem: Problem, embedding: Embedding) -> Bool {
  chains = embedding.chains
  match flaw {
    :wrong_link_count(expected, given) =>
      expected == problem.wanted.edges.size and given == embedding.links.size and given != expected
    :link_misses_chains(edge) => problem.wanted.edges.get(edge) is some((u, v))
      and embedding.links.get(edge) is some((a, b))
      and not (holds(chains, u, a) and holds(chains, v, b))
      and not (holds(chains, u, b) and holds(chains, v, a))
    :link_not_in_host(edge) =>
      embedding.links.get(edge) is some((a, b)) and not problem.host.joins(a, b)
    else => is_in_chains(flaw, problem, chains)
  }
}

// The same, for chains that have no links.
pub spec fn is_in_chains(flaw: Flaw, problem: Problem, chains: [List<Int>]) -> Bool {
  match flaw {
    :wrong_chain_count(expected, given) =>
      expected == problem.wanted.node_count and given == chains.size and given != expected
    :node_not_in_host(chain, node) =>
      holds(chains, chain, node) and not (0 <= node < problem.host.node_count)
    :unusable_node(chain, node) => holds(chains, chain, node) and problem.unusable.has(node)
    :repeated_node(chain, node) => 0 <= chain < chains.size and has_twice(chains[chain], node)
    :shared_node(first, second, node) =>
      first < second and holds(chains, first, node) and holds(chains, second, node)
    :empty_chain(chain) => 0 <= chain < chains.size and chains[chain].size == 0
    :disconnected_chain(chain) =>
      0 <= chain < chains.size and not is_connected(problem.host, chains[chain])
    :chains_do_not_touch(edge) => chains.size == problem.wanted.node_count
      and problem.wanted.edges.get(edge) is some((u, v))
      and not touch(problem.host, chains[u], chains[v])
    :wrong_link_count(_, _) | :link_misses_chains(_) | :link_not_in_host(_) => false
  }
}

spec fn holds(chains: [List<Int>], chain: Int, node: Int) -> Bool {
  0 <= chain < chains.size and chains[chain].has(node)
}

pub spec fn has_twice(nodes: [Int], node: Int) -> Bool {
  any at, other in nodes { other == node and nodes[..at].has(node) }
}
