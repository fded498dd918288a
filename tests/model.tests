// A slow, plain reading of the spec, which calls none of the package's code.

import embedding { Embedding, Graph, PinFault, Resource, Shortage }
import random

pub fn joins(graph: Graph, a: Int, b: Int) -> Bool {
  graph.edges.has((a, b)) or graph.edges.has((b, a))
}

pub fn is_valid(wanted: Graph, host: Graph, unusable: [Int], embedding: Embedding) -> Bool {
  Embedding { chains, links } = embedding
  if not chains_fit(wanted, host, unusable, chains) or links.size != wanted.edges.size {
    return false
  }

  for i, (u, v) in wanted.edges {
    (a, b) = links[i]
    if not joins(host, a, b) { return false }
    if not (chains[u].has(a) and chains[v].has(b) or chains[u].has(b) and chains[v].has(a)) {
      return false
    }
  }

  true
}

// Whether the chains are an embedding, for some choice of links.
pub fn chains_fit(wanted: Graph, host: Graph, unusable: [Int], chains: [List<Int>]) -> Bool {
  used = chains.flat_map(chain => chain)
  chains.size == wanted.node_count
    and used.all(node => 0 <= node < host.node_count and not unusable.has(node))
    and Set.of(used).size == used.size
    and chains.all(chain => is_connected(host, chain))
    and wanted.edges.all(((u, v)) => chains[u].any(a => chains[v].any(b => joins(host, a, b))))
}

fn is_connected(host: Graph, chain: [Int]) -> Bool {
  reached_from(host, chain, chain.first() else return false).size == chain.size
}

// Those of the nodes that can be reached from the first, by way of each other.
fn reached_from(graph: Graph, nodes: [Int], first: Int) -> List<Int> {
  var reached: List<Int> = [first]
  for _ in nodes {
    reached = nodes.filter(a => reached.any(b => a == b or joins(graph, a, b)))
  }

  reached
}

// Every way to give each host node to one chain or to none.
pub fn all_chains(chain_count: Size, host_size: Size) -> List<List<List<Int>>> {
  List.filled_by((chain_count + 1).pow(host_size), code => {
    var chains = List.filled(chain_count, List<Int>()), digits = code
    for node in 0..host_size {
      owner = digits % (chain_count + 1)
      if owner < chain_count { chains[owner].push(node) }
      digits /= chain_count + 1
    }

    chains
  })
}

pub fn has_embedding(wanted: Graph, host: Graph, unusable: [Int], limit: Size? = none) -> Bool {
  all_chains(wanted.node_count, host.node_count)
    .any(chains => are_within(chains, limit) and chains_fit(wanted, host, unusable, chains))
}

// With no limit, any chains will do.
pub fn are_within(chains: [List<Int>], limit: Size?) -> Bool {
  most = limit else return true
  not chains.any(chain => chain.size > most)
}

// Each way to leave one spare node out of the owner's chain. The chains have to be valid.
pub fn without_a_spare_node(
  wanted: Graph,
  host: Graph,
  chains: [List<Int>],
  owner: Int,
) -> List<List<List<Int>>> {
  chains[owner]
    .map(spare => chains.map(chain => chain.filter(node => node != spare)))
    .filter(smaller => chains_fit(wanted, host, [], smaller))
}

// Whether dropping spare nodes from the long chains, in whatever order, always brings them within
// the limit. The chains have to be valid.
pub fn always_shrinks(wanted: Graph, host: Graph, chains: [List<Int>], limit: Size) -> Bool {
  long = List.filled_by(chains.size, owner => owner).filter(owner => chains[owner].size > limit)
  next = long.flat_map(owner => without_a_spare_node(wanted, host, chains, owner))
  long.is_empty()
    or (not next.is_empty() and next.all(smaller => always_shrinks(wanted, host, smaller, limit)))
}

// Every resource that the host is short of, as the README's table counts them, and in its order.
pub fn shortages(wanted: Graph, host: Graph, unusable: [Int]) -> List<Shortage> {
  wanted_nodes = List.filled_by(wanted.node_count, node => node)
  usable = List.filled_by(host.node_count, node => node).filter(node => not unusable.has(node))
  wanted_degrees = degrees(wanted, wanted_nodes)
  host_degrees = degrees(host, usable)
  lengths = wanted_degrees.map(degree => shortest_chain(degree, host_degrees.max() else 0))
  counts = [
    (Resource.nodes, lengths.sum(), usable.size),
    (Resource.branches, branches(wanted_degrees), branches(host_degrees)),
    (
      Resource.edges,
      wanted_degrees.sum() / 2 + lengths.sum(length => length - 1),
      host_degrees.sum() / 2,
    ),
    (Resource.connected_nodes, largest_piece(wanted, wanted_nodes), largest_piece(host, usable)),
  ]

  counts
    .map(((resource, needed, available)) => Shortage { resource, needed, available })
    .filter(count => count.needed > count.available)
}

fn degrees(graph: Graph, nodes: [Int]) -> List<Int> {
  nodes.map(a => nodes.count(b => a != b and joins(graph, a, b)))
}

fn branches(degrees: [Int]) -> Int {
  degrees.filter(degree => degree > 2).sum(degree => degree - 2)
}

// Adds nodes until there's an edge to spare for each neighbor. Where a longer chain would have no
// more edges to spare, it's counted as one node.
fn shortest_chain(degree: Int, top_degree: Int) -> Int {
  var length = 1
  while top_degree > 2 and length * top_degree - 2 * (length - 1) < degree { length += 1 }
  length
}

fn largest_piece(graph: Graph, nodes: [Int]) -> Int {
  nodes.map(first => reached_from(graph, nodes, first).size).max() else 0
}

// The wanted nodes whose chains don't have the same set of nodes as before.
pub fn changed(old_chains: [List<Int>], chains: [List<Int>]) -> List<Int> {
  List
    .filled_by(chains.size, owner => owner)
    .filter(
      owner => owner >= old_chains.size or old_chains[owner].sorted() != chains[owner].sorted()
    )
}

// The wanted nodes whose piece of the design is undamaged: its chains are valid for it, are within
// any limit, and share no node with another. There's a chain for each wanted node.
pub fn undamaged(
  wanted: Graph,
  host: Graph,
  unusable: [Int],
  chains: [List<Int>],
  limit: Size?,
) -> List<Int> {
  owners = List.filled_by(wanted.node_count, owner => owner)
  used = chains.flat_map(chain => chain)
  is_whole = owners.map(u => {
    is_connected(host, chains[u])
      and are_within([chains[u]], limit)
      and chains[u].all(a => not unusable.has(a) and used.count(b => b == a) == 1)
      and owners.all(v => {
        not joins(wanted, u, v) or chains[u].any(a => chains[v].any(b => joins(host, a, b)))
      })
  })

  owners.filter(owner => reached_from(wanted, owners, owner).all(other => is_whole[other]))
}

// Every reason that the README gives for pins not to hold. There's a chain for each wanted node.
pub fn pin_faults(
  wanted: Graph,
  host: Graph,
  unusable: [Int],
  chains: [List<Int>],
  pinned: [Int],
) -> List<PinFault> {
  var faults = List<PinFault>()
  for pin in pinned {
    chain = chains[pin]
    if chain.is_empty() {
      faults.push(:flaw(:empty_chain(pin)))
    } else if not is_connected(host, chain) {
      faults.push(:flaw(:disconnected_chain(pin)))
    }

    for node in chain {
      if unusable.has(node) { faults.push(:flaw(:unusable_node(pin, node))) }
      for other in pinned {
        if other > pin and chains[other].has(node) {
          faults.push(:flaw(:shared_node(pin, other, node)))
        }
      }
    }

    needed = List
      .filled_by(wanted.node_count, other => other)
      .count(other => joins(wanted, pin, other) and not pinned.has(other))
    available = List.filled_by(host.node_count, node => node).count(node => {
      not unusable.has(node)
        and chain.any(member => joins(host, member, node))
        and not pinned.any(other => chains[other].has(node))
    })

    if available < needed { faults.push(:walled_in(pin, needed, available)) }
  }

  for edge, (u, v) in wanted.edges {
    if pinned.has(u)
        and pinned.has(v)
        and not chains[u].any(a => chains[v].any(b => joins(host, a, b))) {
      faults.push(:flaw(:chains_do_not_touch(edge)))
    }
  }

  faults
}

// A problem that's small enough to solve by trying everything.
pub data SmallProblem { wanted: Graph, host: Graph, unusable: List<Int> }

// It may have repeated edges, loops in the host, separate pieces, or no nodes at all.
pub fn small_problem(edit rng: random.Rng) -> SmallProblem {
  wanted = small_graph(rng.below(5), edit rng)
  host = small_graph(
    rng.between(wanted.node_count, 6) - rng.below(min(wanted.node_count, 1) + 1),
    edit rng,
  )
  var unusable = List<Int>()
  for node in 0..host.node_count {
    if rng.chance(0.1) { unusable.push(node) }
  }

  SmallProblem {
    wanted: Graph { ..wanted, edges: wanted.edges.filter(((a, b)) => a != b) },
    host,
    unusable,
  }
}

fn small_graph(node_count: Size, edit rng: random.Rng) -> Graph {
  edge_count = rng.below(node_count * node_count + 1)
  Graph {
    node_count,
    edges: List.filled_by(edge_count, _ => (rng.below(node_count), rng.below(node_count))),
  }
}
