// Shows that no embedding exists, by counting things that the host has too few of.
//
// All the counts come from one fact. A connected chain of k nodes spends 2(k - 1) of its edge ends
// on holding together, and needs one more for each neighbor of its wanted node.

part proofs/counting

import ./problem { Problem }
import ./rules { Embedding, is_valid }

// Edges count only if both ends are usable, and a repeated edge counts once. A node with n
// neighbors has n - 2 branches, or none if it has fewer than three.
pub type Resource = nodes | edges | branches

// Any embedding would take at least `needed` of something, and the host has only `available`.
pub data Shortage { resource: Resource, needed: Int, available: Int }

Shortage is Shown {
  fn text(self) -> Text {
    "too few usable {@resource.name}: it takes at least {@needed}, and the host has {@available}"
  }
}

pub fn find_shortage(problem: Problem) -> Shortage? {
  claim if result is some(shortage) {
    shortage.needed > shortage.available
      and every embedding: Embedding { not is_valid(problem, embedding) }
  }

  shortage_of(problem, :nodes)
    else shortage_of(problem, :branches)
    else shortage_of(problem, :edges)
}

fn shortage_of(problem: Problem, resource: Resource) -> Shortage? {
  claim if result is some(shortage) {
    shortage.needed > shortage.available
      and every embedding: Embedding { not is_valid(problem, embedding) }
  }

  top_degree = problem.host_neighbors.map(neighbors => neighbors.size).max() else 0
  demands = problem.wanted_neighbors.map(neighbors => demand(resource, neighbors.size, top_degree))
  supplies = List.filled_by(problem.host.node_count, node => supply(problem, resource, node))
  prove every embedding: Embedding {
    if is_valid(problem, embedding) { demands.sum() <= supplies.sum() }
  } by {
    supplies_meet_demands(problem, embedding, resource, top_degree, demands, supplies)
  }

  // Each edge has been counted at both of its ends.
  ends = if resource is :edges { 2 } else { 1 }
  needed = demands.sum() / ends
  available = supplies.sum() / ends
  if needed > available { Shortage { resource, needed, available } } else { none }
}

// The least that the chain of a wanted node with this many neighbors takes.
fn demand(resource: Resource, degree: Size, top_degree: Size) -> Int {
  match resource {
    :nodes => shortest_chain(degree, top_degree)
    :edges => degree + 2 * (shortest_chain(degree, top_degree) - 1)
    :branches => max(degree - 2, 0)
  }
}

// What a host node gives to the chain that has it.
fn supply(problem: Problem, resource: Resource, node: Size) -> Int {
  require node < problem.host.node_count

  degree = problem.host_neighbors[node].size
  match resource {
    :nodes => Int(problem.is_usable(node))
    :edges => degree
    :branches => max(degree - 2, 0)
  }
}

// No shorter chain can touch `degree` others, if no host node has more than `top_degree` neighbors.
fn shortest_chain(degree: Size, top_degree: Size) -> Size {
  if degree <= top_degree or top_degree <= 2 { return 1 }
  (degree - 2).ceil_div(top_degree - 2)
}
