// Shows that no embedding exists, by counting things that the host has too few of.

part proofs/tallies, proofs/connected

import ./pieces { is_piece, pieces_of }
import ./problem { Problem }
import ./rules { Embedding, is_valid }

pub type Resource =
  | nodes
  // A node with n neighbors has n - 2 branches, or none if it has fewer than three.
  | branches
  | edges
  // The nodes in a graph's largest connected piece.
  | connected_nodes

// Any embedding would take at least `needed` of something, and the host has only `available`.
// Unusable nodes and their edges don't count, and a repeated edge counts once.
pub data Shortage { resource: Resource, needed: Int, available: Int }

Shortage is Shown {
  fn text(self) -> Text {
    what = @resource.name.replace("_", " ")
    "too few usable {what}: it takes at least {@needed}, and the host has {@available}"
  }
}

pub fn find_shortage(problem: Problem) -> Shortage? {
  claim if result is some(shortage) {
    shortage.needed > shortage.available
      and every embedding: Embedding { not is_valid(problem, embedding) }
  }

  shortage_of(problem, :nodes)
    else shortage_of(problem, :branches)
    else shortage_of(problem, :edges)
    else shortage_of_connected_nodes(problem)
}

// The resources that are added up node by node, which counts an edge at both of its ends.
//
// All three come from one fact. A connected chain of k nodes spends 2(k - 1) of its edge ends on
// holding together, and needs one more for each neighbor of its wanted node.
table Tally | resource: Resource | times_counted: Int {
  nodes     | :nodes             | 1
  branches  | :branches          | 1
  edges     | :edges             | 2
}

fn shortage_of(problem: Problem, tally: Tally) -> Shortage? {
  claim if result is some(shortage) {
    shortage.needed > shortage.available
      and every embedding: Embedding { not is_valid(problem, embedding) }
  }

  top_degree = problem.host_neighbors.map(neighbors => neighbors.size).max() else 0
  demands = problem.wanted_neighbors.map(neighbors => demand(tally, neighbors.size, top_degree))
  supplies = List.filled_by(problem.host.node_count, node => supply(problem, tally, node))
  prove every embedding: Embedding {
    if is_valid(problem, embedding) { demands.sum() <= supplies.sum() }
  } by {
    supplies_meet_demands(problem, embedding, tally, top_degree, demands, supplies)
  }

  needed = demands.sum() / tally.times_counted
  available = supplies.sum() / tally.times_counted
  if needed > available { Shortage { resource: tally.resource, needed, available } } else { none }
}

// The least that the chain of a wanted node with this many neighbors takes.
fn demand(tally: Tally, degree: Size, top_degree: Size) -> Int {
  match tally {
    :nodes => shortest_chain(degree, top_degree)
    :edges => degree + 2 * (shortest_chain(degree, top_degree) - 1)
    :branches => max(degree - 2, 0)
  }
}

// What a host node gives to the chain that has it.
fn supply(problem: Problem, tally: Tally, node: Size) -> Int {
  require node < problem.host.node_count

  degree = problem.host_neighbors[node].size
  match tally {
    :nodes => Int(problem.is_usable(node))
    :edges => degree
    :branches => max(degree - 2, 0)
  }
}

// No shorter chain can touch `degree` others, if no host node has more than `top_degree` neighbors.
fn shortest_chain(degree: Size, top_degree: Size) -> Size {
  if degree <= top_degree or top_degree <= 2 { return 1 }
  (degree - 2).ceil_div(top_degree - 2)
}

// The chains of a connected piece of the wanted graph all lie in one piece of the host.
fn shortage_of_connected_nodes(problem: Problem) -> Shortage? {
  claim if result is some(shortage) {
    shortage.needed > shortage.available
      and every embedding: Embedding { not is_valid(problem, embedding) }
  }

  wanted_pieces = pieces_of(problem.wanted_neighbors)
  host_pieces = pieces_of(problem.host_neighbors)
  largest = try wanted_pieces.first()
  available = host_pieces.map(piece => piece.size).max() else 0
  prove every embedding: Embedding {
    if is_valid(problem, embedding) { largest.size <= available }
  } by {
    piece_fits_in_a_piece(problem, embedding, largest, host_pieces, available)
  }

  if largest.size <= available { return none }
  Shortage { resource: :connected_nodes, needed: largest.size, available }
}
