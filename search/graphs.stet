// The problem, in the form that the search reads fastest.

import ../pieces { pieces_of }
import ../problem { Problem }

pub type Graphs {
  // Each node's neighbors.
  pub readonly wanted: List<List<Int>>,
  pub readonly host: List<List<Int>>,
  pub readonly usable: List<Int>,
}

pub fn Graphs.new(problem: Problem) -> Graphs {
  wanted = problem.wanted_neighbors.map(neighbors => neighbors.keys())
  host = problem.host_neighbors.map(neighbors => neighbors.keys())
  usable = List.filled_by(host.size, node => node).filter(node => problem.is_usable(node))
  Graphs { wanted, host, usable }
}

// The connected pieces of both graphs, largest first, leaving out nodes that have no edges. A
// repair has no use for these, since the chains that it keeps divide them further.
pub type Pieces { pub readonly wanted: List<List<Int>>, pub readonly host: List<List<Int>> }

pub fn Pieces.new(problem: Problem) -> Pieces {
  Pieces {
    wanted: pieces_of(problem.wanted_neighbors).filter(piece => piece.size > 1),
    host: pieces_of(problem.host_neighbors).filter(piece => piece.size > 1),
  }
}
