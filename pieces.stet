// Divides a graph, given as each node's neighbors, into its connected pieces.

// Returns the pieces, largest first. Each is in breadth-first order, so its last node is at one of
// its far ends.
pub fn pieces_of(graph: [Set<Int>]) -> List<List<Int>> {
  proved require has_neighbors_in_range(graph)
  claim every piece in result { is_piece(graph, piece) }
  claim every node in 0..graph.size {
    any piece in result { piece.has(node) }
  }

  var pieces = List<List<Int>>(), seen = Set<Int>()
  for first in 0..graph.size {
    invariant every node in seen {
      any piece in pieces { piece.has(node) }
    }

    if seen.has(first) { continue }

    piece = piece_with(graph, first)
    seen.extend(piece)
    pieces.push(piece)
  }

  pieces.sort_by(piece => -piece.size)
  pieces
}

fn piece_with(graph: [Set<Int>], first: Int) -> List<Int> {
  proved require has_neighbors_in_range(graph) and 0 <= first < graph.size
  claim is_piece(graph, result) and result.has(first)

  var piece: List<Int> = [first], members = Set.of([first]), done = 0
  while done < piece.size {
    invariant every a in piece[..done] {
      every b in graph[a] { piece.has(b) }
    }

    decreases graph.size - done

    proof pigeonhole_in_range(piece, node => node, 0, graph.size)
    add_neighbors(graph, done, edit piece, edit members)
    done += 1
  }

  piece
}

// Adds the neighbors of `piece[at]` that the piece doesn't have yet.
fn add_neighbors(graph: [Set<Int>], at: Int, edit piece: List<Int>, edit members: Set<Int>) {
  proved require has_neighbors_in_range(graph) and 0 <= at < piece.size and is_grown(graph, piece)
  proved require every node: Int { members.has(node) == piece.has(node) }
  claim (old piece).is_prefix_of(piece) and is_grown(graph, piece)
  claim every node: Int { members.has(node) == piece.has(node) }
  claim every node in graph[(old piece)[at]] { members.has(node) }

  neighbors = graph[piece[at]].keys()
  for node in neighbors {
    invariant every other: Int { members.has(other) == piece.has(other) }

    if not members.has(node) {
      members.add(node)
      piece.push(node)
    }
  }
}

pub spec fn has_neighbors_in_range(graph: [Set<Int>]) -> Bool {
  every neighbors in graph {
    every node in neighbors { 0 <= node < graph.size }
  }
}

// Whether the nodes are connected, and no edge leads out of them.
pub spec fn is_piece(graph: [Set<Int>], nodes: [Int]) -> Bool {
  nodes.size > 0 and is_grown(graph, nodes) and every a in nodes {
    every b in graph[a] { nodes.has(b) }
  }
}

// Whether the nodes are all different, and each after the first is a neighbor of an earlier one.
pub spec fn is_grown(graph: [Set<Int>], nodes: [Int]) -> Bool {
  (every node in nodes { 0 <= node < graph.size })
    and nodes.all_distinct(node => node)
    and every i in 1..nodes.size {
      any j in 0..i { graph[nodes[j]].has(nodes[i]) }
    }
}
