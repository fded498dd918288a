// Well-known graphs, for the tests and the benchmark.

import embedding { Graph }
import random

pub fn path(size: Size) -> Graph {
  Graph { node_count: size, edges: List.filled_by(max(size - 1, 0), i => (i, i + 1)) }
}

pub fn ring(size: Size) -> Graph {
  Graph { node_count: size, edges: List.filled_by(size, i => (i, (i + 1) % size)) }
}

// Node 0 is the center.
pub fn star(leaves: Size) -> Graph {
  Graph { node_count: leaves + 1, edges: List.filled_by(leaves, i => (0, i + 1)) }
}

pub fn complete(size: Size) -> Graph {
  var edges = List<(Int, Int)>()
  for a in 0..size {
    for b in 0..a { edges.push((b, a)) }
  }

  Graph { node_count: size, edges }
}

// The nodes are numbered row by row.
pub fn grid(width: Size, height: Size) -> Graph {
  var edges = List<(Int, Int)>()
  for node in 0..width * height {
    if node % width < width - 1 { edges.push((node, node + 1)) }
    if node / width < height - 1 { edges.push((node, node + width)) }
  }

  Graph { node_count: width * height, edges }
}

// The fabric of D-Wave's earlier machines: a square of cells, each with four vertical nodes that
// meet four horizontal ones, and that continue into the next cell.
pub fn chimera(side: Size) -> Graph {
  var edges = List<(Int, Int)>()
  for cell in 0..side * side {
    for lane in 0..4 {
      vertical = 8 * cell + lane
      horizontal = vertical + 4
      for other in 0..4 { edges.push((vertical, 8 * cell + 4 + other)) }
      if cell / side < side - 1 { edges.push((vertical, vertical + 8 * side)) }
      if cell % side < side - 1 { edges.push((horizontal, horizontal + 8)) }
    }
  }

  Graph { node_count: 8 * side * side, edges }
}

// The graphs side by side, with no edges between them.
pub fn apart(graphs: [Graph]) -> Graph {
  var node_count = 0, edges = List<(Int, Int)>()
  for graph in graphs {
    for (a, b) in graph.edges { edges.push((node_count + a, node_count + b)) }
    node_count += graph.node_count
  }

  Graph { node_count, edges }
}

// A graph in one piece: a tree, with some more edges.
pub fn random_piece(size: Size, more_edges: Size, edit rng: random.Rng) -> Graph {
  tree = List.filled_by(size - 1, i => (i + 1, rng.below(i + 1)))
  more = List.filled_by(more_edges, _ => (rng.below(size), rng.below(size)))
  Graph { node_count: size, edges: tree + more.filter(((a, b)) => a != b) }
}

// The same graph, with its nodes numbered and its edges listed in a random order.
pub fn scrambled(graph: Graph, edit rng: random.Rng) -> Graph {
  var numbers = List.filled_by(graph.node_count, node => node)
  rng.shuffle(edit numbers)
  var edges = graph.edges.map(((a, b)) => (numbers[a], numbers[b]))
  rng.shuffle(edit edges)
  Graph { node_count: graph.node_count, edges }
}

// A design of several pieces, and a narrow host in which they fit end to end with chain i at node
// i. The pieces are paths in a line or a ring, or ladders in a ladder. There may be no room to
// spare.
pub fn end_to_end(edit rng: random.Rng) -> (Graph, Graph) {
  lengths = List.filled_by(rng.between(2, 10), _ => rng.between(1, 8))
  length = lengths.sum() + rng.below(2) * rng.below(20)
  match rng.below(3) {
    0 => (apart(lengths.map(size => path(size))), path(length))
    1 => (apart(lengths.map(size => path(size))), ring(length))
    else => (apart(lengths.map(size => grid(2, size))), grid(2, length))
  }
}
