// Well-known graphs, for the tests and the benchmark.

import embedding { Graph }

pub fn path(size: Size) -> Graph {
  Graph { node_count: size, edges: List.filled_by(max(size - 1, 0), i => (i, i + 1)) }
}

pub fn ring(size: Size) -> Graph {
  Graph { node_count: size, edges: List.filled_by(size, i => (i, (i + 1) % size)) }
}

// Node 0 is the center.
pub fn star(leaves: Size) -> Graph {
  Graph { node_count: leaves + 1, edges: List.filled_by(leaves, i => (0, i + 1)) }
}

pub fn complete(size: Size) -> Graph {
  var edges = List<(Int, Int)>()
  for a in 0..size {
    for b in 0..a { edges.push((b, a)) }
  }

  Graph { node_count: size, edges }
}

// The nodes are numbered row by row.
pub fn grid(width: Size, height: Size) -> Graph {
  var edges = List<(Int, Int)>()
  for node in 0..width * height {
    if node % width < width - 1 { edges.push((node, node + 1)) }
    if node / width < height - 1 { edges.push((node, node + width)) }
  }

  Graph { node_count: width * height, edges }
}
