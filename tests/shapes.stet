// Well-known graphs, for the tests and the benchmark.

import embedding { Graph }

pub fn path(size: Size) -> Graph {
  Graph { node_count: size, edges: List.filled_by(max(size - 1, 0), i => (i, i + 1)) }
}

pub fn ring(size: Size) -> Graph {
  Graph { node_count: size, edges: List.filled_by(size, i => (i, (i + 1) % size)) }
}

// The nodes are numbered row by row.
pub fn grid(width: Size, height: Size) -> Graph {
  var edges = List<(Int, Int)>()
  for node in 0..width * height {
    if node % width < width - 1 { edges.push((node, node + 1)) }
    if node / width < height - 1 { edges.push((node, node + width)) }
  }

  Graph { node_count: width * height, edges }
}
