// What the caller asks for: the two graphs, and the host nodes that can't be used.

// An undirected graph, whose nodes are numbered from 0. An edge may be listed more than once.
pub data Graph { node_count: Size, edges: List<(Int, Int)> }

pub fn Graph.has_node(self, node: Int) -> Bool { 0 <= node < @node_count }

pub spec fn Graph.joins(self, a: Int, b: Int) -> Bool { @edges.has((a, b)) or @edges.has((b, a)) }

// Each `edge` is a position in its graph's list of edges.
pub type InvalidInput =
  | wanted_edge_out_of_range(edge: Int)
  | wanted_edge_is_loop(edge: Int)
  | host_edge_out_of_range(edge: Int)
  | unusable_node_out_of_range(node: Int)

InvalidInput is Shown {
  fn text(self) -> Text {
    match self {
      :wanted_edge_out_of_range(edge) => "wanted edge {edge} ends at a node that doesn't exist"
      :wanted_edge_is_loop(edge) => "wanted edge {edge} joins a node to itself"
      :host_edge_out_of_range(edge) => "host edge {edge} ends at a node that doesn't exist"
      :unusable_node_out_of_range(node) => "unusable node {node} isn't in the host"
    }
  }
}

// Whether the input really has the fault that's named.
pub spec fn is_fault_in(fault: InvalidInput, wanted: Graph, host: Graph, unusable: [Int]) -> Bool {
  match fault {
    :wanted_edge_out_of_range(edge) => is_out_of_range(wanted, edge)
    :wanted_edge_is_loop(edge) => wanted.edges.get(edge) is some((a, b)) and a == b
    :host_edge_out_of_range(edge) => is_out_of_range(host, edge)
    :unusable_node_out_of_range(node) => unusable.has(node) and not (0 <= node < host.node_count)
  }
}

spec fn is_out_of_range(graph: Graph, edge: Int) -> Bool {
  graph.edges.get(edge) is some((a, b))
    and not (0 <= a < graph.node_count and 0 <= b < graph.node_count)
}

pub type Problem {
  pub readonly wanted: Graph,
  pub readonly host: Graph,
  pub readonly unusable: Set<Int>,
  pub readonly wanted_neighbors: List<Set<Int>>,
  // An unusable node has no neighbors, and is nobody's neighbor.
  pub readonly host_neighbors: List<Set<Int>>,
}
  claim has_ends_in_range(@wanted) and has_no_loops(@wanted) and has_ends_in_range(@host)
  claim are_neighbors(@wanted_neighbors, @wanted, Set<Int>())
  claim are_neighbors(@host_neighbors, @host, @unusable)

pub fn Problem.new(take wanted: Graph, take host: Graph, unusable: [Int] = []) -> Problem
    fails InvalidInput {
  claim never panics
  claim terminates
  claim succeeds
    == (has_ends_in_range(old wanted)
      and has_no_loops(old wanted)
      and has_ends_in_range(old host)
      and every node in unusable { (old host).has_node(node) })

  claim if fails fault { is_fault_in(fault, old wanted, old host, unusable) }
  claim if succeeds { result.wanted == old wanted and result.host == old host }
  claim if succeeds {
    every node: Int { result.unusable.has(node) == unusable.has(node) }
  }

  if first_edge_out_of_range(wanted) is some(edge) {
    fail InvalidInput.wanted_edge_out_of_range(edge)
  }

  // A loop has no two chains to join, so ignoring it would report an edge as served that isn't.
  if wanted.edges.find_where(((a, b)) => a == b) is some(edge) {
    fail InvalidInput.wanted_edge_is_loop(edge)
  }

  if first_edge_out_of_range(host) is some(edge) { fail InvalidInput.host_edge_out_of_range(edge) }
  if unusable.first_where(node => not host.has_node(node)) is some(node) {
    fail InvalidInput.unusable_node_out_of_range(node)
  }

  unusable_set = Set.of(unusable)
  wanted_neighbors = neighbors_in(wanted, Set<Int>())
  host_neighbors = neighbors_in(host, unusable_set)
  Problem { wanted, host, unusable: unusable_set, wanted_neighbors, host_neighbors }
}

pub fn Problem.is_usable(self, node: Int) -> Bool {
  claim result == (0 <= node < @host.node_count and not @unusable.has(node))

  @host.has_node(node) and not @unusable.has(node)
}

fn first_edge_out_of_range(graph: Graph) -> Int? {
  claim (result is none) == has_ends_in_range(graph)
  claim if result is some(edge) { is_out_of_range(graph, edge) }

  graph.edges.find_where(((a, b)) => not graph.has_node(a) or not graph.has_node(b))
}

fn neighbors_in(graph: Graph, left_out: Set<Int>) -> List<Set<Int>> {
  proved require has_ends_in_range(graph)
  claim are_neighbors(result, graph, left_out)

  var neighbors = List.filled(graph.node_count, Set<Int>())
  for done, (a, b) in graph.edges {
    invariant neighbors.size == graph.node_count
    invariant every node in 0..graph.node_count {
      every other: Int {
        neighbors[node].has(other)
          == (node != other
            and not left_out.has(node)
            and not left_out.has(other)
            and (graph.edges[..done].has((node, other)) or graph.edges[..done].has((other, node))))
      }
    }

    if a != b and not left_out.has(a) and not left_out.has(b) {
      neighbors[a].add(b)
      neighbors[b].add(a)
    }
  }

  neighbors
}

pub spec fn has_ends_in_range(graph: Graph) -> Bool {
  every edge in graph.edges {
    0 <= edge.0 < graph.node_count and 0 <= edge.1 < graph.node_count
  }
}

pub spec fn has_no_loops(graph: Graph) -> Bool {
  every edge in graph.edges { edge.0 != edge.1 }
}

// Whether the sets hold just the graph's edges, apart from loops and those at a node that's left
// out.
pub spec fn are_neighbors(neighbors: [Set<Int>], graph: Graph, left_out: Set<Int>) -> Bool {
  neighbors.size == graph.node_count and every a in 0..graph.node_count {
    every b: Int {
      neighbors[a].has(b)
        == (a != b and not left_out.has(a) and not left_out.has(b) and graph.joins(a, b))
    }
  }
}
