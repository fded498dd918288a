fn pair() -> Graph { Graph { node_count: 2, edges: [(0, 1)] } }

test "an edge or an unusable node that isn't in its graph is refused" {
  node = each(-1, 2, Int.max_value(), Int.min_value())
  broken = Graph { node_count: 2, edges: [(0, 1), each((0, node), (node, 0))] }
  expect Problem.new(broken, pair()) fails :wanted_edge_out_of_range(1)
  expect Problem.new(pair(), broken) fails :host_edge_out_of_range(1)
  expect Problem.new(pair(), pair(), [0, node]) fails InvalidInput.unusable_node_out_of_range(node)
}

test "a loop is refused in the wanted graph, and ignored in the host" {
  looped = Graph { node_count: 2, edges: [(0, 1), (1, 1)] }
  expect Problem.new(looped, pair()) fails :wanted_edge_is_loop(1)
  expect Problem.new(pair(), looped).host_neighbors[1].keys() == [0]
}

test "a repeated edge is one connection, and an unusable node has none" {
  graph = Graph { node_count: 3, edges: [(0, 1), (1, 0), (0, 1), (1, 2)] }
  problem = Problem.new(graph, graph, [2, 2])
  expect problem.wanted_neighbors.map(set => set.keys()) == [[1], [0, 2], [1]]
  expect problem.host_neighbors.map(set => set.keys()) == [[1], [0], []]
}

test "a message says which edge or node is at fault" {
  expect "{InvalidInput.wanted_edge_out_of_range(3)}"
    == "wanted edge 3 ends at a node that doesn't exist"
  expect "{InvalidInput.wanted_edge_is_loop(3)}" == "wanted edge 3 joins a node to itself"
  expect "{InvalidInput.host_edge_out_of_range(3)}"
    == "host edge 3 ends at a node that doesn't exist"
  expect "{InvalidInput.unusable_node_out_of_range(-1)}" == "unusable node -1 isn't in the host"
}
