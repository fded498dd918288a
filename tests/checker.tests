import embedding { Embedding, Graph, Problem, check, link_chains }
import ./model
import ./shapes { grid, path, ring }

// A triangle in this host, of which 5 is unusable:
//   0 1 2
//   3 4 5
fn check_triangle(
  take chains: List<List<Int>>,
  take links: List<(Int, Int)> = [(0, 1), (1, 4), (3, 0)],
) {
  check(Problem.new(ring(3), grid(3, 2), [5]), Embedding { chains, links })
}

test "a valid embedding passes, whatever the order of a chain or of a link's ends" {
  expect check_triangle([[0], [1], [3, 4]]) succeeds
  expect check_triangle([[0], [2, 1], [4, 3]], [(1, 0), (4, 1), (0, 3)]) succeeds
}

test "each flaw in the chains is named" {
  expect check_triangle([[0], [1]]) fails :wrong_chain_count(3, 2)
  expect check_triangle([[0], [1, 6], [3, 4]]) fails :node_not_in_host(1, 6)
  expect check_triangle([[0], [1, -1], [3, 4]]) fails :node_not_in_host(1, -1)
  expect check_triangle([[0], [1], [3, 4, 5]]) fails :unusable_node(2, 5)
  expect check_triangle([[0], [1], [3, 4, 3]]) fails :repeated_node(2, 3)
  expect check_triangle([[0], [1, 4], [3, 4]]) fails :shared_node(1, 2, 4)
  expect check_triangle([[0], [], [3, 4]]) fails :empty_chain(1)
  expect check_triangle([[0, 2], [1], [3, 4]]) fails :disconnected_chain(0)
}

test "each flaw in the links is named" {
  chains: List<List<Int>> = [[0], [1], [3, 4]]
  expect check_triangle(chains, [(0, 1)]) fails :wrong_link_count(3, 1)
  expect check_triangle(chains, [(0, 1), (1, 2), (3, 0)]) fails :link_misses_chains(1)
  expect check_triangle(chains, [(0, 1), (1, 4), (3, -7)]) fails :link_misses_chains(2)
  expect check_triangle(chains, [(0, 1), (1, 3), (3, 0)]) fails :link_not_in_host(1)
}

test "the checker agrees with the model on every embedding of an edge in a ring of four" {
  unusable: List<Int> = each([], [2])
  problem = Problem.new(path(2), ring(4), unusable)
  for chains in model.all_chains(2, 4) {
    for ends in 0..16 {
      embedding = Embedding { chains, links: [(ends / 4, ends % 4)] }
      if model.is_valid(path(2), ring(4), unusable, embedding) {
        expect check(problem, embedding) succeeds
      } else {
        expect check(problem, embedding) fails _
      }
    }
  }
}

test "chains without links get one for each listing of an edge, in that edge's direction" {
  wanted = Graph { node_count: 3, edges: [(0, 1), (2, 1), (1, 0)] }
  problem = Problem.new(wanted, path(4))
  expect link_chains(problem, [[0], [1, 2], [3]]).links == [(0, 1), (3, 2), (1, 0)]
  expect link_chains(problem, [[0], [1], [3]]) fails :chains_do_not_touch(1)
}

test "linking agrees with the model on all chains for a triangle in a small grid" {
  unusable: List<Int> = each([], [5])
  problem = Problem.new(ring(3), grid(3, 2), unusable)
  for chains in model.all_chains(3, 6) {
    if model.chains_fit(ring(3), grid(3, 2), unusable, chains) {
      expect model.is_valid(ring(3), grid(3, 2), unusable, link_chains(problem, chains))
    } else {
      expect link_chains(problem, chains) fails _
    }
  }
}
