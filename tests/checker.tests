import embedding { Embedding, Flaw, Graph, Problem, check, link_chains }
import ./model
import ./shapes { grid, path, ring }

// A triangle in this host, of which 5 is unusable:
//   0 1 2
//   3 4 5
fn check_triangle(
  take chains: List<List<Int>>,
  take links: List<(Int, Int)> = [(0, 1), (1, 4), (3, 0)],
) {
  check(Problem.new(ring(3), grid(3, 2), [5]), Embedding { chains, links })
}

test "a valid embedding passes, whatever the order of a chain or of a link's ends" {
  expect check_triangle([[0], [1], [3, 4]]) succeeds
  expect check_triangle([[0], [2, 1], [4, 3]], [(1, 0), (4, 1), (0, 3)]) succeeds
}

test "each flaw in the chains is named" {
  expect check_triangle([[0], [1]]) fails :wrong_chain_count(3, 2)
  expect check_triangle([[0], [1, 6], [3, 4]]) fails :node_not_in_host(1, 6)
  expect check_triangle([[0], [1, -1], [3, 4]]) fails :node_not_in_host(1, -1)
  expect check_triangle([[0], [1], [3, 4, 5]]) fails :unusable_node(2, 5)
  expect check_triangle([[0], [1], [3, 4, 3]]) fails :repeated_node(2, 3)
  expect check_triangle([[0], [1, 4], [3, 4]]) fails :shared_node(1, 2, 4)
  expect check_triangle([[0], [], [3, 4]]) fails :empty_chain(1)
  expect check_triangle([[0, 2], [1], [3, 4]]) fails :disconnected_chain(0)
}

test "an unusable node is named first, then a shared one, and then each chain's shape in turn" {
  expect check_triangle([[0, 2], [], [3, 5]], links: []) fails :unusable_node(2, 5)
  expect check_triangle([[0, 2], [], [3, 2]], links: []) fails :shared_node(0, 2, 2)
  expect check_triangle([[0, 2], [], [3, 4]], links: []) fails :disconnected_chain(0)
}

test "each flaw in the links is named" {
  chains: List<List<Int>> = [[0], [1], [3, 4]]
  expect check_triangle(chains, [(0, 1)]) fails :wrong_link_count(3, 1)
  expect check_triangle(chains, [(0, 1), (1, 2), (3, 0)]) fails :link_misses_chains(1)
  expect check_triangle(chains, [(0, 1), (1, 4), (3, -7)]) fails :link_misses_chains(2)
  expect check_triangle(chains, [(0, 1), (1, 3), (3, 0)]) fails :link_not_in_host(1)
}

fn message(flaw: Flaw) -> Text { "{flaw}" }

test message {
  :wrong_chain_count(3, 2) => "the number of chains is 2, and not 3"
  :node_not_in_host(1, 6)  => "chain 1 has node 6, which isn't in the host"
  :unusable_node(2, 5)     => "chain 2 has node 5, which is unusable"
  :repeated_node(2, 3)     => "chain 2 has node 3 twice"
  :shared_node(1, 2, 4)    => "chains 1 and 2 share node 4"
  :empty_chain(1)          => "chain 1 is empty"
  :disconnected_chain(1)   => "chain 1 isn't connected"
  :wrong_link_count(3, 1)  => "the number of links is 1, and not 3"
  :link_misses_chains(2)   => "the link for wanted edge 2 doesn't join its two chains"
  :link_not_in_host(2)     => "the link for wanted edge 2 isn't an edge of the host"
  :chains_do_not_touch(2)  => "no host edge joins the two chains of wanted edge 2"
}

test "the checker agrees with the model on every embedding of an edge in a ring of four" {
  unusable: List<Int> = each([], [2])
  problem = Problem.new(path(2), ring(4), unusable)
  for chains in model.all_chains(2, 4) {
    for ends in 0..16 {
      embedding = Embedding { chains, links: [(ends / 4, ends % 4)] }
      if model.is_valid(path(2), ring(4), unusable, embedding) {
        expect check(problem, embedding) succeeds
      } else {
        expect check(problem, embedding) fails _
      }
    }
  }
}

test "chains without links get one for each listing of an edge, in that edge's direction" {
  wanted = Graph { node_count: 3, edges: [(0, 1), (2, 1), (1, 0)] }
  problem = Problem.new(wanted, path(4))
  expect link_chains(problem, [[0], [1, 2], [3]]).links == [(0, 1), (3, 2), (1, 0)]
  expect link_chains(problem, [[0], [1], [3]]) fails :chains_do_not_touch(1)
}

test "linking agrees with the model on all chains for a triangle in a small grid" {
  unusable: List<Int> = each([], [5])
  problem = Problem.new(ring(3), grid(3, 2), unusable)
  for chains in model.all_chains(3, 6) {
    if model.chains_fit(ring(3), grid(3, 2), unusable, chains) {
      expect model.is_valid(ring(3), grid(3, 2), unusable, link_chains(problem, chains))
    } else {
      expect link_chains(problem, chains) fails _
    }
  }
}
