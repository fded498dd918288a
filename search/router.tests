import random
import ./prices { any_open_path }

fn lists_of(node_count: Size, edges: [(Int, Int)]) -> List<List<Int>> {
  var lists = List.filled(node_count, List<Int>())
  for (a, b) in edges {
    lists[a].push(b)
    lists[b].push(a)
  }

  lists
}

// Wanted node i + 1 gets the single node `nodes[i]`, and wanted node 0 has no chain yet.
fn layout_with(host_size: Size, nodes: [Int]) -> Layout {
  var layout = Layout.new(nodes.size + 1, host_size)
  for i, node in nodes { layout.add(i + 1, node, attached_to: none) }
  layout
}

fn used_nodes(layout: Layout) -> List<Int> {
  layout.chains.flat_map(chain => chain.nodes()).sorted()
}

// From 0 to 2, there's a short way through 1, and a long one through 3, 4 and 5.
const two_ways = lists_of(6, [(0, 1), (1, 2), (0, 3), (3, 4), (4, 5), (5, 2)])

test "a chain takes the shortest way between its neighbors" (seed: u64) {
  var rng = random.new(seed), layout = layout_with(6, [0, 2]), router = Router.new(two_ways, 3)
  expect router.grow(edit layout, 0, [1, 2], Prices.new(6, edit rng))
  expect layout.chains[0].nodes() == [1]
  expect layout.chains[1].anchor(0) == 0 and layout.chains[2].anchor(0) == 2
}

test "a chain shares a node at first, and goes around once that has become dear" (seed: u64) {
  var rng = random.new(seed), layout = layout_with(6, [0, 2, 1]), router = Router.new(two_ways, 4)
  var prices = Prices.new(6, edit rng)
  expect router.grow(edit layout, 0, [1, 2], prices)
  expect layout.overlaps == 1

  for _ in 0..3 { prices.raise(layout, [0, 1, 2, 3], edit rng) }
  layout.tear_out(0)
  expect router.grow(edit layout, 0, [1, 2], prices)
  expect used_nodes(layout) == [0, 1, 2, 3, 4, 5]
}

test "a chain forks to reach three neighbors, and shares its branches with them" (seed: u64) {
  host = lists_of(7, [(0, 1), (1, 2), (0, 3), (3, 4), (0, 5), (5, 6)])
  var rng = random.new(seed), layout = layout_with(7, [2, 4, 6]), router = Router.new(host, 4)
  expect router.grow(edit layout, 0, [1, 2, 3], Prices.new(7, edit rng))
  expect used_nodes(layout) == [0, 1, 2, 3, 4, 5, 6]
  expect layout.chains.map(chain => chain.size()) == [2, 2, 2, 1]
}

test "no path is taken that's over the budget" {
  var rng = random.new(1), layout = layout_with(6, [0, 2]), router = Router.new(two_ways, 3)
  expect not router.grow(edit layout, 0, [1, 2], Prices.new(6, edit rng), budget: 0.5)
}

test "a growth that fails partway leaves nothing behind for the next one" {
  // The eight guides surround node 0, and the ninth neighbor is on a node that's cut off.
  host = lists_of(10, List.filled_by(8, i => (0, i + 1)))
  nodes = List.filled_by(9, i => i + 1)
  var rng = random.new(1), layout = layout_with(10, nodes), router = Router.new(host, 10)
  expect not router.grow(edit layout, 0, nodes, Prices.new(10, edit rng))
  expect not router.is_awaited.has(true)
}

test "a chain goes around a closed node, and fails if it can't" (seed: u64) {
  var rng = random.new(seed), layout = layout_with(6, [0, 2]), router = Router.new(two_ways, 3)
  var prices = Prices.new(6, edit rng)
  for node in [0, 1, 2] { prices.close(node) }
  expect router.grow(edit layout, 0, [1, 2], prices, any_open_path)
  expect used_nodes(layout) == [0, 2, 3, 4, 5]

  layout = layout_with(6, [0, 2])
  prices.close(4)
  expect not router.grow(edit layout, 0, [1, 2], prices, any_open_path)
}

test "a chain starts from a node that may be its root" (seed: u64) {
  var rng = random.new(seed), layout = layout_with(6, [0]), router = Router.new(two_ways, 2)
  prices = Prices.new(6, edit rng)
  expect router.grow_where(
    edit layout,
    0,
    [1],
    Terms { prices, budget: any_open_path },
    node => node == 3,
  )
  expect layout.chains[0].nodes() == [3]
}

test "a surcharge makes a chain share a node that it would have gone around" (seed: u64) {
  var rng = random.new(seed), layout = layout_with(6, [0, 2, 1]), router = Router.new(two_ways, 4)
  var prices = Prices.new(6, edit rng)
  prices.add_toll([0, 1, 2], 10.0)
  (surcharge, overlaps) = each((0.0, 0), (100.0, 1))
  terms = Terms { prices, budget: any_open_path, surcharge }
  expect router.grow_where(edit layout, 0, [1, 2], terms, _ => true)
  expect layout.overlaps == overlaps
}
