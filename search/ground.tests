import ../problem { Graph, Problem }
import ../tests/shapes { path }

// The walls are the wanted nodes that have a chain. The host is twelve nodes in a row.
fn ground_of(wanted: Graph, chains: [List<Int>], unusable: [Int] = []) -> Ground {
  problem = Problem.new(wanted, path(12), unusable)
  Ground.new(
    problem.wanted_neighbors.map(neighbors => neighbors.keys()),
    problem.host_neighbors.map(neighbors => neighbors.keys()),
    List.filled_by(12, node => node).filter(node => problem.is_usable(node)),
    chains,
    chains.map(chain => not chain.is_empty()),
  )
}

test "walls and unusable nodes divide the host, and walls divide the design" {
  ground = ground_of(path(4), [[], [3, 4], [], []], unusable: [10])
  expect ground.regions.members == [[5, 6, 7, 8, 9], [0, 1, 2], [11]]
  expect ground.groups.members == [[2, 3], [0]]
  expect ground.groups.part_of == [1, none, 0, 0]
  expect ground.inner_neighbors == [[], [], [3], [2]]
}

test "a region suits a group if it touches each of its walls, and is large enough" {
  between = ground_of(path(3), [[2], [], [6]])
  expect between.regions.members[1] == [3, 4, 5]
  expect [0, 1, 2].map(region => between.suits(0, region)) == [false, true, false]

  tail = ground_of(path(4), [[2], [], [], []])
  expect [0, 1].map(region => tail.suits(0, region)) == [true, false]
}

test "a home is drawn from those that suit, and from those with room if there are any" {
  var rng = random.new(1)
  ground = ground_of(path(2), [[2], []], unusable: [8])
  expect ground.regions.members == [[3, 4, 5, 6, 7], [9, 10, 11], [0, 1]]

  (rooms, is_even, low, high) = each(
    ([9, 3, 1], false, 850, 950),
    ([9, 3, 1], true, 450, 550),
    ([0, 3, 1], true, 0, 0),
    ([0, 3, 0], false, 450, 550),
  )
  homes = List.filled_by(1000, _ => ground.draw_home(0, rooms, is_even, edit rng))
  expect homes.all(home => home == 0 or home == 2) and low <= homes.count(home => home == 0) <= high
}

test "a group whose walls have no region in common has no home" {
  var rng = random.new(1)
  ground = ground_of(path(3), [[2], [], [6]], unusable: [4])
  expect ground.draw_home(0, [5, 2, 1, 1], is_even: false, edit rng) is none
}
