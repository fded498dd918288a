// Only the sizes matter for choosing homes.
fn of_sizes(sizes: [Size]) -> List<List<Int>> { sizes.map(size => List.filled(size, 0)) }

test "each wanted piece goes where the most room is left" {
  expect roomiest_homes(of_sizes([5, 4, 2]), of_sizes([8, 5])) == [0, 1, 0]
  expect roomiest_homes(of_sizes([9]), of_sizes([8, 5])) is none
  expect roomiest_homes(of_sizes([2]), []) is none
}

test "choosing at random finds a packing that the most room misses" {
  var rng = random.new(1), found = Set<List<Int>>()
  wanted = of_sizes([3, 2, 2])
  host = of_sizes([4, 3])
  expect roomiest_homes(wanted, host) is none
  for _ in 0..20 {
    if next_homes(wanted, host, [], edit rng) is some(homes) { found.add(homes) }
  }

  expect found.keys() == [[1, 0, 0]]
}

// The plans that follow these placements in a thousand draws, for two pieces of three nodes.
fn plans_after(placements: [Placement], host_sizes: [Size]) -> List<List<Int>> {
  var rng = random.new(1)
  host = of_sizes(host_sizes)
  List.filled_by(
    1000,
    _ => next_homes(of_sizes([3, 3]), host, placements, edit rng) else panic("full"),
  )
}

test "a tangled piece usually moves, and one that fitted usually stays" {
  placements = [Placement { home: 1, is_tangled: false }, Placement { home: 0, is_tangled: true }]
  plans = plans_after(placements, [6, 6])
  expect plans.count(homes => homes[0] == 1) > 750 and plans.count(homes => homes[1] == 1) > 700
}

test "a tangled piece takes its new home from one that fitted there" {
  placements = [Placement { home: 1, is_tangled: false }, Placement { home: 0, is_tangled: true }]
  expect plans_after(placements, [3, 3]).count(homes => homes == [0, 1]) > 700
}

test "a small piece that moves doesn't take a large one's only home" (seed: u64) {
  var rng = random.new(seed)
  placements = [Placement { home: 0, is_tangled: false }, Placement { home: 1, is_tangled: true }]
  expect next_homes(of_sizes([9, 3]), of_sizes([9, 3]), placements, edit rng) == [0, 1]
}

test "no plan is ruled out, however the last start ended" {
  placements = List.filled_by(2, _ => Placement { home: each(0, 1), is_tangled: each(false, true) })
  expect Set.of(plans_after(placements, [6, 6])).size == 4
}

test "a node with two placed neighbors goes before a node with one" (seed: u64) {
  // A triangle of 0, 1 and 2, with a tail from 0 to 3 and on to 4.
  graph: List<List<Int>> = [[1, 2, 3], [0, 2], [0, 1], [0, 4], [3]]
  var rng = random.new(seed)
  order = growing_order(graph, 1, edit rng)
  expect order == [1, 0, 2, 3, 4] or order == [1, 2, 0, 3, 4]
}
