// Only the sizes matter for choosing homes.
fn of_sizes(sizes: [Size]) -> List<List<Int>> { sizes.map(size => List.filled(size, 0)) }

test "each wanted piece goes where the most room is left" {
  expect roomiest_homes(of_sizes([5, 4, 2]), of_sizes([8, 5])) == [0, 1, 0]
  expect roomiest_homes(of_sizes([9]), of_sizes([8, 5])) is none
  expect roomiest_homes(of_sizes([2]), []) is none
}

test "choosing at random finds a packing that the most room misses" {
  var rng = random.new(1), found = Set<List<Int>>()
  wanted = of_sizes([3, 2, 2])
  host = of_sizes([4, 3])
  expect roomiest_homes(wanted, host) is none
  for _ in 0..20 {
    if random_homes(wanted, host, edit rng) is some(homes) { found.add(homes) }
  }

  expect found.keys() == [[1, 0, 0]]
}

test "a node with two placed neighbors goes before a node with one" (seed: u64) {
  // A triangle of 0, 1 and 2, with a tail from 0 to 3 and on to 4.
  graph: List<List<Int>> = [[1, 2, 3], [0, 2], [0, 1], [0, 4], [3]]
  var rng = random.new(seed)
  order = growing_order(graph, 1, edit rng)
  expect order == [1, 0, 2, 3, 4] or order == [1, 2, 0, 3, 4]
}
