import ../problem { Graph }
import ../tests/shapes { apart, grid, path, ring, star }

// The chains that don't stay, in each way. The host is a 3 by 3 grid whose node 8 is unusable.
fn loose(wanted: Graph, chains: [List<Int>], seed: u64, pinned: [Int] = []) -> List<List<Int>> {
  var rng = random.new(seed)
  owners = List.filled_by(chains.size, owner => owner)
  Damage.new(Problem.new(wanted, grid(3, 3), [8]), chains, pinned)
    .ways_to_keep(edit rng)
    .map(stays => owners.filter(owner => not stays[owner]))
    .sorted()
}

test "a chain that's empty, in pieces or unusable never stays, and costs no other its place" (
  seed: u64,
) {
  expect loose(path(5), [[0], [1], [], [0, 2], [1, 2, 5, 8]], seed) == [[2, 3, 4]]
}

test "of two chains that miss or overlap each other, each gets its turn to stay" (seed: u64) {
  expect loose(ring(3), [[0], [1], [2]], seed) == [[0], [2]]
  expect loose(path(3), [[0, 1], [1, 2], [5]], seed) == [[0], [1]]
}

test "a chain that clashes with several gives way to them, unless it's pinned" (seed: u64) {
  expect loose(star(3), [[4], [0], [2], [7]], seed) == [[0]]
  expect loose(star(3), [[0, 1, 2], [0], [2], [4]], seed) == [[0]]
  expect loose(star(3), [[4], [0], [2], [7]], seed, pinned: [0]) == [[1, 2]]
}

test "a piece is damaged if it shares a node with any old chain, even one that has to change" {
  problem = Problem.new(apart([path(2), path(2), path(1), path(2)]), grid(3, 3), [8])
  chains: List<List<Int>> = [[0], [1], [3], [4], [4, 8], [2], [6]]
  expect Damage.new(problem, chains, pinned: []).undamaged(problem) == [0, 1]
  expect Damage.new(problem, chains, pinned: [1]).undamaged(problem) == [0]
}

test "without its limit, the damage is what a call with none would have" {
  // The long chain misses its neighbor, which only counts while it's sound.
  problem = Problem.new(path(3), grid(3, 3))
  chains: List<List<Int>> = [[0, 3, 6], [2], [5]]
  damage = Damage.new(problem, chains, pinned: [2], limit: 2)
  expect not damage.is_sound(0) and damage.missed_by(1).is_empty()
  expect damage.without_limit() == Damage.new(problem, chains, pinned: [2])
  expect damage.without_limit().missed_by(1) == [0]
}
