// The limit on a chain's length, in a search and in a repair.

import embedding { Effort, Embedding, Graph, Shortage }
import random
import ./calls { Job, cost_of, embedded, least, no_attempts, outcome, size_of }
import ./drawn { damaged_job, hasty_case, overgrown_job, small_job }
import ./model
import ./shapes { apart, chimera, complete, grid, path, ring, scrambled }

// No chain that comes back is longer than the limit -----------------------------------------------

test "a triangle in a grid needs a limit of 2" {
  found = embedded(ring(3), grid(3, 3), limit: 2)
  expect found.chains.map(chain => chain.size).sorted() == [1, 1, 2]
  expect outcome(ring(3), grid(3, 3), limit: each(1, 0)) is :not_found
}

test "an attempt that's over the limit isn't a candidate" {
  // From this seed, the first attempt's longest chain has 19 nodes.
  effort = Effort { candidates: 1 }
  expect size_of(embedded(grid(10, 10), grid(40, 40), [], 4, effort, limit: 19)).0 == 19
  _ = embedded(grid(10, 10), grid(40, 40), [], 4, effort, limit: 18)
}

test "a mended chain may have exactly as many nodes as the limit" {
  job = Job { wanted: path(3), old_chains: [[0], [1], [2]], unusable: [1], limit: 3 }
  expect job.chains_and_changes() == ([[0], [3, 4, 5], [2]], [1])
}

test "an old chain that's over the limit is regrown, though nothing else is wrong with it" {
  job = Job { wanted: path(3), old_chains: [[0, 3, 6], [1], [2]] }
  expect Job { ..job, limit: 3, effort: each(Effort {}, no_attempts) }.chains_and_changes()
    == (job.old_chains, [])

  (chains, changed) = Job { ..job, limit: 2 }.chains_and_changes()
  expect changed == [0] and (chains[0] == [0] or chains[0] == [4])
  expect Job { ..job, limit: 2, effort: no_attempts }.outcome() is :not_found
}

test "on small problems, a search keeps to a limit just when trying everything does" (seed: u64) {
  var rng = random.new(seed)
  model.SmallProblem { wanted, host, unusable } = model.small_problem(edit rng)
  limit = rng.below(3)
  effort = Effort { attempts: 60, untangling_rounds: 30 }
  if model.has_embedding(wanted, host, unusable, limit) {
    _ = embedded(wanted, host, unusable, seed, effort, limit)
  } else {
    expect outcome(wanted, host, unusable, seed, effort, limit) is not :found(_)
  }
}

test "on small problems, a repair keeps to a limit just when trying everything does" (seed: u64) {
  (small, embeddings) = small_job(seed)
  limit: Size = each(1, 2)
  job = Job { ..small, effort: Effort { attempts: 30, untangling_rounds: 30 }, limit }
  if embeddings.any(chains => job.keeps_pins(chains) and model.are_within(chains, limit)) {
    _ = job.repaired()
  } else {
    expect job.outcome() is not :found(_)
  }
}

// A limit that can't be met gives not found, and changes no other answer --------------------------

test "a limit of 0 fits only a design with no nodes" {
  expect embedded(path(0), grid(3, 3), limit: 0) == Embedding { chains: [], links: [] }
  expect outcome(path(1), grid(3, 3), limit: 0) is :not_found
}

test "a limit makes no difference to the counting" {
  expect outcome(Graph { node_count: 10, edges: [] }, grid(3, 3), limit: each(1, 0))
    == :impossible(Shortage { resource: :nodes, needed: 10, available: 9 })
}

test "a limit of 0 is only met by a design with no nodes, and hides no other answer" {
  job = Job { wanted: path(2), old_chains: [[0], [1]], limit: 0 }
  expect job.outcome() is :not_found
  expect Job { ..job, wanted: path(0), old_chains: [] }.chains_and_changes() == ([], [])
  expect Job { ..job, pinned: [2] }.outcome() fails :pin_out_of_range(2)
  expect Job { ..job, wanted: path(10) }.outcome() is :impossible(_)
  expect Job { ..job, unusable: [0], pinned: [0] }.pin_fault() == :flaw(:unusable_node(0, 0))
}

test "nothing is found if a pinned chain is over the limit, and no effort is spent" {
  job = Job { wanted: path(3), old_chains: [[0, 3, 6], [1], [2]], pinned: [0] }
  expect Job { ..job, limit: 3 }.repaired().changed == []
  expect Job { ..job, limit: 2, effort: Effort { attempts: 1_000_000_000 } }.outcome() is :not_found
}

test "a limit that the pins rule out gives not found, however long it tries" {
  effort = Effort { attempts: 1, untangling_rounds: 3000 }
  job = Job { wanted: path(3), old_chains: [[0], [], [8]], pinned: [0, 2], effort }
  expect Job { ..job, limit: 2 }.outcome() is :not_found
  _ = Job { ..job, limit: 3 }.repaired()
}

// A limit never costs an embedding that's within it -----------------------------------------------

test "a limit never costs an embedding that's within it, and a loose one changes nothing" (
  seed: u64,
) {
  (wanted, host, effort) = hasty_case(seed)
  unlimited = outcome(wanted, host, [], seed, effort)
  expect outcome(wanted, host, [], seed, effort, limit: host.node_count) == unlimited
  if unlimited is :found(found) {
    _ = embedded(wanted, host, [], seed, Effort { ..effort, candidates: 1 }, size_of(found).0)
  }
}

test "a limit never costs a repair that's within it, and a loose one changes nothing" (seed: u64) {
  for offset in 0..5 {
    hasty = damaged_job(seed +% u64(offset), pin_share: F64(seed % 2) * 0.2)
    job = Job { ..hasty, effort: Effort { ..hasty.effort, candidates: 4 } }
    unlimited = job.outcome()
    expect Job { ..job, limit: job.host.node_count }.outcome() == unlimited
    if unlimited is :found(found) { _ = Job { ..hasty, limit: cost_of(found).1 }.repaired() }
  }
}

// If dropping spare nodes is sure to be enough, only the long chains change -----------------------

// The usual chains, of 7 nodes each, for 24 nodes that all meet in Chimera 8.
fn crossing_chains() -> List<List<Int>> {
  List.filled_by(24, owner => {
    (line, lane) = (owner / 4, owner % 4)
    List.filled_by(line + 1, column => 8 * (8 * line + column) + 4 + lane)
      + List.filled_by(6 - line, below => 8 * (8 * (line + below) + line) + lane)
  })
}

test "three spare nodes over the limit cost just their own chains" {
  var old_chains = crossing_chains()
  expect old_chains[5].sorted() == [69, 73, 77, 137, 201, 265, 329]
  for (owner, node) in [(5, 9), (9, 81), (13, 153)] { old_chains[owner].push(node) }
  job = Job { wanted: complete(24), old_chains, host: chimera(8), seed: u64(each(1..=8)), limit: 7 }
  expect job.repaired().changed == [5, 9, 13]
}

test "if dropping spare nodes is sure to be enough, only the long chains change" (seed: u64) {
  for offset in 0..5 {
    job = overgrown_job(seed +% u64(offset))
    limit = job.limit else panic("it has a limit")
    if not model.always_shrinks(job.wanted, job.host, job.old_chains, limit) { continue }

    long = List
      .filled_by(job.old_chains.size, owner => owner)
      .filter(owner => job.old_chains[owner].size > limit)
    for effort in [least, Effort { attempts: 2, untangling_rounds: 20, shortening_rounds: 2 }] {
      expect Job { ..job, effort }.repaired().changed == long
    }
  }
}

// A long chain hands nodes to others, so any ring is found in a larger one ------------------------

test "a long chain hands nodes to a neighbor that has room, but not to a pinned one" {
  old_chains: List<List<Int>> = [[0], [1, 2, 3, 4, 5], [6], [7]]
  job = Job { wanted: path(4), old_chains, pinned: [0, 3], host: path(8) }
  expect Job { ..job, limit: 3 }.chains_and_changes() == ([[0], [1, 2, 3], [4, 5, 6], [7]], [1, 2])
  expect Job { ..job, limit: 2 }.outcome() is :not_found
}

test "a triangle is found in a ring if the limit is a third of it" {
  seed = u64(each(1..=20))
  _ = embedded(ring(3), ring(9), [], seed, limit: 3)
  _ = embedded(ring(3), ring(30), [], seed, limit: 10)
  _ = embedded(ring(3), grid(4, 4), [5, 6, 9, 10], seed, limit: 4)
  expect outcome(ring(3), ring(10), [], seed, limit: 3) is :not_found
}

test "a ring is found in a larger one just when its chains have enough nodes between them" (
  seed: u64,
) {
  var rng = random.new(seed)
  size = if rng.chance(0.5) { 3 } else { rng.between(4, 8) }
  host = scrambled(ring(rng.between(size, 60)), edit rng)
  limit = host.node_count.ceil_div(size)
  effort = Effort { untangling_rounds: 30, shortening_rounds: rng.below(3) }
  _ = embedded(ring(size), host, [], seed, effort, limit)
  expect outcome(ring(size), host, [], seed, effort, limit - 1) is :not_found
}

// Rings of 12 nodes, laid like bricks.
fn heavy_hex(width: Size, height: Size) -> Graph {
  bricks =
    grid(width, height).edges.filter(((a, b)) => b == a + 1 or (a % width + a / width) % 2 == 0)
  var edges = List<(Int, Int)>()
  for i, (a, b) in bricks {
    edges.append([(a, width * height + i), (width * height + i, b)])
  }

  Graph { node_count: width * height + bricks.size, edges }
}

test "a triangle is found in a heavy-hex chip with a limit of 4" {
  _ = embedded(ring(3), heavy_hex(11, 6), seed: u64(each(1..=20)), limit: 4)
}

test "a triangle is repaired in a ring if the limit is a third of it" {
  old_chains: List<List<Int>> = [[0, 1, 2, 3, 4], [5, 6], [7, 8]]
  _ = Job {
    wanted: ring(3),
    old_chains,
    host: ring(9),
    seed: u64(each(1..=20)),
    limit: 3,
  }.repaired()
}

test "a ring is repaired in a larger one whenever the unpinned chains have enough nodes" (
  seed: u64,
) {
  var rng = random.new(seed)
  size = if rng.chance(0.5) { 3 } else { rng.between(4, 8) }
  host_size = rng.between(size, 60)
  cuts =
    [0] + rng.sample(List.filled_by(host_size - 1, i => i + 1), size - 1).sorted() + [host_size]
  var old_chains =
    List.filled_by(size, i => List.filled_by(cuts[i + 1] - cuts[i], at => cuts[i] + at))
  if rng.chance(0.5) { old_chains[rng.between(1, size - 1)].clear() }

  // The last node has no edges. Its pin rules out a search from nothing.
  old_chains.push([host_size])
  pinned: List<Int> = each([], [size], [0])
  limit = if pinned == [0] {
    max(cuts[1], (host_size - cuts[1]).ceil_div(size - 1))
  } else {
    host_size.ceil_div(size)
  }

  _ = Job {
    wanted: apart([ring(size), path(1)]),
    old_chains,
    pinned,
    host: apart([ring(host_size), path(1)]),
    seed,
    effort: Effort { untangling_rounds: 30, shortening_rounds: rng.below(3) },
    limit,
  }.repaired()
}

// Where there's no way that's short enough, chains move -------------------------------------------

test "a neighbor moves if a mended chain can't reach it within the limit" (seed: u64) {
  job = Job {
    wanted: path(3),
    old_chains: [[0], [1], [2]],
    unusable: [1],
    limit: 2,
    seed: each(1, seed),
  }

  changed = job.repaired().changed
  expect changed == [0, 1] or changed == [1, 2]

  (chains, moved) = Job { ..job, pinned: [0], limit: 1 }.chains_and_changes()
  expect (chains == [[0], [3], [4]] or chains == [[0], [3], [6]]) and moved == [1, 2]
}

test "a chain that's in the way of the only short path is moved, and no other" (seed: u64) {
  // Two pinned chains need a new one between them, where a node with no edges now is.
  wanted = Graph { ..path(3), node_count: 5 }
  job = Job { wanted, old_chains: [[0], [], [2], [1], [8]], pinned: [0, 2], seed }
  expect job.repaired().changed == [1]
  expect Job { ..job, limit: 2 }.repaired().changed == [1, 3]
}

test "a ring of single nodes is mended without moving most of it" {
  set_time_limit(120s)

  // It moves about 30 of the 200. If a round ended once nothing overlapped, it would often be all.
  host = chimera(8)
  old_chains = Job { wanted: ring(200), old_chains: [], host }.repaired().embedding.chains
  unusable = List.filled_by(14, i => 37 * i)
  job = Job { wanted: ring(200), old_chains, host, unusable, seed: each(1, 2), limit: 1 }
  expect job.repaired().changed.size <= 80
}

test "a piece whose chains are too long moves to another piece of the host" (seed: u64) {
  job = Job {
    wanted: apart([ring(3), path(2)]),
    old_chains: [[0], [1], [2, 3, 4, 5], [9], [10]],
    pinned: [3],
    host: apart([ring(6), ring(3), path(2)]),
    seed,
    effort: Effort { attempts: 20, untangling_rounds: 30 },
    limit: 1,
  }

  expect job.repaired().changed == [0, 1, 2]
}

test "a design moves to a smaller piece of the host if its chains are too long in the largest" (
  seed: u64,
) {
  effort = Effort { attempts: 30, shortening_rounds: 1 }
  host = apart([ring(12), ring(9), ring(3)])
  expect size_of(embedded(ring(3), host, [], seed, effort, limit: 1)) == (1, 3)
}
