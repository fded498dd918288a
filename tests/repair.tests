// A repair. Its other rules are in pins.tests, effort.tests and limit.tests.

import embedding { Effort, Graph, InvalidRepair, PinFault, Problem, Repair, find }
import random
import ./calls { Job, cost_of, least, no_attempts }
import ./drawn { damaged_job, small_job }
import ./model
import ./shapes { apart, chimera, complete, end_to_end, grid, path, ring, star }

// Bad input is refused before anything else, and its fault is named -------------------------------

test "bad input is refused, with its place" {
  job = Job { wanted: path(3), old_chains: [] }
  expect Job { ..job, old_chains: [[0], [1], [2], []] }.outcome() fails :too_many_chains(3, 4)
  expect Job { ..job, old_chains: [[0], [9]] }.outcome() fails :node_not_in_host(1, 9)
  expect Job { ..job, old_chains: [[-1]] }.outcome() fails :node_not_in_host(0, -1)
  expect Job { ..job, old_chains: [[0, 0]] }.outcome() fails :repeated_node(0, 0)
  expect Job { ..job, pinned: [3] }.outcome() fails :pin_out_of_range(3)
  expect Job { ..job, pinned: [0, -1] }.outcome() fails :pin_out_of_range(-1)
}

test "too many chains are named first, then each chain's faults in turn, and then a bad pin" {
  job = Job { wanted: path(3), old_chains: [], pinned: [3] }
  expect Job { ..job, old_chains: [[9, 9], [], [], []] }.outcome() fails :too_many_chains(3, 4)
  expect Job { ..job, old_chains: [[9, 9]] }.outcome() fails :node_not_in_host(0, 9)
  expect Job { ..job, old_chains: [[0, 0], [9]] }.outcome() fails :repeated_node(0, 0)
}

test "bad input comes before a shortage, which needs no attempts" {
  job = Job { wanted: Graph { node_count: 10, edges: [] }, old_chains: [], effort: no_attempts }
  expect job.outcome() is :impossible(_)
  expect Job { ..job, old_chains: [[0, 0]] }.outcome() fails :repeated_node(0, 0)
}

test "a refusal says what's wrong, and where" {
  expect "{InvalidRepair.too_many_chains(3, 4)}" == "there are 4 old chains for 3 wanted nodes"
  expect "{InvalidRepair.node_not_in_host(1, 9)}"
    == "old chain 1 has node 9, which isn't in the host"
  expect "{InvalidRepair.repeated_node(1, 0)}" == "old chain 1 has node 0 twice"
  expect "{InvalidRepair.pin_out_of_range(3)}" == "pin 3 isn't a wanted node"
  expect "{PinFault.flaw(:empty_chain(2))}" == "chain 2 is empty"
  expect "{PinFault.walled_in(0, 3, 2)}"
    == "chain 0 is walled in: it needs 3 nodes next to it, and has 2"
}

// Valid chains come back unchanged, and one chain changes if that's enough ------------------------

test "valid chains come back unchanged, with links, even with no attempts" {
  effort = each(Effort {}, no_attempts)
  pinned: List<Int> = each([], [0, 1, 2])
  found = Job { wanted: ring(3), old_chains: [[4, 3], [1, 2], [0]], pinned, effort }.repaired()
  expect found.embedding.chains == [[3, 4], [1, 2], [0]] and found.changed == []
}

test "one longer chain is better than moving two, but it takes an attempt" {
  job = Job { wanted: path(3), old_chains: [[0], [1], [2]], unusable: [1] }
  expect job.chains_and_changes() == ([[0], [3, 4, 5], [2]], [1])
  expect Job { ..job, effort: no_attempts }.outcome() is :not_found
}

test "a sound chain keeps its needless nodes while another is mended" {
  job = Job { wanted: path(2), old_chains: [[0, 1, 3, 4, 6, 7, 5]] }
  expect job.repaired().changed == [1]
}

test "a chain moves if the host edge that linked it has broken" {
  host = Graph { node_count: 4, edges: [(1, 2), (2, 3), (3, 0)] }
  job = Job { wanted: path(2), old_chains: [[0], [1]], pinned: [0], host }
  expect job.chains_and_changes() == ([[0], [3]], [1])
}

test "a chain with many neighbors finds the one region that touches them all" (seed: u64) {
  // Host nodes 20 to 29 each touch all but one of the leaves, and only the long way round from 30
  // to 49 touches every one.
  var edges = List<(Int, Int)>()
  for leaf in 0..20 {
    for decoy in 0..10 {
      if decoy != leaf { edges.push((leaf, 20 + decoy)) }
    }

    edges.push((leaf, 30 + leaf))
    if leaf > 0 { edges.push((29 + leaf, 30 + leaf)) }
  }

  old_chains: List<List<Int>> = [[]] + List.filled_by(20, leaf => [leaf])
  host = Graph { node_count: 50, edges }
  expect Job { wanted: star(20), old_chains, host, seed, effort: least }.repaired().changed == [0]
}

test "on small problems, just one chain changes if that's enough, with the least effort" (
  seed: u64,
) {
  (job, embeddings) = small_job(seed)
  fewest = embeddings
      .filter(chains => job.keeps_pins(chains))
      .map(chains => model.changed(job.old_chains, chains).size)
      .min()
    else return
  if fewest <= 1 {
    expect Job { ..job, effort: least }.repaired().changed.size == fewest
  }
}

// Other chains move if they have to, and no more of them than it can help -------------------------

test "a chain with no room for its new neighbors is moved" (seed: u64) {
  // The corner has two neighbors. The last node has no edges, and its pin rules out a new search.
  wanted = Graph { ..star(3), node_count: 5 }
  job = Job { wanted, old_chains: [[0], [], [], [], [8]], pinned: [4], seed }
  expect job.repaired().changed == [0, 1, 2, 3]
}

test "a chain gives up needless nodes to make room for new ones that have no edges" (seed: u64) {
  wanted = Graph { ..path(2), node_count: 4 }
  job = Job { wanted, old_chains: [[0], [1, 2, 3]], pinned: [0], host: path(4), seed }
  expect job.repaired().changed == [1, 2, 3]
}

test "chains that a break has cut off from the rest move back across it" (seed: u64) {
  old_chains: List<List<Int>> = [[6], [7, 8, 9], [10], [11], [12], [13]]
  job = Job { wanted: path(6), old_chains, host: path(16), unusable: [7], seed }
  expect job.chains_and_changes() == ([[8], [9], [10], [11], [12], [13]], [0, 1])
}

test "chains that were only moved to untangle others are put back" {
  // A hub has to grow for its 22 new leaves. Without putting back, 7 or 8 of its 8 old leaves move.
  host = grid(16, 16)
  old_chains = Job { wanted: star(8), old_chains: [], host }.repaired().embedding.chains
  found = Job { wanted: star(30), old_chains, host, seed: each(1, 2, 3) }.repaired()
  expect found.changed.count(owner => 1 <= owner <= 8) <= 3
}

test "a piece of the design moves to another piece of the host, and leaves the rest alone" (
  seed: u64,
) {
  // The break leaves the triangle's piece with enough nodes, but no cycle.
  job = Job {
    wanted: apart([ring(3), path(3)]),
    old_chains: [[0], [1], [2, 3, 4], [9], [10], [11]],
    pinned: each([], [3]),
    host: apart([ring(5), ring(4), path(3)]),
    unusable: [3],
    seed,
    effort: Effort { attempts: 20, untangling_rounds: 30 },
  }

  expect job.repaired().changed == [0, 1, 2]
}

// A repair is found if one exists, and with no pins, whenever a search finds one ------------------

test "on small problems, it finds a repair just when an embedding keeps the pins" (seed: u64) {
  (small, embeddings) = small_job(seed)
  job = Job { ..small, effort: Effort { attempts: 30, untangling_rounds: 30 } }
  if embeddings.any(chains => job.keeps_pins(chains)) {
    _ = job.repaired()
  } else {
    expect job.outcome() is not :found(_)
  }
}

test "with no pins, it finds an embedding whenever a search from nothing does" (seed: u64) {
  limit: Size? = each(none, 1 + Int(seed % 3))
  for offset in 0..10 {
    job = Job { ..damaged_job(seed +% u64(offset), pin_share: 0.0), limit }
    if job.searched() is :found(_) { _ = job.repaired() }
  }
}

test "with no old chains, it gives just the embedding that a search does" {
  seed: u64 = each(1, 2, 3)
  old_chains: List<List<Int>> = each([], [[], []])
  effort = Effort { candidates: each(1, 3) }
  var rng = random.new(seed)
  :found(embedding) =
    find(Problem.new(complete(6), chimera(2)), edit rng, effort) else panic("none was found")
  expect Job { wanted: complete(6), old_chains, host: chimera(2), seed, effort }.repaired()
    == Repair { embedding, changed: [0, 1, 2, 3, 4, 5] }
}

test "a piece that fits anywhere makes way for a new one that has only one home" (seed: u64) {
  job = Job {
    wanted: apart([path(1), path(4), complete(4)]),
    old_chains: [[12], [0], [4], [1], [5]],
    pinned: [0],
    host: apart([chimera(1), path(4), path(1)]),
    seed,
    effort: Effort { attempts: 72, untangling_rounds: 25 },
  }

  _ = job.repaired()
}

test "a long path winds through a flat host from a pinned end" {
  job = Job {
    wanted: path(200),
    old_chains: [[0]],
    pinned: [0],
    host: grid(22, 22),
    unusable: [30, 150, 151, 300],
    seed: each(1, 2, 3),
    effort: Effort { untangling_rounds: 10 },
  }

  _ = job.repaired()
}

// Pieces that fit end to end in a narrow host are found -------------------------------------------

test "new pieces that fit end to end after the old ones are found, and move none of those" (
  seed: u64,
) {
  var rng = random.new(seed)
  (wanted, host) = end_to_end(edit rng)

  // The old chains stop between two pieces.
  stops = List
    .filled_by(wanted.node_count - 1, i => i + 1)
    .filter(stop => not wanted.edges.any(((a, b)) => a < stop <= b))
  kept = rng.choice(stops) else panic("there are two pieces or more")
  old_chains: List<List<Int>> = List.filled_by(kept, node => [node])
  effort = Effort { attempts: 2, untangling_rounds: 20, shortening_rounds: 1, refinements: 0 }
  found = Job { wanted, old_chains, pinned: each([], [0]), host, seed, effort }.repaired()
  expect found.changed.size == wanted.node_count - kept
}

test "a path that's cut in two moves past the others to the free end of a line" (seed: u64) {
  old_chains: List<List<Int>> = List.filled_by(40, node => [node])
  effort = Effort { attempts: 1, untangling_rounds: 20, shortening_rounds: 1, refinements: 0 }
  wanted = apart(List.filled(5, path(8)))
  job = Job { wanted, old_chains, host: path(56), unusable: [3, 20], seed, effort }
  expect job.repaired().changed.size == 16
}

// The form of the answer --------------------------------------------------------------------------

test "the README's example" {
  host = Graph { node_count: 6, edges: [(0, 1), (1, 2), (3, 4), (4, 5), (0, 3), (1, 4), (2, 5)] }
  job = Job { wanted: path(3), old_chains: [[0], [1], [2]], pinned: [0], host, unusable: [1] }
  expect job.chains_and_changes() == ([[0], [3, 4, 5], [2]], [1])
  expect Job { ..job, limit: 2 }.chains_and_changes() == ([[0], [3], [4]], [1, 2])
}

test "an edge that's listed twice gets a link for each listing, in that listing's direction" {
  found = Job {
    wanted: Graph { node_count: 3, edges: [(0, 1), (1, 0), (1, 2)] },
    old_chains: [[0], [1], [2]],
    pinned: [0],
    host: grid(3, 2),
    unusable: [1],
  }.repaired()

  expect found.embedding.chains == [[0], [3, 4, 5], [2]] and found.changed == [1]
  expect found.embedding.links == [(0, 3), (3, 0), (5, 2)]
}

test "the order in which old nodes and pins are listed makes no difference" (seed: u64) {
  job = damaged_job(seed, pin_share: 0.2)
  old_chains = job.old_chains.map(chain => chain.reversed())
  if job.outcome() is :found(found) {
    expect Job { ..job, old_chains, pinned: job.pinned.reversed() + job.pinned }.repaired() == found
  }
}

test "new chains share a long way evenly" {
  old_chains: List<List<Int>> = [[0], [], [], [], [], [3599]]
  job = Job { wanted: path(6), old_chains, host: grid(60, 60), seed: each(1, 2, 3) }
  expect cost_of(job.repaired()) == (4, 30, 119)
}
