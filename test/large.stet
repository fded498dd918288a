// Runs sizes that are too large for the ordinary tests, to catch work that grows too fast.

import embedding { Effort, Graph, Problem }
import random
import ../tests/runs { longest, must_find, must_repair }
import ../tests/shapes { apart, chimera, complete, grid, path, ring, star }

fn expect_found(
  name: Str,
  max_length: Int,
  take wanted: Graph,
  take host: Graph,
  unusable: [Int] = [],
) {
  problem = Problem.new(wanted, host, unusable)

  // The bounds are for one candidate too, since the best of several would hide a worse search.
  for effort in [Effort { candidates: 1 }, Effort {}] {
    found = must_find(problem, effort: effort)
    embedding.check(problem, found)
    length = longest(found.chains)
    if length > max_length { panic("{name}: a chain has {length} nodes") }
  }
}

// Embeds the design, breaks a node of its first chain, and expects just that chain to change.
fn expect_mended(name: Str, wanted: Graph, host: Graph) {
  first = must_find(Problem.new(wanted, host), effort: Effort { candidates: 1 })
  problem = Problem.new(wanted, host, [first.chains[0][0]])
  pinned = List.filled_by(wanted.node_count / 2, i => 2 * i + 1)
  found = must_repair(problem, first.chains, pinned: pinned)
  if found.changed != [0] { panic("{name}: {found.changed.size} chains changed") }
}

// Every old chain has two nodes or more, and needs only one.
fn expect_shrunk(name: Str, problem: Problem, old_chains: [List<Int>]) {
  found = must_repair(problem, old_chains, limit: 1)
  if longest(found.embedding.chains) > 1 { panic("{name}: a chain is too long") }

  var rng = random.new(1)
  if embedding.repair(problem, old_chains, edit rng, limit: 0) is not :not_found {
    panic("{name}: the repair should have given up")
  }
}

// One chain fills a long strip between two pinned ones, and half of its nodes are spare.
fn expect_thinned() {
  strip = List.filled_by(299_998, i => i + 1)
  problem = Problem.new(path(3), grid(2, 150_000))
  least = Effort { attempts: 1, shortening_rounds: 0, refinements: 0 }
  found =
    must_repair(problem, [[0], strip, [299_999]], effort: least, pinned: [0, 2], limit: 200_000)
  if found.changed != [1] { panic("a thick chain: {found.changed} changed") }
}

fn expect_ring_shared(size: Size, host_size: Size) {
  effort = Effort { attempts: 2, untangling_rounds: 2, shortening_rounds: 0, refinements: 0 }
  _ = must_find(Problem.new(ring(size), ring(host_size)), effort: effort, limit: host_size / size)
}

fn main() {
  expect_found("a tight fit", max_length: 14, complete(30), chimera(8), [17, 200, 333])
  expect_found("a large host", max_length: 5, complete(12), chimera(160))
  expect_found(
    "many pieces",
    max_length: 1,
    apart(List.filled(30_000, ring(3))),
    apart(List.filled(30_000, ring(3))),
  )
  expect_found("no edges", max_length: 1, Graph { node_count: 90_000, edges: [] }, grid(300, 300))

  expect_mended("a large host", complete(12), chimera(160))
  expect_mended(
    "many pieces",
    apart(List.filled(30_000, ring(3))),
    apart(List.filled(30_000, complete(4))),
  )
  expect_mended("no edges", Graph { node_count: 89_999, edges: [] }, grid(300, 300))

  pairs: List<List<Int>> = List.filled_by(45_000, i => [2 * i, 2 * i + 1])
  expect_shrunk(
    "no edges",
    Problem.new(Graph { node_count: 45_000, edges: [] }, grid(300, 300)),
    pairs,
  )
  expect_shrunk(
    "many pieces",
    Problem.new(apart(List.filled(15_000, ring(3))), apart(List.filled(15_000, complete(6)))),
    pairs,
  )
  expect_shrunk("one long chain", Problem.new(path(1), path(300_000)), [
    List.filled_by(300_000, i => i),
  ])

  expect_thinned()
  expect_ring_shared(3, 300_000)
  expect_ring_shared(1000, 10_000)

  // The checker gets one very long chain, and then one chain with very many links.
  _ = embedding.link_chains(Problem.new(path(1), path(300_000)), [List.filled_by(300_000, i => i)])
  hub = Problem.new(star(300_000), star(300_000))
  embedding.check(hub, embedding.link_chains(hub, List.filled_by(300_001, i => [i])))
}
