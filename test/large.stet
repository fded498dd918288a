// Runs sizes that are too large for the ordinary tests, to catch work that grows too fast.

import embedding { Effort, Graph, Problem }
import random
import ../tests/shapes { apart, chimera, complete, grid, path, ring, star }

fn expect_found(
  name: Str,
  max_length: Int,
  take wanted: Graph,
  take host: Graph,
  unusable: [Int] = [],
) {
  problem = Problem.new(wanted, host, unusable)

  // The limits are for one candidate too, since the best of several would hide a worse search.
  for effort in [Effort { candidates: 1 }, Effort {}] {
    var rng = random.new(1)
    :found(found) = embedding.find(problem, edit rng, effort) else panic("{name}: none was found")
    embedding.check(problem, found)
    longest = found.chains.map(chain => chain.size).max() else 0
    if longest > max_length { panic("{name}: a chain has {longest} nodes") }
  }
}

fn main() {
  expect_found("a tight fit", max_length: 14, complete(30), chimera(8), [17, 200, 333])
  expect_found("a large host", max_length: 5, complete(12), chimera(160))
  expect_found(
    "many pieces",
    max_length: 1,
    apart(List.filled(30_000, ring(3))),
    apart(List.filled(30_000, ring(3))),
  )
  expect_found("no edges", max_length: 1, Graph { node_count: 90_000, edges: [] }, grid(300, 300))

  // The checker gets one very long chain, and then one chain with very many links.
  _ = embedding.link_chains(Problem.new(path(1), path(300_000)), [List.filled_by(300_000, i => i)])
  hub = Problem.new(star(300_000), star(300_000))
  embedding.check(hub, embedding.link_chains(hub, List.filled_by(300_001, i => [i])))
}
