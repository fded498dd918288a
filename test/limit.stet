// Searches and repairs under a limit, in hosts of a real chip's size.

import embedding { Problem }
import random
import ../tests/runs { broken_grid, longest, must_find, must_repair }
import ../tests/shapes { chimera, complete }

fn expect_search_keeps_limit() {
  problem = Problem.new(complete(32), chimera(8))
  if longest(must_find(problem, limit: 13).chains) > 13 { panic("a chain is over the limit") }

  var rng = random.new(1)
  if embedding.find(problem, edit rng, limit: 7) is not :not_found {
    panic("the search should have given up")
  }
}

// With no limit, mending these 17 damaged chains gives one of 34 nodes.
fn expect_few_changes(limit: Size, max_mean: Int) {
  (problem, old_chains) = broken_grid()
  var counts = List<Int>()
  for seed in 1..=5 {
    found = must_repair(problem, old_chains, seed, limit: limit)
    embedding.check(problem, found.embedding)
    if longest(found.embedding.chains) > limit { panic("a chain is over the limit") }
    counts.push(found.changed.size)
  }

  Log.line("with a limit of {limit}, the repairs changed {counts}")

  // No run may move more than about a third of the 256 chains. The mean has a tighter bound, which
  // is near to what the repairs manage.
  if counts.any(count => count > 80) or counts.sum() > 5 * max_mean {
    panic("too many chains changed")
  }
}

// Adds a free neighboring node to one of the longest chains, which takes it over the limit.
fn expect_spare_node_dropped() {
  problem = Problem.new(complete(32), chimera(8))
  first = must_find(problem)
  limit = longest(first.chains)
  used = Set.of(first.chains.flat_map(chain => chain))
  var tried = 0
  for owner, chain in first.chains {
    nearby = chain.flat_map(member => problem.host_neighbors[member].keys())
    spare = nearby.filter(node => not used.has(node)).min() else continue
    if chain.size < limit { continue }

    tried += 1
    var old_chains = copy first.chains
    old_chains[owner].push(spare)
    others = List.filled_by(32, other => other).filter(other => other != owner)
    for pinned in [[], others] {
      found = must_repair(problem, old_chains, pinned: pinned, limit: limit)
      if found.changed != [owner] {
        panic("node {spare} in chain {owner} changed {found.changed}")
      }
    }
  }

  if tried == 0 { panic("no longest chain has a free node next to it") }
}

fn main() {
  expect_search_keeps_limit()
  expect_spare_node_dropped()
  expect_few_changes(limit: 8, max_mean: 28)
  expect_few_changes(limit: 5, max_mean: 35)
}
