// Searches and repairs under a limit, in hosts of a real chip's size.

import embedding { Problem }
import random
import ../tests/shapes { chimera, complete, grid }

fn longest(chains: [List<Int>]) -> Size { chains.map(chain => chain.size).max() else 0 }

fn expect_search_keeps_limit() {
  problem = Problem.new(complete(32), chimera(8))
  var rng = random.new(1)
  :found(found) = embedding.find(problem, edit rng, limit: 13) else panic("none was found")
  if longest(found.chains) > 13 { panic("a chain is over the limit") }

  rng = random.new(1)
  if embedding.find(problem, edit rng, limit: 7) is not :not_found {
    panic("the search should have given up")
  }
}

// With no limit, mending these 17 damaged chains gives one of 34 nodes.
fn expect_few_changes(limit: Size, max_mean: Int) {
  var rng = random.new(1)
  :found(first) =
    embedding.find(Problem.new(grid(16, 16), chimera(12)), edit rng) else panic("none was found")
  unusable = List.filled_by(1152, node => node).filter(node => node % 37 == 0)
  problem = Problem.new(grid(16, 16), chimera(12), unusable)
  var counts = List<Int>()
  for seed in 1..=5 {
    rng = random.new(seed)
    :found(found) = embedding.repair(problem, first.chains, edit rng, limit: limit)
      else panic("no repair was found")
    embedding.check(problem, found.embedding)
    if longest(found.embedding.chains) > limit { panic("a chain is over the limit") }
    counts.push(found.changed.size)
  }

  Log.line("with a limit of {limit}, the repairs changed {counts}")

  // The first bound is the owner's. The second is nearer to what it manages.
  if counts.any(count => count > 80) or counts.sum() > 5 * max_mean {
    panic("too many chains changed")
  }
}

// Adds a free neighboring node to one of the longest chains, which takes it over the limit.
fn expect_spare_node_dropped() {
  problem = Problem.new(complete(32), chimera(8))
  var rng = random.new(1)
  :found(first) = embedding.find(problem, edit rng) else panic("none was found")
  limit = longest(first.chains)
  used = Set.of(first.chains.flat_map(chain => chain))
  var tried = 0
  for owner, chain in first.chains {
    nearby = chain.flat_map(member => problem.host_neighbors[member].keys())
    spare = nearby.filter(node => not used.has(node)).min() else continue
    if chain.size < limit { continue }

    tried += 1
    var old_chains = copy first.chains
    old_chains[owner].push(spare)
    others = List.filled_by(32, other => other).filter(other => other != owner)
    for pinned in [[], others] {
      rng = random.new(1)
      :found(found) = embedding.repair(problem, old_chains, edit rng, pinned: pinned, limit: limit)
        else panic("node {spare} in chain {owner} lost the embedding")
      if found.changed != [owner] {
        panic("node {spare} in chain {owner} changed {found.changed}")
      }
    }
  }

  if tried == 0 { panic("no longest chain has a free node next to it") }
}

fn main() {
  expect_search_keeps_limit()
  expect_spare_node_dropped()
  expect_few_changes(limit: 8, max_mean: 28)
  expect_few_changes(limit: 5, max_mean: 35)
}
