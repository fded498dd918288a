// Repairs designs in hosts of a real chip's size, and bounds what changes and how long it takes.

import embedding { Graph, Problem, Repair }
import random
import ../tests/shapes { chimera, complete, grid }

fn first_chains(problem: Problem) -> List<List<Int>> {
  var rng = random.new(1)
  :found(found) = embedding.find(problem, edit rng) else panic("no embedding was found")
  found.chains
}

fn repaired(problem: Problem, old_chains: [List<Int>], seed: Int = 1) -> Repair {
  var rng = random.new(seed)
  :found(found) = embedding.repair(problem, old_chains, edit rng) else panic("no repair was found")
  embedding.check(problem, found.embedding)
  found
}

// Breaks the lowest node of each of the first 20 chains in turn.
fn expect_quick_mends(name: Str, wanted: Graph) {
  host = chimera(16)
  started = Clock.monotonic()
  old_chains = first_chains(Problem.new(wanted, host))
  searched = Clock.monotonic()
  for owner in 0..20 {
    found = repaired(Problem.new(copy wanted, copy host, [old_chains[owner][0]]), old_chains)
    if found.changed != [owner] { panic("{name}: mending {owner} changed {found.changed}") }
  }

  search_time = searched - started
  repair_time = (Clock.monotonic() - searched) / 20
  Log.line("{name}: the search took {search_time}, and a repair {repair_time} on average")
  if repair_time * 10 >= search_time { panic("{name}: repairs are too slow") }
}

// Some of the 17 damaged chains are boxed in by others.
fn expect_few_changes() {
  old_chains = first_chains(Problem.new(grid(16, 16), chimera(12)))
  unusable = List.filled_by(1152, node => node).filter(node => node % 37 == 0)
  if old_chains.count(chain => chain.any(node => unusable.has(node))) != 17 {
    panic("the first embedding isn't the one that the limits are for")
  }

  problem = Problem.new(grid(16, 16), chimera(12), unusable)
  counts = List.filled_by(5, run => repaired(problem, old_chains, seed: run + 1).changed.size)
  Log.line("with 17 damaged chains, the repairs changed {counts}")

  // The first limit is the owner's. The second is nearer to the 19 or so that it manages.
  if counts.any(count => count > 60) or counts.sum() > 5 * 25 { panic("too many chains changed") }
}

fn main() {
  expect_quick_mends("a 16 by 16 grid", grid(16, 16))
  expect_quick_mends("32 nodes that all meet", complete(32))
  expect_few_changes()
}
