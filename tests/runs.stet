// What the scripts in test/ and bench/ share: calls that have to succeed, and a broken chip.

import embedding { Effort, Embedding, Problem, Repair }
import random
import ./shapes { chimera, grid }

pub fn longest(chains: [List<Int>]) -> Size { chains.map(chain => chain.size).max() else 0 }

pub fn must_find(
  problem: Problem,
  seed: Int = 1,
  effort: Effort = Effort {},
  limit: Size? = none,
) -> Embedding {
  var rng = random.new(seed)
  must_find_with(problem, edit rng, effort, limit)
}

// The same, for a script that draws other numbers before or after.
pub fn must_find_with(
  problem: Problem,
  edit rng: random.Rng,
  effort: Effort,
  limit: Size? = none,
) -> Embedding {
  :found(found) = embedding.find(problem, edit rng, effort, limit)
    else panic("no embedding was found for {describe(problem)}")
  found
}

pub fn must_repair(
  problem: Problem,
  old_chains: [List<Int>],
  seed: Int = 1,
  effort: Effort = Effort {},
  pinned: [Int] = [],
  limit: Size? = none,
) -> Repair {
  var rng = random.new(seed)
  :found(found) = embedding.repair(problem, old_chains, edit rng, effort, pinned, limit)
    else panic("no repair was found for {describe(problem)}, from seed {seed}")
  found
}

fn describe(problem: Problem) -> Text {
  "a design of {problem.wanted.node_count} nodes in a host of {problem.host.node_count}"
}

pub fn every_37th_node(host_size: Size) -> List<Int> {
  List.filled_by(host_size, node => node).filter(node => node % 37 == 0)
}

// A 16 by 16 grid in Chimera 12 after every 37th node broke, and the chains that it had before.
// That damages 17 of them, and some of those are boxed in by others.
pub fn broken_grid() -> (Problem, List<List<Int>>) {
  (wanted, host) = (grid(16, 16), chimera(12))
  old_chains = must_find(Problem.new(wanted, host)).chains
  problem = Problem.new(wanted, host, every_37th_node(host.node_count))
  if old_chains.count(chain => chain.any(node => not problem.is_usable(node))) != 17 {
    panic("the old chains aren't those that the scripts' bounds and figures are for")
  }

  (problem, old_chains)
}
