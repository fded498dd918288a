// Bounds the chains' lengths in a host of a real chip's size: Chimera 16, which has 2,048 nodes,
// with 2% of them broken.
//
// Each bound lies between what the search gives and what it gives with no refinements. The bounds
// are on the mean of several runs, so that a change which only draws other random numbers passes.
// Each run has one candidate, since the best of several would hide a worse search.

import embedding { Effort, Graph, Problem }
import random
import ../tests/runs { longest, must_find_with }
import ../tests/shapes { chimera, complete, grid, ring }

fn expect_short(name: Str, wanted: Graph, runs: Size, max_longest: F64, max_nodes: F64) {
  var longest_sum = 0, nodes = 0
  for seed in 1..=runs {
    var rng = random.new(u64(seed))
    chip = chimera(16)
    broken = rng.sample(List.filled_by(chip.node_count, node => node), chip.node_count / 50)
    problem = Problem.new(copy wanted, chip, broken)
    found = must_find_with(problem, edit rng, Effort { candidates: 1 })
    embedding.check(problem, found)
    longest_sum += longest(found.chains)
    nodes += found.chains.sum(chain => chain.size)
  }

  mean_longest = F64(longest_sum) / F64(runs)
  mean_nodes = F64(nodes) / F64(runs)
  Log.line("{name}: on average, the longest chain has {mean_longest} nodes, of {mean_nodes}")
  if mean_longest > max_longest or mean_nodes > max_nodes { panic("the chains are too long") }
}

fn main() {
  expect_short("32 nodes that all meet", complete(32), runs: 4, max_longest: 14.5, max_nodes: 348.0)
  expect_short("a 16 by 16 grid", grid(16, 16), runs: 6, max_longest: 4.8, max_nodes: 645.0)
  expect_short("a ring of 1,000", ring(1000), runs: 6, max_longest: 2.0, max_nodes: 1085.0)
}
