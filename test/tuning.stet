// Shows that two steps of the search earn their keep. At the default effort, either one saves so
// few nodes that luck can hide it, so each is measured where it matters most.
//
// Each bound lies between the mean that the search gives and the mean without that step, and is
// several standard errors from both. So a change which only draws other random numbers passes.

import embedding { Effort, Problem }
import ../tests/runs { must_find }
import ../tests/shapes { chimera, complete, grid }

fn expect_few_nodes(name: Str, problem: Problem, effort: Effort, runs: Size, max_nodes: F64) {
  var nodes = 0
  for seed in 1..=runs {
    nodes += must_find(problem, seed, effort).chains.sum(chain => chain.size)
  }

  mean_nodes = F64(nodes) / F64(runs)
  Log.line("{name}: on average, {mean_nodes} nodes are used")
  if mean_nodes > max_nodes { panic("{name}: the chains are too long") }
}

fn main() {
  // With no shortening, only refining can help. It takes about 640 nodes, or 775 without easing.
  expect_few_nodes(
    "easing the prices before a refinement",
    Problem.new(grid(16, 16), chimera(16)),
    Effort { candidates: 1, shortening_rounds: 0, refinements: 6 },
    runs: 12,
    max_nodes: 715.0,
  )

  // With no refining, only slack leads out of a dead end. It takes 34.3 nodes, or 35.2 without.
  expect_few_nodes(
    "slack in shortening",
    Problem.new(complete(10), chimera(6)),
    Effort { candidates: 1, refinements: 0 },
    runs: 200,
    max_nodes: 34.65,
  )
}
