// Fits designs of many pieces into long, narrow hosts.

import embedding { Effort, Graph, Problem }
import ../tests/runs { must_find }
import ../tests/shapes { apart, grid, path }

fn expect_found(take wanted: Graph, take host: Graph, seeds: Size, effort: Effort = Effort {}) {
  problem = Problem.new(wanted, host)
  for seed in 1..=seeds { _ = must_find(problem, seed, effort) }
}

fn main() {
  expect_found(apart(List.filled(50, path(20))), path(5000), seeds: 20)
  expect_found(apart(List.filled(50, grid(2, 10))), grid(2, 2500), seeds: 5)

  // These leave a ragged end for the next piece, so some have to move on and try again.
  expect_found(apart(List.filled(50, grid(2, 10))), grid(3, 1000), seeds: 2)

  hasty = Effort { attempts: 1, untangling_rounds: 3 }
  many = apart(List.filled(10_000, path(20)))
  expect_found(many, path(1_000_000), seeds: 1, effort: hasty)
}
