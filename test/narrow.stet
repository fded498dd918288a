// Fits designs of many pieces into long, narrow hosts.

import embedding { Graph, Problem }
import random
import ../tests/shapes { apart, grid, path }

fn expect_found(name: Str, take wanted: Graph, take host: Graph, seeds: Size) {
  problem = Problem.new(wanted, host)
  for seed in 1..=seeds {
    var rng = random.new(seed)
    if embedding.find(problem, edit rng) is not :found(_) {
      panic("{name}: none was found from seed {seed}")
    }
  }
}

fn main() {
  expect_found("50 paths", apart(List.filled(50, path(20))), path(5000), seeds: 20)
  expect_found("50 ladders", apart(List.filled(50, grid(2, 10))), grid(2, 2500), seeds: 5)
}
