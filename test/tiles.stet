// Repairs chips that are tiled with copies of one design, and bounds what changes.

import embedding { Problem }
import ../tests/runs { every_37th_node, must_repair }
import ../tests/shapes { apart, chimera, grid, path }

// Old chain i is host node i.
fn expect_few_changes(name: Str, problem: Problem, seeds: Size, max_changes: Int) {
  old_chains: List<List<Int>> = List.filled_by(problem.wanted.node_count, node => [node])
  counts =
    List.filled_by(seeds, run => must_repair(problem, old_chains, seed: run + 1).changed.size)

  Log.line("{name}: the repairs changed {counts}")
  if counts.any(count => count > max_changes) { panic("{name}: too many chains changed") }
}

fn main() {
  cells = Problem.new(apart(List.filled(32, chimera(1))), chimera(8), [72])
  expect_few_changes("32 cells", cells, seeds: 20, max_changes: 8)

  pairs = Problem.new(apart(List.filled(2500, path(2))), grid(100, 100), every_37th_node(10_000))
  expect_few_changes("2,500 pairs", pairs, seeds: 5, max_changes: 269)
}
