// Repairs designs in hosts of a real chip's size, and bounds what changes and how long it takes.

import embedding { Graph, Problem, Repair }
import ../tests/runs { broken_grid, must_find, must_repair }
import ../tests/shapes { chimera, complete, grid }

fn checked_repair(problem: Problem, old_chains: [List<Int>], seed: Int = 1) -> Repair {
  found = must_repair(problem, old_chains, seed)
  embedding.check(problem, found.embedding)
  found
}

// Breaks the lowest node of each of the first 20 chains in turn.
fn expect_quick_mends(name: Str, wanted: Graph) {
  host = chimera(16)
  started = Clock.monotonic()
  old_chains = must_find(Problem.new(wanted, host)).chains
  searched = Clock.monotonic()
  for owner in 0..20 {
    found = checked_repair(Problem.new(copy wanted, copy host, [old_chains[owner][0]]), old_chains)
    if found.changed != [owner] { panic("{name}: mending {owner} changed {found.changed}") }
  }

  search_time = searched - started
  repair_time = (Clock.monotonic() - searched) / 20
  Log.line("{name}: the search took {search_time}, and a repair {repair_time} on average")
  if repair_time * 10 >= search_time { panic("{name}: repairs are too slow") }
}

fn expect_few_changes() {
  (problem, old_chains) = broken_grid()
  counts = List.filled_by(5, run => checked_repair(problem, old_chains, seed: run + 1).changed.size)
  Log.line("with 17 damaged chains, the repairs changed {counts}")

  // No run may move more than about a quarter of the 256 chains. The mean has a tighter bound,
  // which is near to the 19 or so that the repairs manage.
  if counts.any(count => count > 60) or counts.sum() > 5 * 25 { panic("too many chains changed") }
}

fn main() {
  expect_quick_mends("a 16 by 16 grid", grid(16, 16))
  expect_quick_mends("32 nodes that all meet", complete(32))
  expect_few_changes()
}
