// Times repairs in which one chain has to grow a long way through open room.

import embedding { Effort, Graph, Problem, Repair }
import random
import ../tests/shapes { apart, chimera, complete, grid, path }

data Job { problem: Problem, old_chains: List<List<Int>>, pinned: List<Int> = [] }

fn Job.timed_repair(self, effort: Effort) -> (Repair, Duration) {
  var rng = random.new(1)
  started = Clock.monotonic()
  :found(found) = embedding.repair(@problem, @old_chains, edit rng, effort, @pinned)
    else panic("no repair was found")
  (found, Clock.monotonic() - started)
}

// Expects one chain to change, in at most ten times the time of the least effort. Returns that
// chain's owner and length.
fn Job.expect_quick(self, name: Str) -> (Int, Int) {
  (_, least) = @timed_repair(Effort { attempts: 1, shortening_rounds: 0, refinements: 0 })
  (found, time) = @timed_repair(Effort {})
  [owner] = found.changed else panic("{name}: {found.changed.size} chains changed")
  length = found.embedding.chains[owner].size
  Log.line("{name}: a chain of {length} nodes took {time}, and the least effort {least}")
  if time > least * 10 { panic("{name}: the default effort is too slow") }
  (owner, length)
}

fn expect_cliques_joined() {
  var wanted = apart([complete(8), complete(8)])
  wanted.edges.push((0, 8))
  near: List<List<Int>> = List.filled_by(4, lane => [lane, 4 + lane, 960 + lane])
    + List.filled_by(4, lane => [964 + lane, 968 + lane, 972 + lane])
  old_chains = near + near.map(chain => chain.map(node => node + 96_800))
  job = Job { problem: Problem.new(wanted, chimera(120)), old_chains }
  if job.expect_quick("two cliques").1 > 209 { panic("the chain is too long") }
}

fn expect_corners_joined(take pinned: List<Int>) {
  problem = Problem.new(path(3), grid(1000, 1000))
  job = Job { problem, old_chains: [[0], [], [999_999]], pinned }
  if job.expect_quick("two corners") != (1, 1997) { panic("the chain isn't the shortest") }
}

fn main() {
  expect_cliques_joined()
  expect_corners_joined([])
  expect_corners_joined([0, 2])
}
