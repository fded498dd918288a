// Times repairs in which one chain has to grow a long way through open room.

import embedding { Effort, Graph, Problem, Repair }
import random
import ../tests/runs { must_repair }
import ../tests/shapes { apart, chimera, complete, grid, path, ring, star }

data Job {
  problem: Problem,
  old_chains: List<List<Int>>,
  pinned: List<Int> = [],
  limit: Size? = none,
}

fn Job.timed_repair(self, effort: Effort) -> (Repair, Duration) {
  started = Clock.monotonic()
  found = must_repair(@problem, @old_chains, seed: 1, effort, @pinned, @limit)
  (found, Clock.monotonic() - started)
}

// Expects one chain to change, in at most ten times the time of the least effort. Returns that
// chain's owner and length.
fn Job.expect_quick(self, name: Str) -> (Int, Int) {
  (_, least) = @timed_repair(Effort { attempts: 1, shortening_rounds: 0, refinements: 0 })
  (found, first_time) = @timed_repair(Effort {})

  // The machine may have been busy, so a slow run is made again.
  var time = first_time
  for _ in 0..3 {
    if time > least * 10 { time = @timed_repair(Effort {}).1 }
  }

  [owner] = found.changed else panic("{name}: {found.changed.size} chains changed")
  length = found.embedding.chains[owner].size
  Log.line("{name}: a chain of {length} nodes took {time}, and the least effort {least}")
  if time > least * 10 { panic("{name}: the default effort is too slow") }
  (owner, length)
}

fn expect_cliques_joined() {
  var wanted = apart([complete(8), complete(8)])
  wanted.edges.push((0, 8))
  near: List<List<Int>> = List.filled_by(4, lane => [lane, 4 + lane, 960 + lane])
    + List.filled_by(4, lane => [964 + lane, 968 + lane, 972 + lane])
  old_chains = near + near.map(chain => chain.map(node => node + 96_800))
  job = Job { problem: Problem.new(wanted, chimera(120)), old_chains }
  if job.expect_quick("two cliques").1 > 209 { panic("the chain is too long") }
}

fn expect_corners_joined(take pinned: List<Int>) {
  problem = Problem.new(path(3), grid(1000, 1000))
  job = Job { problem, old_chains: [[0], [], [999_999]], pinned }
  if job.expect_quick("two corners") != (1, 1997) { panic("the chain isn't the shortest") }
}

// A hub is new or misses some of its leaves. Those are scattered over the host, the first two of
// them far apart. A few nodes may be broken, and there may be pins, or a limit that's easy to keep.
fn drawn_job(take host: Graph, is_narrow: Bool, edit rng: random.Rng) -> Job {
  size = host.node_count
  ends: List<Int> = [rng.below(size / 20), size / 2 + rng.below(size / 20)]
  others = Set.of(List.filled_by(if is_narrow { 0 } else { rng.below(12) }, _ => rng.below(size)))
  leaves = ends + others.keys().filter(node => not ends.has(node))
  unusable = List
    .filled_by(if is_narrow { 0 } else { rng.below(size / 100) }, _ => rng.below(size))
    .filter(node => not leaves.has(node))
  hub: List<Int> = if rng.chance(0.5) { [] } else { [leaves[0] + 1] }
  Job {
    problem: Problem.new(star(leaves.size), host, unusable),
    old_chains: [hub] + leaves.map(node => [node]),
    pinned: List.filled_by(leaves.size, leaf => leaf + 1).filter(_ => rng.chance(0.5)),
    limit: if rng.chance(0.3) { size } else { none },
  }
}

fn expect_drawn_jobs_quick() {
  var rng = random.new(1)
  for round in 0..5 {
    for (name, host, is_narrow) in [
      ("a grid", grid(100 + 50 * round, 200), false),
      ("a chip", chimera(40 + 10 * round), false),
      ("a strip", grid(4, 10_000), false),
      ("a ring", ring(40_000), true),
    ] {
      _ = drawn_job(host, is_narrow, edit rng).expect_quick(name)
    }
  }
}

// The only short way runs right beside a chain that stays.
fn expect_wall_followed() {
  problem = Problem.new(apart([path(3), path(1)]), grid(300, 300))
  old_chains: List<List<Int>> = [[300], [], [599], List.filled_by(300, node => node)]
  job = Job { problem, old_chains }
  if job.expect_quick("along a wall") != (1, 298) { panic("the chain isn't the shortest") }
}

fn main() {
  expect_drawn_jobs_quick()
  expect_wall_followed()
  expect_cliques_joined()
  expect_corners_joined([])
  expect_corners_joined([0, 2])
}
