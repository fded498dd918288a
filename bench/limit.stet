// Shows what a limit on the chains' length costs, in changed chains and in time.

import embedding { Problem }
import random
import ../tests/runs { broken_grid, longest, must_find }
import ../tests/shapes { chimera, complete, grid }

fn report(limit: Size?, summary: Str, time: Duration) {
  label: Text = if limit is some(most) { "limit {most}" } else { "no limit" }
  Console.print("  {label.pad_end(9)}{time.float_seconds().to_fixed(2).pad_start(7)} s  {summary}")
  _ = Stdout.flush()
}

// Repairs from each of the first few seeds, and shows the mean time.
fn measure_repairs(
  name: Str,
  problem: Problem,
  old_chains: [List<Int>],
  limits: [Size?],
  runs: Size,
) {
  Console.print(name)
  for limit in limits {
    var changes = List<Int>(), lengths = List<Int>()
    started = Clock.monotonic()
    for seed in 1..=runs {
      var rng = random.new(seed)
      :found(found) = embedding.repair(problem, old_chains, edit rng, limit: limit) else continue
      changes.push(found.changed.size)
      lengths.push(longest(found.embedding.chains))
    }

    summary = "{changes.size} of {runs} found, changed {changes}, longest {lengths}"
    report(limit, summary, (Clock.monotonic() - started) / runs)
  }
}

fn measure_searches(name: Str, problem: Problem, limits: [Size?]) {
  Console.print(name)
  for limit in limits {
    var rng = random.new(1)
    started = Clock.monotonic()
    summary: Text = match embedding.find(problem, edit rng, limit: limit) {
      :found(found) => "longest {longest(found.chains)}"
      :impossible(_) | :not_found => "not found"
    }

    report(limit, summary, Clock.monotonic() - started)
  }
}

fn main() {
  measure_searches("complete 32 in chimera 8", Problem.new(complete(32), chimera(8)), [none, 13, 7])

  (grid_problem, grid_chains) = broken_grid()
  measure_repairs(
    "grid 16 in chimera 12, every 37th node broken",
    grid_problem,
    grid_chains,
    [none, 16, 8, 4, 2],
    runs: 5,
  )
  measure_repairs(
    "complete 24 in chimera 8, four more nodes",
    Problem.new(complete(28), chimera(8)),
    must_find(Problem.new(complete(24), chimera(8))).chains,
    [none, 24, 16],
    runs: 5,
  )

  dense_chains = must_find(Problem.new(complete(32), chimera(16))).chains
  measure_repairs(
    "complete 32 in chimera 16, two chains broken",
    Problem.new(complete(32), chimera(16), [dense_chains[1][0], dense_chains[2][0]]),
    dense_chains,
    [none, 16],
    runs: 5,
  )
}
