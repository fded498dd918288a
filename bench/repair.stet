// Compares repairs with new searches: how long they take, how many chains they change, and how long
// the chains come out.

import embedding { Graph, Problem }
import ../tests/runs { broken_grid, longest, must_find, must_repair }
import ../tests/shapes { chimera, complete, grid }

fn span(numbers: [Int]) -> Text { "{numbers.min() else 0} to {numbers.max() else 0}" }

// Repairs the old chains for each problem, and searches from nothing for the first.
fn measure(name: Str, old_chains: [List<Int>], problems: [Problem]) {
  var changes = List<Int>(), lengths = List<Int>()
  started = Clock.monotonic()
  for problem in problems {
    found = must_repair(problem, old_chains)
    changes.push(found.changed.size)
    lengths.push(longest(found.embedding.chains))
  }

  repaired = Clock.monotonic()
  chains = must_find(problems[0]).chains
  search_time = Clock.monotonic() - repaired
  moved = List
    .filled_by(chains.size, owner => owner)
    .count(owner => owner >= old_chains.size or old_chains[owner] != chains[owner])
  Console.print(name)
  Console.print(
    "  repair: {(repaired - started) / problems.size}, {span(changes)} changed, longest {span(lengths)}"
  )
  Console.print("  search: {search_time}, {moved} changed, longest {longest(chains)}")
  _ = Stdout.flush()
}

// Breaks the lowest node of each of the first few chains in turn.
fn measure_breaks(name: Str, wanted: Graph, host: Graph, runs: Size) {
  old_chains = must_find(Problem.new(wanted, host)).chains
  problems = List.filled_by(runs, owner => Problem.new(wanted, host, [old_chains[owner][0]]))
  measure("{name}, one node broken", old_chains, problems)
}

fn main() {
  measure_breaks("grid 16 in chimera 16", grid(16, 16), chimera(16), runs: 20)
  measure_breaks("complete 32 in chimera 16", complete(32), chimera(16), runs: 20)
  measure_breaks("complete 20 in chimera 360", complete(20), chimera(360), runs: 1)

  (problem, old_chains) = broken_grid()
  measure("grid 16 in chimera 12, every 37th node broken", old_chains, [problem])
  measure("grid 16 in chimera 12, two more rows", old_chains, [
    Problem.new(grid(16, 18), chimera(12)),
  ])
  measure(
    "complete 24 in chimera 8, four more nodes",
    must_find(Problem.new(complete(24), chimera(8))).chains,
    [Problem.new(complete(28), chimera(8))],
  )
}
