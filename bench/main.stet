// Times the search on some large and some tight problems, and shows how long the chains come out.

import embedding { Graph, Problem }
import random
import ../tests/runs { longest }
import ../tests/shapes { apart, chimera, complete, grid, path, ring, star }

// A ring with random chords, so that nearly every node has `degree` neighbors.
fn tangle(size: Size, degree: Size, edit rng: random.Rng) -> Graph {
  var edges = ring(size).edges, nodes = List.filled_by(size, node => node)
  for _ in 2..degree {
    rng.shuffle(edit nodes)
    for at in 1..size by 2 { edges.push((nodes[at - 1], nodes[at])) }
  }

  Graph { node_count: size, edges }
}

fn measure(name: Str, wanted: Graph, host: Graph, broken_percent: Int = 0) {
  var rng = random.new(1)
  unusable = rng.sample(
    List.filled_by(host.node_count, node => node),
    host.node_count * broken_percent / 100,
  )
  start = Clock.monotonic()
  outcome = embedding.find(Problem.new(wanted, host, unusable), edit rng)
  seconds = (Clock.monotonic() - start).float_seconds()
  summary: Text = match outcome {
    :found(found) => {
      used = found.chains.sum(chain => chain.size)
      "longest chain {longest(found.chains)}, {used} of {host.node_count} nodes used"
    }
    :impossible(shortage) => "impossible: {shortage}"
    :not_found => "not found"
  }

  Console.print("{name.pad_end(44)}{seconds.to_fixed(2).pad_start(7)} s  {summary}")
  _ = Stdout.flush()
}

fn main() {
  var rng = random.new(1)
  measure("complete 20 in chimera 8, 5% broken", complete(20), chimera(8), 5)
  measure("complete 32 in chimera 8", complete(32), chimera(8))
  measure("complete 60 in chimera 16, 2% broken", complete(60), chimera(16), 2)
  measure("grid 16 in chimera 16, 2% broken", grid(16, 16), chimera(16), 2)
  measure("300 nodes of degree 3 in chimera 16", tangle(300, 3, edit rng), chimera(16))
  measure("54 nodes of degree 8 in chimera 8", tangle(54, 8, edit rng), chimera(8))
  measure("grid 6 in grid 20, 5% broken", grid(6, 6), grid(20, 20), 5)
  measure("grid 28 in chimera 32, 2% broken", grid(28, 28), chimera(32), 2)
  measure("star 500 in grid 300", star(500), grid(300, 300))
  measure("path 300 in grid 40, 2% broken", path(300), grid(40, 40), 2)
  measure("ring 1,000 in chimera 16, 2% broken", ring(1000), chimera(16), 2)
  measure("10,000 triangles in grid 500", apart(List.filled(10_000, ring(3))), grid(500, 500))
  measure("complete 20 in chimera 360 (a million nodes)", complete(20), chimera(360), 2)
  measure("complete 5 in grid 50 (none exists)", complete(5), grid(50, 50))
  measure("complete 36 in chimera 8 (none exists)", complete(36), chimera(8))
}
