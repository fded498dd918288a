// A search from nothing. effort.tests and limit.tests have the rules that it shares with a repair.

import embedding { Effort, Embedding, Graph }
import random
import ./calls { embedded, outcome, size_of }
import ./model
import ./shapes {
  apart, chimera, complete, end_to_end, grid, path, random_piece, ring, scrambled, star,
}

// What's found is a valid embedding ---------------------------------------------------------------

test "a triangle goes around a broken node" (seed: u64) {
  // The eight nodes around the center are the only cycle that's left.
  found = embedded(ring(3), grid(3, 3), [4], seed)
  expect found.chains.sum(chain => chain.size) == 8
}

test "a complete graph fits a sparse host with broken nodes" {
  _ = embedded(complete(12), chimera(4), [3, 20, 41, 77, 100], seed: each(1, 2, 3))
}

test "an empty design fits any host" {
  expect embedded(path(0), path(each(0, 3))) == Embedding { chains: [], links: [] }
}

// Makes a design that's sure to fit, by merging some host nodes, and dropping some edges and all
// the unusable nodes. It doesn't use the package's code.
fn planted_design(host: Graph, unusable: [Int], edit rng: random.Rng) -> Graph {
  edges = host.edges.filter(((a, b)) => not unusable.has(a) and not unusable.has(b))
  var groups = List.filled_by(host.node_count, node => node)
  for (a, b) in rng.sample(edges, rng.below(edges.size + 1)) {
    groups = groups.map(group => if group == groups[a] { groups[b] } else { group })
  }

  var numbers = Map<Int, Int>(), kept = List<(Int, Int)>()
  for node, group in groups {
    if not unusable.has(node) and not numbers.has(group) { numbers[group] = numbers.size }
  }

  for (a, b) in edges {
    if groups[a] != groups[b] and rng.chance(0.9) {
      kept.push((numbers[groups[a]], numbers[groups[b]]))
    }
  }

  Graph { node_count: numbers.size, edges: kept }
}

test "a design that was cut from its host is never called impossible, or embedded wrongly" (
  seed: u64,
) {
  var rng = random.new(seed)
  size = rng.between(2, 30)
  host = Graph {
    node_count: size,
    edges: List.filled_by(rng.below(3 * size), _ => (rng.below(size), rng.below(size))),
  }

  unusable = List.filled_by(rng.below(4), _ => rng.below(size))
  wanted = planted_design(host, unusable, edit rng)
  effort = Effort { attempts: 4, untangling_rounds: 20, shortening_rounds: 4, refinements: 1 }
  match outcome(wanted, host, unusable, seed, effort) {
    :found(embedding) => expect model.is_valid(wanted, host, unusable, embedding)
    :impossible(shortage) => panic("{shortage}")
    :not_found => {}
  }
}

type Few = Int where 0 <= it <= 3

test "any small effort gives a valid embedding or none, in a broken chip" (
  seed: u64,
  attempts: Few,
  rounds: (Few, Few),
  refinements: Few,
) {
  var rng = random.new(seed)
  host = apart([chimera(2), grid(3, 3), path(2)])
  unusable = List.filled_by(rng.below(12), _ => rng.below(host.node_count))
  planted = planted_design(host, unusable, edit rng)

  // Dropping more of its edges leaves separate pieces, lone nodes and room to move.
  share = rng.float()
  wanted = Graph { ..planted, edges: planted.edges.filter(_ => rng.chance(share)) }
  effort = Effort {
    attempts,
    untangling_rounds: 10 * rounds.0,
    shortening_rounds: rounds.1,
    refinements,
  }

  match outcome(wanted, host, unusable, seed, effort) {
    :found(embedding) => expect model.is_valid(wanted, host, unusable, embedding)
    :impossible(shortage) => panic("{shortage}")
    :not_found => {}
  }
}

// Impossible is only said when no embedding exists ------------------------------------------------

test "giving up isn't reported as impossible, and a shortage is" {
  // No grid has room for five nodes that all meet, but counting can't show that.
  expect outcome(complete(5), grid(5, 5), effort: Effort { untangling_rounds: 20 }) is :not_found
  expect outcome(path(2), path(2), effort: Effort { attempts: 0 }) is :not_found
  expect outcome(path(3), path(2), effort: Effort { attempts: 0 }) is :impossible(_)
}

test "on small problems, it finds an embedding just when trying everything does" (seed: u64) {
  var rng = random.new(seed)
  small = model.small_problem(edit rng)
  effort = Effort { attempts: 30, untangling_rounds: 30 }
  if model.has_embedding(small.wanted, small.host, small.unusable) {
    _ = embedded(small.wanted, small.host, small.unusable, seed, effort)
  } else {
    expect outcome(small.wanted, small.host, small.unusable, seed, effort) is not :found(_)
  }
}

// The same input gives the same answer ------------------------------------------------------------

test "the random numbers alone decide which embedding is found" {
  first = embedded(complete(6), chimera(2), seed: 7)
  expect embedded(complete(6), chimera(2), seed: 7) == first
  expect embedded(complete(6), chimera(2), seed: 8) != first
}

// Awkward designs are found, and chains come out short --------------------------------------------

test "chains come out as short as they can be, in some cases where that's known" {
  seed: u64 = each(1, 2, 3)
  effort = Effort { candidates: each(1, 3) }
  expect size_of(embedded(ring(3), grid(9, 9), [], seed, effort)) == (2, 4)
  expect size_of(embedded(ring(8), grid(9, 9), [], seed, effort)) == (1, 8)
  expect size_of(embedded(complete(5), chimera(3), [], seed, effort)) == (2, 8)
}

test "a hub gets a chain that's long enough for all its leaves" {
  _ = embedded(star(30), grid(16, 16), seed: each(1, 2, 3))
}

test "a long path fits a path of just its length" { _ = embedded(path(100), path(100)) }

test "a long path winds through a flat host without crossing itself" {
  effort = Effort { untangling_rounds: 10 }
  _ = embedded(path(200), grid(22, 22), [30, 150, 151, 300], seed: each(1, 2, 3), effort: effort)
}

// Smaller pieces of the host never cost what's found in the largest alone -------------------------

test "what's found in the host's largest piece alone is found with smaller pieces beside it" (
  seed: u64,
) {
  var rng = random.new(seed)
  wanted = random_piece(rng.between(2, 12), rng.below(12), edit rng)
  largest = random_piece(rng.between(20, 40), rng.below(40), edit rng)
  smaller = List.filled_by(rng.between(1, 6), _ => {
    random_piece(rng.between(1, 19), rng.below(8), edit rng)
  })

  host = apart([largest] + smaller)
  others = List.filled_by(host.node_count - largest.node_count, i => largest.node_count + i)

  // With so few rounds, it's often a late attempt that succeeds.
  for untangling_rounds in 0..8 {
    effort = Effort { attempts: rng.between(1, 8), untangling_rounds, shortening_rounds: 1 }
    if outcome(wanted, host, others, seed, effort) is :found(_) {
      _ = embedded(wanted, host, [], seed, effort)
    }
  }
}

test "under a limit, smaller pieces of the host never cost what the largest alone would give" {
  // Now and then a second start fits the ring in the grid, with a chain that's too long. What would
  // have been tried next in the chip still has to be.
  host = apart([chimera(2), grid(4, 5)])
  smaller = List.filled_by(20, i => 32 + i)
  effort = Effort { attempts: 4, untangling_rounds: 0, shortening_rounds: 0, refinements: 0 }
  for seed in 0..300 {
    if outcome(ring(8), host, smaller, u64(seed), effort, limit: 1) is :found(_) {
      _ = embedded(ring(8), host, [], u64(seed), effort, limit: 1)
    }
  }
}

test "the scraps that broken nodes cut off don't stop a design that fits the rest" {
  var rng = random.new(each(1, 2, 3))
  broken = rng.sample(List.filled_by(1600, node => node), 560)
  for seed in 1..=10 { _ = embedded(complete(4), grid(40, 40), broken, u64(seed)) }
}

// Each piece of a design finds a piece of the host that suits it ----------------------------------

test "separate pieces and lone nodes fill a host that's in pieces" (seed: u64) {
  wanted = apart([path(1), ring(3), path(2), path(1), ring(4)])
  _ = embedded(wanted, apart([path(2), ring(4), path(1), ring(3), path(1)]), seed: seed)
}

test "a design moves to a smaller piece of the host if the largest has the wrong shape" {
  _ = embedded(ring(3), apart([path(10), ring(4)]), effort: Effort {
    attempts: 20,
    untangling_rounds: 10,
  })
}

test "a design in many pieces stays out of a larger host piece that has the wrong shape" {
  // No flat grid can hold five nodes that all meet, and the chip can hold all ten such groups.
  wanted = apart(List.filled(10, complete(5)))
  host = apart([chimera(4), grid(15, 15)])
  _ = embedded(wanted, host, seed: each(1, 2, 3), effort: Effort { untangling_rounds: 30 })
}

test "each piece of a design finds its way to a host piece that suits it" (seed: u64) {
  var rng = random.new(seed)

  // Any of these fits the grid with room to spare, and none fits a path.
  shapes = [ring(3), ring(4), star(3), star(4)]
  var pieces = List.filled_by(rng.between(1, 15), _ => shapes[rng.below(shapes.size)])
  var host = [grid(14, 14)] + List.filled_by(rng.between(1, 2), _ => path(rng.between(4, 400)))

  // This one is too long for the grid, so the pieces can't all have the same home.
  if rng.chance(0.5) {
    pieces.push(path(200))
    host.push(path(200))
  }

  rng.shuffle(edit pieces)
  rng.shuffle(edit host)
  effort = Effort { attempts: 200, untangling_rounds: 40, shortening_rounds: 0, refinements: 0 }
  _ = embedded(apart(pieces), apart(host), [], seed, effort)
}

test "a piece that fits anywhere makes way for one that has only one home" (seed: u64) {
  // The chip has a node for each of the eight, but the four that all meet take six.
  wanted = apart([complete(4), path(4)])
  host = apart([chimera(1), path(4)])
  _ = embedded(wanted, host, [], seed, Effort { attempts: 200, untangling_rounds: 25 })
}

// Pieces that fit end to end in a narrow host are found -------------------------------------------

test "short paths are found in a ring that has room to spare" {
  seed = u64(each(1..=20))
  _ = embedded(apart(List.filled(10, path(10))), ring(150), [], seed)
}

test "pieces that fit end to end in a narrow host are found" (seed: u64) {
  var rng = random.new(seed)
  (wanted, host) = end_to_end(edit rng)
  effort = Effort { attempts: 2, untangling_rounds: 20, shortening_rounds: 1, refinements: 0 }
  _ = embedded(wanted, scrambled(host, edit rng), [], seed, effort)
}
