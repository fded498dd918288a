// Draws problems and repair jobs from a seed, for the tests of rules that hold for any input.

import embedding { Effort, Graph, Problem, find }
import random
import ./calls { Job }
import ./model
import ./shapes { apart, complete, grid, random_piece }

// A graph of one piece or more. Each is a tree, with fewer than `edge_bound` more edges.
fn random_pieces(
  most: Size,
  smallest: Size,
  largest: Size,
  edge_bound: Size,
  edit rng: random.Rng,
) -> Graph {
  apart(List.filled_by(rng.between(1, most), _ => {
    random_piece(rng.between(smallest, largest), rng.below(edge_bound), edit rng)
  }))
}

// Graphs that may be in pieces, and so few rounds that attempts differ a good deal.
pub fn hasty_case(seed: u64) -> (Graph, Graph, Effort) {
  var rng = random.new(seed)
  wanted = random_pieces(most: 2, smallest: 1, largest: 7, edge_bound: 10, edit rng)
  host = random_pieces(most: 3, smallest: 6, largest: 24, edge_bound: 30, edit rng)
  effort = Effort {
    attempts: rng.between(1, 6),
    untangling_rounds: rng.below(20),
    shortening_rounds: rng.below(2),
    refinements: rng.below(2),
    candidates: rng.below(7),
  }

  (wanted, host, effort)
}

// A job that's small enough to solve by trying everything, and all of its problem's embeddings. The
// old chains are usually one of those, with some damage.
pub fn small_job(seed: u64) -> (Job, List<List<List<Int>>>) {
  var rng = random.new(seed)
  model.SmallProblem { wanted, host, unusable } = model.small_problem(edit rng)
  embeddings = model.all_chains(wanted.node_count, host.node_count)
    .filter(chains => model.chains_fit(wanted, host, unusable, chains))
  var old_chains = rng.choice(embeddings) else List.filled(wanted.node_count, List<Int>())
  nodes = List.filled_by(host.node_count, node => node)
  for edit chain in old_chains {
    if rng.chance(0.4) { chain = rng.sample(nodes, rng.below(min(nodes.size, 2) + 1)) }
  }

  pinned = List.filled_by(wanted.node_count, owner => owner).filter(_ => rng.chance(0.25))
  (Job { wanted, old_chains, pinned, host, unusable, seed }, embeddings)
}

// A job whose graphs may be in pieces. Its old chains are an embedding if a short search finds one.
// Then some host nodes break, some chains are spoiled, and the design may gain an edge.
pub fn damaged_job(seed: u64, pin_share: F64) -> Job {
  var rng = random.new(seed)
  var wanted = random_pieces(most: 3, smallest: 1, largest: 6, edge_bound: 6, edit rng)
  host = random_pieces(most: 3, smallest: 8, largest: 24, edge_bound: 30, edit rng)
  hasty = Effort { attempts: 2, untangling_rounds: 20, shortening_rounds: 0, refinements: 0 }
  var old_chains = match find(Problem.new(wanted, host), edit rng, hasty) {
    :found(embedding) => embedding.chains
    else => List.filled(wanted.node_count, List<Int>())
  }

  nodes = List.filled_by(host.node_count, node => node)
  unusable = rng.sample(nodes, rng.below(4))
  var pinned = List<Int>()
  for owner in 0..wanted.node_count {
    if old_chains[owner].is_empty() or rng.chance(0.15) {
      old_chains[owner] = rng.sample(nodes, rng.below(3))
    } else if rng.chance(pin_share) {
      pinned.push(owner)
    }
  }

  (a, b) = (rng.below(wanted.node_count), rng.below(wanted.node_count))
  if a != b { wanted.edges.push((a, b)) }

  Job { wanted, old_chains, pinned, host, unusable, seed, effort: repair_effort(edit rng) }
}

// With so few rounds, attempts that succeed are mixed with ones that fail.
fn repair_effort(edit rng: random.Rng) -> Effort {
  Effort {
    attempts: rng.between(1, 4),
    untangling_rounds: rng.below(3) * rng.below(15),
    shortening_rounds: rng.below(3),
    refinements: rng.below(2),
    candidates: rng.below(4),
  }
}

// A job like `damaged_job`, but the design has many small pieces, which crowd part of the host.
pub fn tiled_job(seed: u64) -> Job {
  var rng = random.new(seed)
  (width, rows) = (2 * rng.between(2, 3), rng.between(2, 3))
  var edges = List<(Int, Int)>()
  for node in 1..width * rows {
    if node % width > 0 and rng.chance(0.6) { edges.push((node - 1, node)) }
  }

  host = grid(width, rows + rng.between(1, 3))
  var old_chains: List<List<Int>> = List.filled_by(width * rows, node => [node])
  if rng.chance(0.3) { old_chains[rng.below(width * rows)].push(width * rows) }
  unusable = List.filled_by(rng.between(1, 2), _ => rng.below(width * rows))
  pinned =
    List.filled_by(width * rows, owner => owner).filter(_ => seed % 2 == 1 and rng.chance(0.1))
  wanted = Graph { node_count: width * rows, edges }
  Job { wanted, old_chains, pinned, host, unusable, seed, effort: repair_effort(edit rng) }
}

// A job whose old chains are valid, and have up to four nodes in all beyond the limit. The chains
// are grown at random, so they have cycles and forks, and the design has most of the edges that
// they happen to serve.
pub fn overgrown_job(seed: u64) -> Job {
  var rng = random.new(seed)
  host = random_piece(rng.between(8, 24), rng.below(24), edit rng)
  roots = rng.sample(List.filled_by(host.node_count, node => node), rng.between(1, 6))
  var old_chains: List<List<Int>> = roots.map(root => [root])
  limit = rng.between(1, 4)
  var excess = 0
  for _ in 0..400 {
    (a, b) = host.edges[rng.below(host.edges.size)]
    (from, to) = if rng.chance(0.5) { (a, b) } else { (b, a) }
    owner = old_chains.find_where(chain => chain.has(from)) else continue
    if old_chains.any(chain => chain.has(to)) { continue }
    if old_chains[owner].size >= limit {
      if excess == 4 { continue }
      excess += 1
    }

    old_chains[owner].push(to)
  }

  edges = complete(roots.size).edges.filter(((u, v)) => {
    old_chains[u].any(a => old_chains[v].any(b => model.joins(host, a, b))) and rng.chance(0.9)
  })

  pinned = List
    .filled_by(roots.size, owner => owner)
    .filter(owner => old_chains[owner].size <= limit and rng.chance(0.25))
  Job { wanted: Graph { node_count: roots.size, edges }, old_chains, pinned, host, seed, limit }
}
