// One start of a search from nothing. Each chain is grown along the cheapest paths to its
// neighbors' chains, and may overlap others at first. In each round, every chain is torn out and
// grown again, while shared nodes get dearer. Once nothing overlaps, more rounds shorten the
// chains, and the start keeps the best of the layouts seen before and after each of those.

import random
import ./effort { Effort }
import ./graphs { Graphs, Pieces }
import ./pack { pack, from_far_ends }
import ./plan { Placement }
import ./score { Found, Score, is_from_nothing, is_no_worse, lengths_of, would_replace }
import ./workspace { Workspace, shuffled }

pub type Start {
  pub readonly work: Workspace,
  pieces: read Pieces,
  // The wanted nodes that have edges. The others take whatever host nodes are left at the end.
  owners: List<Int>,
  pub readonly best: Found? = none,
}
  claim is_from_nothing(@best)

pub fn Start.new(graphs: Graphs, pieces: Pieces, edit rng: random.Rng) -> Start {
  Start {
    work: Workspace.new(graphs, edit rng),
    pieces,
    owners: pieces.wanted.flat_map(piece => piece),
  }
}

// Starts from nothing, with each wanted piece in the host piece that's its home.
pub fn Start.run(
  graphs: Graphs,
  pieces: Pieces,
  homes: [Int],
  is_careful: Bool,
  effort: Effort,
  edit rng: random.Rng,
) -> Start {
  var start = Start.new(graphs, pieces, edit rng)
  start.place(homes, is_careful, edit rng)
  start.improve(effort, edit rng)
  start
}

// Starts with the wanted pieces laid end to end. A design in one piece has no need of this, since
// its careful start is much the same.
pub fn start_packed(
  graphs: Graphs,
  pieces: Pieces,
  effort: Effort,
  edit rng: random.Rng,
) -> Found? {
  if pieces.wanted.size < 2 { return none }

  chains =
    try pack(graphs, pieces.wanted, from_far_ends(pieces.host), effort.untangling_rounds, edit rng)
  var start = Start.new(graphs, pieces, edit rng)
  start.work.layout.restore(chains)
  start.improve(effort, edit rng)
  start.best
}

// How each wanted piece fared in its home.
pub fn Start.placements_in(self, homes: [Int], limit: Size?) -> List<Placement> {
  List.filled_by(homes.size, index => Placement {
    home: homes[index],
    is_tangled: @pieces.wanted[index].any(owner => @work.layout.is_tangled(owner, limit)),
  })
}

// Grows every chain for the first time.
//
// Letting chains overlap from the start suits most designs. A long, thin one does better with a
// careful start: it may only fit if its end is at an end of the host, and once it has crossed
// itself in a flat host, regrowing one chain at a time seldom undoes the knot.
pub fn Start.place(edit self, homes: [Int], is_careful: Bool, edit rng: random.Rng) {
  for index, piece in @pieces.wanted {
    home = @pieces.host[homes[index]]
    (first, node) = if is_careful and index == 0 {
      (piece[piece.size - 1], home[home.size - 1])
    } else {
      (piece[rng.below(piece.size)], @work.starting_node(home, edit rng))
    }

    @work.layout.add(first, node, attached_to: none)
    order = plan.growing_order(@work.graphs.wanted, first, edit rng)
    placed = if is_careful { @work.grow_apart(order, edit rng) } else { 1 }
    for owner in order[placed..] { @work.grow(owner, edit rng) }
  }
}

fn Start.improve(edit self, effort: Effort, edit rng: random.Rng) {
  claim is_kept_or_beaten(old @best, @best)

  for pass in 0..=effort.refinements {
    if pass > 0 {
      @work.prices.ease()
      for owner in shuffled(@owners, edit rng) { @work.regrow(owner, edit rng) }
    }

    if not @work.untangle(@owners, effort.untangling_rounds, edit rng) { return }
    @shorten(effort.shortening_rounds, edit rng)
    if @is_perfect() { return }
  }
}

// Whether each chain is a single node.
fn Start.is_perfect(self) -> Bool { @work.layout.total_size == @owners.size }

fn Start.shorten(edit self, rounds: Size, edit rng: random.Rng) {
  claim is_kept_or_beaten(old @best, @best) and @has_been_weighed()

  @keep_if_best()
  for round in 0..rounds {
    // A round may make things worse, so the layout is weighed after each, and not just the last.
    invariant is_kept_or_beaten(old @best, @best) and @has_been_weighed()

    if @is_perfect() { return }

    @work.shorten_each(@owners, is_early: round < rounds / 2, edit rng)
    @keep_if_best()
  }
}

// The layout is no use if it leaves too few nodes for the wanted nodes that have no edges.
fn Start.keep_if_best(edit self) {
  require @work.layout.overlaps == 0
  claim is_kept_or_beaten(old @best, @best) and @has_been_weighed()

  // A wanted node that has no chain yet will get a single node.
  lengths: List<Size> = @work.layout.chains.map(chain => max(chain.size(), 1))
  if not would_replace(Score.new(lengths), @best) { return }

  var free_nodes = @work.graphs.usable.filter(node => @work.layout.is_free(node)).reversed()
  var chains = List<List<Int>>()
  for done, chain in @work.layout.chains {
    invariant lengths_of(chains) == lengths[..done]
    invariant free_nodes.size + @work.layout.chains[..done].count(other => other.size() == 0)
      == @work.graphs.usable.count(node => @work.layout.is_free(node))

    chains.push(
      if chain.size() > 0 { chain.nodes().sorted() } else { [free_nodes.pop() else return] }
    )
  }

  @best = Found.new(chains)
}

// Whether the best is at least as good as the layout, if that has room for the nodes with no edges.
spec fn Start.has_been_weighed(self) -> Bool {
  @work.graphs.usable.count(node => @work.layout.is_free(node))
      < @work.layout.chains.count(chain => chain.size() == 0)
    or is_no_worse(@best, @work.layout.chains.map(chain => max(chain.size(), 1)))
}

spec fn is_kept_or_beaten(before: Found?, after: Found?) -> Bool {
  if before is some(earlier) { is_no_worse(after, lengths_of(earlier.chains)) }
}
