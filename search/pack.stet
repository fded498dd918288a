// Lays the pieces of a design end to end, as a last resort.
//
// Other starts put each piece at a random place, and leave the overlaps to be untangled. But in a
// narrow host no chain can pass another, so pieces that land on each other may never come apart.

import random
import ./graphs { Graphs }
import ./layout { Saved }
import ./plan
import ./workspace { Workspace }

// Returns chains that don't overlap for all the pieces, which have to be largest first. They only
// take the host nodes that are `offered`, and each piece begins at the first that's left.
pub fn pack(
  graphs: Graphs,
  pieces: [List<Int>],
  offered: [Int],
  untangling_rounds: Size,
  edit rng: random.Rng,
) -> Saved? {
  var packing = Packing.new(graphs, offered, pieces.sum(piece => piece.size), edit rng)
  for index, piece in pieces {
    // It may fit in a gap that was too small for those before it.
    if index > 0 and piece.size < pieces[index - 1].size { packing.rewind() }
    if not packing.add(piece, untangling_rounds, edit rng) { return none }
  }

  packing.work.layout.save(pieces.flat_map(piece => piece))
}

// The nodes of each part in turn, from its far ends inward. Each part is in breadth-first order.
pub fn from_far_ends(parts: [List<Int>]) -> List<Int> { parts.flat_map(part => part.reversed()) }

// A *gap* is a connected set of nodes that are still open.
type Packing {
  // A node is closed once a piece has it, or if it wasn't offered.
  work: Workspace,
  offered: [Int],
  // How many more chains may be tried again in the same gap. It starts at one for each, so that the
  // retries cost about as much as one start that fails.
  retries: Int,
  // How far it has got through those offered, and the nodes that it has given up on beginning from.
  at: Size = 0,
  passed: Set<Int> = Set(),
}

fn Packing.new(graphs: Graphs, offered: [Int], retries: Int, edit rng: random.Rng) -> Packing {
  var packing = Packing { work: Workspace.new(graphs, edit rng), offered, retries }
  var is_open = List.filled(graphs.host.size, false)
  for node in offered { is_open[node] = true }
  for node in 0..graphs.host.size {
    if not is_open[node] { packing.close(node) }
  }

  packing
}

fn Packing.close(edit self, node: Int) {
  @work.prices.close(node)
  @work.free_prices.close(node)
}

fn Packing.rewind(edit self) {
  @at = 0
  @passed.clear()
}

// Puts the piece in the first gap where it can be made to fit. Returns false if there's none.
fn Packing.add(edit self, piece: [Int], untangling_rounds: Size, edit rng: random.Rng) -> Bool {
  for at in @at..@offered.size {
    @at = at
    node = @offered[at]
    if @work.prices.is_closed(node) or @passed.has(node) { continue }

    var nearby = @gap_from(node, enough: piece.size)
    if nearby.size >= piece.size {
      if @settle(piece, node, untangling_rounds, edit rng) { return true }

      // The pieces before it may have left this end of the gap too ragged, so it moves on a little.
      @retries -= piece.size
      if @retries <= 0 { nearby = @gap_from(node, enough: @offered.size) }
    }

    @passed.add_all(nearby)
  }

  false
}

// The gap that has the node, or at least enough of its nodes.
fn Packing.gap_from(self, first: Int, enough: Size) -> Set<Int> {
  var gap = Set.of([first]), order: List<Int> = [first]
  for done in 0..enough {
    for node in @work.graphs.host[order.get(done) else break] {
      if not @work.prices.is_closed(node) and gap.add(node) { order.push(node) }
    }
  }

  gap
}

// Grows the piece from one of its ends, and untangles it before any other hems it in. If that
// fails, it's taken out again.
fn Packing.settle(
  edit self,
  piece: [Int],
  node: Int,
  untangling_rounds: Size,
  edit rng: random.Rng,
) -> Bool {
  @work.prices.ease()
  end = piece[piece.size - 1]
  @work.layout.add(end, node, attached_to: none)
  order = plan.growing_order(@work.graphs.wanted, end, edit rng)

  // Without a short reach, each dead end of each piece would search the whole host.
  placed = @work.grow_apart(order, edit rng, reach: piece.size)
  for owner in order[placed..] { @work.grow(owner, edit rng) }
  if not @work.untangle(piece, untangling_rounds, edit rng) {
    for owner in piece { @work.layout.tear_out(owner) }
    return false
  }

  for taken in piece.flat_map(owner => @work.layout.chains[owner].nodes()) { @close(taken) }
  true
}
