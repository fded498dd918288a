// The steps that grow, untangle and shorten chains. A search from nothing, a repair and a packing
// each have a workspace, and decide for themselves which steps to take and what to keep.

import random
import ./graphs { Graphs }
import ./layout { Layout }
import ./prices { Prices, budget_for }
import ./router { Router }

// A careful start takes about as long as this many rounds, at most.
const careful_steps_per_chain = 50

pub data Workspace {
  graphs: read Graphs,
  layout: Layout,
  router: Router,
  prices: Prices,
  // For the steps in which chains may only take free nodes.
  free_prices: Prices,
}

pub fn Workspace.new(graphs: Graphs, edit rng: random.Rng) -> Workspace {
  Workspace {
    graphs,
    layout: Layout.new(graphs.wanted.size, graphs.host.size),
    router: Router.new(graphs.host, graphs.wanted.size),
    prices: Prices.new(graphs.host.size, edit rng),
    free_prices: Prices.without_sharing(graphs.host.size, edit rng),
  }
}

// Returns one of the nodes at random, which is a free one if any is.
pub fn Workspace.starting_node(self, nodes: [Int], edit rng: random.Rng) -> Int {
  at = rng.below(nodes.size)
  nodes[at..].first_where(node => @layout.is_free(node))
    else nodes[..at].first_where(node => @layout.is_free(node))
    else nodes[at]
}

// Grows chains in order on free nodes, backing up at each dead end. The first owner has its chain
// already. Returns how many have one when the steps run out. A path may have about `reach` nodes.
pub fn Workspace.grow_apart(
  edit self,
  order: [Int],
  edit rng: random.Rng,
  reach: Size? = none,
) -> Size {
  budget = budget_for(reach else @graphs.host.size)
  var placed = 1
  for _ in 0..order.size * careful_steps_per_chain {
    if placed == order.size { break }

    @free_prices.vary(edit rng)
    neighbors = @placed_neighbors(order[placed], edit rng)
    if @router.grow(edit @layout, order[placed], neighbors, @free_prices, budget) {
      placed += 1
    } else {
      // This usually backs up by a chain or two, but now and then by enough to leave any trap.
      kept = max(placed - placed / rng.between(1, placed), 1)
      for owner in reverse order[kept..placed + 1] { @layout.tear_out(owner) }
      placed = kept
    }
  }

  placed
}

// The neighbors that have a chain, in a random order.
pub fn Workspace.placed_neighbors(self, owner: Int, edit rng: random.Rng) -> List<Int> {
  shuffled(@graphs.wanted[owner].filter(neighbor => @layout.chains[neighbor].size() > 0), edit rng)
}

// Regrows the owners' chains, which are the only ones that overlap. Returns whether the overlaps
// were gone within that many rounds.
pub fn Workspace.untangle(edit self, owners: [Int], rounds: Size, edit rng: random.Rng) -> Bool {
  for _ in 0..rounds {
    if @layout.overlaps == 0 { break }

    @prices.raise(@layout, owners, edit rng)
    for owner in shuffled(owners, edit rng) {
      @regrow(owner, edit rng)
      if @layout.overlaps == 0 { break }
    }
  }

  @layout.overlaps == 0
}

pub fn Workspace.regrow(edit self, owner: Int, edit rng: random.Rng) {
  @layout.tear_out(owner)
  @grow(owner, edit rng)
}

// Grows a chain to the neighbors that have one, overlapping others if it has to.
pub fn Workspace.grow(edit self, owner: Int, edit rng: random.Rng) {
  neighbors = @placed_neighbors(owner, edit rng)
  for neighbor in neighbors {
    @widen_if_cramped(neighbor, @graphs.wanted[neighbor].size, edit rng)
  }

  if not @router.grow(edit @layout, owner, neighbors, @prices) {
    panic("a wanted piece's chains are all in one host piece, so there's always a path")
  }
}

// Adds a node to a chain that has fewer host nodes around it than its neighbors need. Without this,
// those neighbors would stay piled on each other, as none of them gains by moving farther off.
pub fn Workspace.widen_if_cramped(edit self, owner: Int, needed: Size, edit rng: random.Rng) {
  chain = @layout.chains[owner]
  var border = Map<Int, Int>()  // Each node around the chain, and a member that it's next to.
  for member in chain.nodes() {
    for node in @graphs.host[member] {
      if not chain.has(node) and not @prices.is_closed(node) { border[node] = member }
    }

    if border.size >= needed { return }
  }

  node = border.keys().min_by(each_node => @prices.at(@layout, each_node) * (1.0 + rng.float()))
    else return
  @layout.add(owner, node, attached_to: border[node])
}

// Makes one round of shortening.
pub fn Workspace.shorten_each(
  edit self,
  take owners: List<Int>,
  is_early: Bool,
  edit rng: random.Rng,
) {
  @free_prices.vary(edit rng)
  longest = @layout.longest_chain()
  for owner in shuffled(owners, edit rng) {
    // Early on, a chain may sometimes take one node more, which gets it out of dead ends.
    slack = Int(is_early and rng.below(3) == 0)
    @regrow_if_shorter(owner, slack, longest, edit rng)
  }
}

// Regrows a chain on free nodes. It's put back as it was if the layout would gain more than `slack`
// nodes, or a chain longer than `longest`.
fn Workspace.regrow_if_shorter(
  edit self,
  owner: Int,
  slack: Int,
  longest: Size,
  edit rng: random.Rng,
) {
  neighbors = shuffled(@graphs.wanted[owner], edit rng)
  affected = neighbors + [owner]
  saved = @layout.save(affected)
  allowed_size = @layout.total_size + slack
  @layout.tear_out(owner)
  budget = budget_for(allowed_size - @layout.total_size)
  is_kept = @router.grow(edit @layout, owner, neighbors, @free_prices, budget)
    and @layout.total_size <= allowed_size
    and affected.all(other => @layout.chains[other].size() <= longest)

  if not is_kept { @layout.restore(saved) }
}

pub fn shuffled(take items: List<Int>, edit rng: random.Rng) -> List<Int> {
  rng.shuffle(edit items)
  items
}
