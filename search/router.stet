// Grows a chain along the cheapest paths to its neighbors' chains.

import ./layout { Layout }
import ./prices { Prices }

// A root is chosen from at most this many neighbors, one for each bit of `reached_by`. Asking more
// takes longer, and gives chains that are hardly any shorter.
const max_guides = 8

// What the current search knows of a host node. One from an earlier search counts as blank, so that
// a search takes time only for the nodes that it reaches.
type Visit {
  search: Int = 0,
  // These two are for finding a root.
  reached_by: u8 = 0,
  arrivals: u8 = 0,
  // These two are for growing from it.
  cost: F64 = 0.0,
  previous: Int = 0,
}

type Step { cost: F64, node: Int, guide: u8 = 0 }

fn is_cheaper(a: Step, b: Step) -> Bool { a.cost < b.cost }

// What one chain pays for its nodes, and the most that a path of them may cost.
pub data Terms {
  prices: read Prices,
  budget: F64,
  // What each node costs on top, whether it's taken or not. The more that is, the less the chain
  // goes out of its way to avoid others.
  surcharge: F64 = 0.0,
}

fn Terms.price_of(self, layout: Layout, node: Int) -> F64 { @prices.at(layout, node) + @surcharge }

pub type Router {
  // Each host node's neighbors.
  host: [List<Int>],
  visits: List<Visit>,
  search: Int = 0,
  frontier: Heap<Step>,
  // For each wanted node, whether the chain that's growing has yet to reach it.
  is_awaited: List<Bool>,
}

pub fn Router.new(host: [List<Int>], wanted_size: Size) -> Router {
  Router {
    host,
    visits: List.filled(host.size, Visit {}),
    frontier: Heap(),
    is_awaited: List.filled(wanted_size, false),
  }
}

// Gives the owner, which has no chain, one that's linked to each of the neighbors, which all do.
// Returns false if that takes a path that costs more than the budget, and may leave part of a
// chain.
pub fn Router.grow(
  edit self,
  edit layout: Layout,
  owner: Int,
  neighbors: [Int],
  prices: Prices,
  budget: F64 = F64.infinity(),
) -> Bool {
  @grow_where(edit layout, owner, neighbors, Terms { prices, budget }, _ => true)
}

// The same, but on any terms, and the chain only starts from a node that may be its root.
pub fn Router.grow_where(
  edit self,
  edit layout: Layout,
  owner: Int,
  neighbors: [Int],
  terms: Terms,
  may_be_root: fn(Int) -> Bool,
) -> Bool {
  require not neighbors.is_empty()

  root = @find_root(layout, neighbors.first_items(max_guides), terms, may_be_root) else return false
  for neighbor in neighbors { @is_awaited[neighbor] = true }
  layout.add(owner, root, attached_to: none)
  is_linked = @spread(edit layout, owner, root, neighbors.size, terms)
  for neighbor in neighbors { @is_awaited[neighbor] = false }
  if not is_linked { return false }

  layout.trim(owner, root)
  for neighbor in neighbors { layout.even_out(owner, neighbor) }
  true
}

// Searches outward from all the guides' chains at the same pace, and returns the first node that
// they all arrive at, of those that may be the root.
fn Router.find_root(
  edit self,
  layout: Layout,
  guides: [Int],
  terms: Terms,
  may_be_root: fn(Int) -> Bool,
) -> Int? {
  @begin_search()
  for guide, neighbor in guides {
    for node in layout.chains[neighbor].nodes() {
      @guide_onward(layout, Step { cost: 0.0, node, guide: u8(guide) }, terms)
    }
  }

  while @frontier.pop(is_cheaper) is some(step) {
    decreases @guiding_left()

    @visits[step.node].arrivals += 1
    if @visits[step.node].arrivals == guides.size and may_be_root(step.node) { return step.node }
    @guide_onward(layout, step, terms)
  }

  none
}

// Nodes have prices and edges don't, so the first way that's found to a node is the cheapest.
fn Router.guide_onward(edit self, layout: Layout, from: Step, terms: Terms) {
  claim @guiding_left() <= (old self).guiding_left()

  bit = u8(1) << from.guide
  for node in @host[from.node] {
    invariant @guiding_left() <= (old self).guiding_left()

    edit visit = @visits[node]
    if visit.search != @search { visit = Visit { search: @search } }
    if (visit.reached_by & bit) != 0 { continue }

    visit.reached_by |= bit
    cost = from.cost + terms.price_of(layout, node)
    if cost <= terms.budget {
      @frontier.push(Step { cost, node, guide: from.guide }, is_cheaper)
    }
  }
}

// Extends the chain to the nearest neighbor that's awaited, again and again. It's all one search:
// nodes that join the chain go back on the frontier at no cost, so later paths can branch off them.
fn Router.spread(
  edit self,
  edit layout: Layout,
  owner: Int,
  root: Int,
  awaited_count: Int,
  terms: Terms,
) -> Bool {
  @begin_search()
  @start_from(root)
  var left = awaited_count
  while @frontier.pop(is_cheaper) is some(step) {
    decreases (@links_left(), @spreading_left())

    if step.cost > @visits[step.node].cost { continue }

    spec before = self
    while @awaited_next_to(layout, step.node) is some((neighbor, other_node)) {
      invariant @links_left() < before.links_left() or identical(self, before)
      decreases @links_left()

      @take_path(edit layout, owner, step.node)
      layout.link(owner, step.node, neighbor, other_node)
      @is_awaited[neighbor] = false
      left -= 1
    }

    if left == 0 { return true }
    if step.cost == @visits[step.node].cost { @step_onward(layout, step, terms) }
  }

  false
}

fn Router.step_onward(edit self, layout: Layout, from: Step, terms: Terms) {
  claim @spreading_left() <= (old self).spreading_left()

  for node in @host[from.node] {
    cost = from.cost + terms.price_of(layout, node)
    edit visit = @visits[node]
    if cost <= terms.budget and (visit.search != @search or cost < visit.cost) {
      visit = Visit { search: @search, cost, previous: from.node }
      @frontier.push(Step { cost, node }, is_cheaper)
    }
  }
}

// Returns an awaited neighbor whose chain is next to the node, and the node of that chain that is.
fn Router.awaited_next_to(self, layout: Layout, node: Int) -> (Int, Int)? {
  claim if result is some((neighbor, _)) { @is_awaited.get(neighbor) == true }

  for other_node in @host[node] {
    for occupant in layout.occupants[other_node] {
      if @is_awaited[occupant] { return (occupant, other_node) }
    }
  }

  none
}

// Adds the cheapest path from the chain to `end`, which is empty if the chain has that node.
fn Router.take_path(edit self, edit layout: Layout, owner: Int, end: Int) {
  var path = List<Int>(), at = end
  while @visits[at].cost > 0.0 {
    decreases @visits.size - path.size

    if path.size >= @visits.size { panic("a cheapest path never comes back to a node") }
    path.push(at)
    at = @visits[at].previous
  }

  for node in reverse path {
    layout.add(owner, node, attached_to: at)
    @start_from(node)
    at = node
  }
}

fn Router.start_from(edit self, node: Int) {
  @visits[node] = Visit { search: @search }
  @frontier.push(Step { cost: 0.0, node }, is_cheaper)
}

fn Router.begin_search(edit self) {
  @search += 1
  @frontier.clear()
}

// Why the searches end: each turn of their loops lowers one of these counts.

spec fn Router.links_left(self) -> Int { @is_awaited.count(is_awaited => is_awaited) }

// A guide only puts a node on the frontier when it sets its own bit there.
spec fn Router.guiding_left(self) -> Int {
  claim result >= 0

  @frontier.size
    + @visits.sum(visit => if visit.search == @search { 255 - Int(visit.reached_by) } else { 255 })
}

// Between links, a node only goes on the frontier when it's first reached, or reached more cheaply.
spec fn Router.spreading_left(self) -> Int {
  claim result >= 0

  @frontier.size
    + @visits.sum(visit => if visit.search == @search { rank(visit.cost) } else { 2.power(64) })
}

// Numbers the floats in ascending order, so a cost can't go on falling forever.
spec fn rank(cost: F64) -> Int {
  claim 0 <= result < 1 << 64

  if cost.bits() < 1 << 63 { (1 << 63) + Int(cost.bits()) } else { (1 << 64) - 1 - cost.bits() }
}
