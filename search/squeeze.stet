// Brings valid chains within a limit without regrowing any. Regrowing can lose an embedding, since
// in a dense design the router may not find its way back to a chain that it has torn out.
//
// A node is *spare* if the embedding is still valid without it. Those are dropped first, and then a
// chain that's still too long hands nodes to the chains around it.

import graph { UnionFind }
import ../rules { are_ascending, are_within }

// Returns the chains in ascending order, if they could all be brought within the limit. They always
// can if dropping spare nodes is sure to be enough, and then only the long ones change. No long
// chain may be pinned.
pub fn squeezed(
  wanted: [List<Int>],
  host: [List<Int>],
  chains: [List<Int>],
  is_pinned: [Bool],
  limit: Size,
) -> List<List<Int>>? {
  claim if result is some(short) { are_ascending(short) and are_within(short, limit) }

  long = List.filled_by(chains.size, owner => owner).filter(owner => chains[owner].size > limit)
  var squeeze = Squeeze.new(wanted, host, chains)

  // At first each drops no more than it must, since a link that it gives up can leave a neighbor
  // with one spare node fewer.
  for owner in long { squeeze.drop_spare_nodes(owner, down_to: limit) }
  for owner in long { squeeze.drop_spare_nodes(owner, down_to: 1) }
  for owner in long {
    if not squeeze.share_out(owner, is_pinned, limit) { return none }
  }

  short = squeeze.chains.map(chain => chain.keys().sorted())
  if short.all(chain => chain.size <= limit) { short } else { none }
}

// The chains stay valid throughout.
type Squeeze {
  host: [List<Int>],
  chains: List<Set<Int>>,
  // For each host node, the chain that it's in.
  owners: List<Int?>,
  // For each wanted edge, how many host edges could serve it.
  link_counts: Map<(Int, Int), Int>,
}

fn edge_between(a: Int, b: Int) -> (Int, Int) { (min(a, b), max(a, b)) }

fn Squeeze.new(wanted: [List<Int>], host: [List<Int>], chains: [List<Int>]) -> Squeeze {
  var squeeze = Squeeze {
    host,
    chains: List.filled(chains.size, Set<Int>()),
    owners: List<Int?>.filled(host.size, none),
    link_counts: Map(),
  }

  for owner, neighbors in wanted {
    for neighbor in neighbors { squeeze.link_counts[edge_between(owner, neighbor)] = 0 }
  }

  for owner, chain in chains {
    for node in chain { squeeze.add(owner, node) }
  }

  squeeze
}

fn Squeeze.add(edit self, owner: Int, node: Int) {
  @chains[owner].add(node)
  @owners[node] = owner
  for edge in @edges_served(owner, node) { @link_counts[edge] += 1 }
}

fn Squeeze.remove(edit self, owner: Int, node: Int) {
  _ = @chains[owner].swap_remove(node)
  @owners[node] = none
  for edge in @edges_served(owner, node) { @link_counts[edge] -= 1 }
}

// The wanted edges that the node could serve in the owner's chain, once for each way that it could.
fn Squeeze.edges_served(self, owner: Int, node: Int) -> List<(Int, Int)> {
  @host[node]
    .filter_map(other_node => edge_between(owner, try @owners[other_node]))
    .filter(edge => @link_counts.has(edge))
}

// The wanted edges that no other node of the owner's chain could serve.
fn Squeeze.edges_needing(self, owner: Int, node: Int) -> List<(Int, Int)> {
  var counts = Map<(Int, Int), Int>()
  for edge in @edges_served(owner, node) { counts.increment(edge) }
  counts.keys().filter(edge => counts[edge] == @link_counts[edge])
}

// Stops when the chain is that short or has no spare node. Pruning keeps its root and the way to
// it, so the second time, the root is a node that the first found to be needed.
fn Squeeze.drop_spare_nodes(edit self, owner: Int, down_to: Size) {
  needed = @prune(owner, @chains[owner].keys()[0], down_to) else return
  _ = @prune(owner, needed, down_to)
}

// Drops each node that's spare when its turn comes, starting with the farthest from the root.
// Returns the first that it had to keep.
//
// The nodes that are still to come are always connected. Each cluster of kept ones hangs from those
// by the parent of its nearest node, so no other node can cut the chain in two.
fn Squeeze.prune(edit self, owner: Int, root: Int, down_to: Size) -> Int? {
  parents = @parents_from(owner, root)
  order = parents.keys()
  var kept = Map<Int, Size>(), clusters = UnionFind.new()
  for turn in reverse 1..order.size {
    if @chains[owner].size <= down_to { break }

    node = order[turn]
    adjacent = @host[node].filter_map(other_node => try kept.get(other_node))
    is_bridge = adjacent.any(other => parents[order[clusters.find(other)]] == node)
    if is_bridge or not @edges_needing(owner, node).is_empty() {
      kept[node] = turn
      for other in adjacent { _ = clusters.union(turn, other) }
    } else {
      @remove(owner, node)
    }
  }

  kept.keys().first()
}

// The chain's nodes in breadth-first order, each with the one that it was reached from.
fn Squeeze.parents_from(self, owner: Int, root: Int) -> Map<Int, Int> {
  var parents = Map.of_pairs([(root, root)]), order: List<Int> = [root]
  for done in 0..@chains[owner].size {
    parent = order[done]
    for node in @host[parent] {
      if @owners[node] == owner and not parents.has(node) {
        parents[node] = parent
        order.push(node)
      }
    }
  }

  parents
}

// One chain can give the node at its tip to another that's next to it.
type Handover { giver: Int, tip: Int, taker: Int }

// Passes the nodes that the chain has beyond the limit to chains that have room, and makes no other
// chain longer. Returns whether that brought it within the limit.
fn Squeeze.share_out(edit self, owner: Int, is_pinned: [Bool], limit: Size) -> Bool {
  for _ in limit..@chains[owner].size {
    if @chains[owner].size <= limit { break }

    relay = @relay_to_room(owner, is_pinned, limit) else return false
    var count = min(@chains[owner].size - limit, limit - @chains[relay[0].taker].size)
    for handover in relay { count = @hand_over(handover, count) }
    if count == 0 { return false }
  }

  @chains[owner].size <= limit
}

// Finds the nearest chain with room that the owner can pass a node to, by way of full ones. The
// handover to that chain comes first, and the owner's comes last.
fn Squeeze.relay_to_room(self, owner: Int, is_pinned: [Bool], limit: Size) -> List<Handover>? {
  var givers: List<Int> = [owner], reached_by = Map<Int, Handover>()
  for done in 0..@chains.size {
    for handover in @handovers_from(try givers.get(done)) {
      taker = handover.taker
      if is_pinned[taker] or taker == owner or reached_by.has(taker) { continue }

      reached_by[taker] = handover
      if @chains[taker].size < limit { return traced_back(reached_by, taker) }
      givers.push(taker)
    }
  }

  none
}

fn traced_back(reached_by: Map<Int, Handover>, last_taker: Int) -> List<Handover> {
  var relay = List<Handover>(), taker = last_taker
  for _ in 0..reached_by.size {
    handover = reached_by.get(taker) else break
    relay.push(handover)
    taker = handover.giver
  }

  relay
}

fn Squeeze.handovers_from(self, giver: Int) -> List<Handover> {
  @chains[giver].keys().filter(node => @stem_of(giver, node) is not none).flat_map(tip => {
    Set.of(@host[tip].filter_map(node => @owners[node]))
      .keys()
      .map(taker => Handover { giver, tip, taker })
      .filter(handover => handover.taker != giver and @keeps_links(handover))
  })
}

// If just one node of the owner's chain is next to this one, that node.
fn Squeeze.stem_of(self, owner: Int, node: Int) -> Int? {
  [stem] = @host[node].filter(other_node => @owners[other_node] == owner) else return none
  stem
}

// Whether the taker is next to the tip, and the giver would still touch all its other neighbors.
fn Squeeze.keeps_links(self, handover: Handover) -> Bool {
  Handover { giver, tip, taker } = handover
  @host[tip].any(node => @owners[node] == taker)
    and @edges_needing(giver, tip).all(edge => edge == edge_between(giver, taker))
}

// Hands over up to that many nodes of a branch, starting at its tip. Returns how many it did.
fn Squeeze.hand_over(edit self, handover: Handover, count: Int) -> Int {
  var tip = handover.tip
  for handed in 0..count {
    stem = @stem_of(handover.giver, tip) else return handed
    if not @keeps_links(Handover { ..handover, tip }) { return handed }

    @remove(handover.giver, tip)
    @add(handover.taker, tip)
    tip = stem
  }

  count
}
