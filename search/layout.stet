// Where all the chains are. They're always connected, but unlike an embedding's, they may overlap.
//
// Throughout the search, `node` is a host node, and `owner` and `neighbor` are wanted nodes.

import ./chain { Chain }
import ./length { is_within }

pub type Layout {
  pub readonly chains: List<Chain>,
  // For each host node, the owners of the chains that it's in.
  pub readonly occupants: List<List<Int>>,
  // The sum of the chains' sizes.
  pub readonly total_size: Int = 0,
  // How many occupants there are beyond each host node's first.
  pub readonly overlaps: Int = 0,
}

pub fn Layout.new(wanted_size: Size, host_size: Size) -> Layout {
  Layout {
    chains: List.filled(wanted_size, Chain.new()),
    occupants: List.filled(host_size, List<Int>()),
  }
}

pub fn Layout.is_free(self, node: Int) -> Bool { @occupants[node].is_empty() }

pub fn Layout.has_overlap(self, owner: Int) -> Bool {
  @chains[owner].nodes().any(node => @occupants[node].size > 1)
}

// Whether the chain won't do as it is, because it overlaps another or is over the limit.
pub fn Layout.is_tangled(self, owner: Int, limit: Size?) -> Bool {
  @has_overlap(owner) or not is_within(@chains[owner].size(), limit)
}

pub fn Layout.add(edit self, owner: Int, node: Int, attached_to: Int?) {
  @chains[owner].add(node, attached_to)
  @occupy(owner, node)
}

// Gives an owner that has no chain a fixed one.
pub fn Layout.fix(edit self, owner: Int, nodes: [Int]) {
  require @chains[owner].size() == 0

  @chains[owner] = Chain.fixed(nodes)
  for node in nodes { @occupy(owner, node) }
}

pub fn Layout.is_fixed(self, owner: Int) -> Bool { @chains[owner].is_fixed }

// Records that the host edge from `node` to `other_node` joins the two chains.
pub fn Layout.link(edit self, owner: Int, node: Int, neighbor: Int, other_node: Int) {
  @chains[owner].set_anchor(neighbor, node)
  @chains[neighbor].set_anchor(owner, other_node)
}

// Removes a chain, and the branches of its neighbors' chains that only led to it.
pub fn Layout.tear_out(edit self, owner: Int) {
  chain = replace(edit @chains[owner], Chain.new())
  for node in chain.nodes() { @vacate(owner, node) }
  for neighbor in chain.linked_neighbors() {
    anchor = @chains[neighbor].remove_anchor(owner)
    @trim(neighbor, anchor)
  }
}

// If the node is the tip of a branch that leads to no link, removes that branch.
pub fn Layout.trim(edit self, owner: Int, node: Int) {
  var tip = node
  while @chains[owner].is_leaf(tip, anchor_count: 0) {
    @vacate(owner, tip)
    tip = @chains[owner].remove_leaf(tip)
  }
}

// A branch that only leads to one neighbor can belong to either chain. This hands its nodes over,
// starting at the tip, for as long as that brings the two chains' sizes closer.
pub fn Layout.even_out(edit self, owner: Int, neighbor: Int) {
  if @is_fixed(neighbor) { return }

  while @chains[owner].size() > @chains[neighbor].size() + 1 {
    tip = @chains[owner].anchor(neighbor)
    if not @chains[owner].is_leaf(tip, anchor_count: 1) or @chains[neighbor].has(tip) { return }

    @chains[owner].remove_anchor(neighbor)
    new_tip = @chains[owner].remove_leaf(tip)
    @vacate(owner, tip)
    far_end = @chains[neighbor].remove_anchor(owner)
    @add(neighbor, tip, attached_to: far_end)
    @link(owner, new_tip, neighbor, tip)
  }
}

// Copies of some chains, and their owners.
pub type Saved = List<(Int, Chain)>

pub fn Layout.save(self, owners: [Int]) -> Saved { owners.map(owner => (owner, @chains[owner])) }

// Undoes every change since the save, as long as only the saved chains have changed.
pub fn Layout.restore(edit self, take saved: Saved) {
  for (owner, chain) in take saved {
    for node in @chains[owner].nodes() { @vacate(owner, node) }
    for node in chain.nodes() { @occupy(owner, node) }
    @chains[owner] = chain
  }
}

pub fn Layout.longest_chain(self) -> Size { @chains.map(chain => chain.size()).max() else 0 }

fn Layout.occupy(edit self, owner: Int, node: Int) {
  if not @is_free(node) { @overlaps += 1 }
  @occupants[node].push(owner)
  @total_size += 1
}

fn Layout.vacate(edit self, owner: Int, node: Int) {
  at = @occupants[node].find(owner) else panic("a chain occupies each of its nodes")
  _ = @occupants[node].swap_remove(at)
  if not @is_free(node) { @overlaps -= 1 }
  @total_size -= 1
}
