// One wanted node's chain while the search works on it. It's kept as a tree, so that a branch can
// be cut back once it no longer leads to a neighbor.

// A leaf has one adjacent member, so there the sum says which.
type Member { adjacent_count: Int, adjacent_sum: Int, anchor_count: Int = 0 }

pub type Chain {
  members: Map<Int, Member>,
  // For each wanted neighbor that's linked, the member at this chain's end of the link.
  anchors: Map<Int, Int>,
  // A fixed chain keeps just its nodes until it's torn out.
  pub readonly is_fixed: Bool = false,
}

pub fn Chain.new() -> Chain { Chain { members: Map(), anchors: Map() } }

// Its members aren't attached to each other, so none is a leaf that could be cut back.
pub fn Chain.fixed(nodes: [Int]) -> Chain {
  members = Map.of(nodes, node => (node, Member { adjacent_count: 0, adjacent_sum: 0 }))
  Chain { members, anchors: Map(), is_fixed: true }
}

pub fn Chain.size(self) -> Size { @members.size }

pub fn Chain.has(self, node: Int) -> Bool { @members.has(node) }

pub fn Chain.nodes(self) -> List<Int> { @members.keys() }

pub fn Chain.linked_neighbors(self) -> List<Int> { @anchors.keys() }

// Only the first node has no member to be attached to.
pub fn Chain.add(edit self, node: Int, attached_to: Int?) {
  require not @has(node), (attached_to is none) == (@size() == 0)

  if attached_to is some(parent) {
    @members[parent].adjacent_count += 1
    @members[parent].adjacent_sum += node
    @members[node] = Member { adjacent_count: 1, adjacent_sum: parent }
  } else {
    @members[node] = Member { adjacent_count: 0, adjacent_sum: 0 }
  }
}

// Whether the node is a leaf at which just this many links end. A chain's only node isn't a leaf.
pub fn Chain.is_leaf(self, node: Int, anchor_count: Int) -> Bool {
  @members.get(node) is some(member)
    and member.adjacent_count == 1
    and member.anchor_count == anchor_count
}

// Returns the member that the leaf was attached to.
pub fn Chain.remove_leaf(edit self, node: Int) -> Int {
  require @is_leaf(node, anchor_count: 0)

  parent = @members[node].adjacent_sum
  _ = @members.swap_remove(node)
  @members[parent].adjacent_count -= 1
  @members[parent].adjacent_sum -= node
  parent
}

pub fn Chain.anchor(self, neighbor: Int) -> Int { @anchors[neighbor] }

pub fn Chain.set_anchor(edit self, neighbor: Int, node: Int) {
  require not @anchors.has(neighbor)

  @anchors[neighbor] = node
  @members[node].anchor_count += 1
}

// Returns the member where the link ended.
pub fn Chain.remove_anchor(edit self, neighbor: Int) -> ignorable Int {
  node = @anchors.swap_remove(neighbor) else panic("links are made and removed at both ends")
  @members[node].anchor_count -= 1
  node
}
