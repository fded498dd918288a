// What the caller gives a repair besides the problem: the old chains, and the pins.

part proofs/reordered

import ./flaws
import ./problem { Graph, Problem }
import ./rules

// A `chain` or a `pin` is numbered by its wanted node, and a `node` is one of the host's.
pub type InvalidRepair =
  | too_many_chains(wanted: Int, given: Int)
  | node_not_in_host(chain: Int, node: Int)
  | repeated_node(chain: Int, node: Int)
  | pin_out_of_range(pin: Int)

InvalidRepair is Shown {
  fn text(self) -> Text {
    match self {
      :too_many_chains(wanted, given) => "there are {given} old chains for {wanted} wanted nodes"
      :node_not_in_host(chain, node) => "old chain {chain} has node {node}, which isn't in the host"
      :repeated_node(chain, node) => "old chain {chain} has node {node} twice"
      :pin_out_of_range(pin) => "pin {pin} isn't a wanted node"
    }
  }
}

pub fn check(problem: Problem, old_chains: [List<Int>], pinned: [Int]) fails InvalidRepair {
  claim never panics
  claim succeeds == is_good_input(problem, old_chains, pinned)
  claim if fails fault { is_fault_in(fault, problem, old_chains, pinned) }

  if old_chains.size > problem.wanted.node_count {
    fail :too_many_chains(problem.wanted.node_count, old_chains.size)
  }

  for chain, nodes in old_chains {
    if nodes.first_where(node => not problem.host.has_node(node)) is some(node) {
      fail :node_not_in_host(chain, node)
    }

    if first_repeat(nodes) is some(node) { fail :repeated_node(chain, node) }
  }

  if pinned.first_where(pin => not problem.wanted.has_node(pin)) is some(pin) {
    fail :pin_out_of_range(pin)
  }
}

fn first_repeat(nodes: [Int]) -> Int? {
  claim (result is none) == nodes.all_distinct(node => node)
  claim if result is some(node) { flaws.has_twice(nodes, node) }

  var seen = Set<Int>()
  for at, node in nodes {
    invariant every other: Int { seen.has(other) == nodes[..at].has(other) }

    if not seen.add(node) { return node }
  }

  none
}

// Gives each wanted node its old chain in ascending order, which is empty if the node is new.
pub fn in_order(problem: Problem, old_chains: [List<Int>]) -> List<List<Int>> {
  claim result.size == problem.wanted.node_count and rules.are_ascending(result)
  claim every owner, chain in result { is_permutation(chain, chain_of(old_chains, owner)) }

  List.filled_by(problem.wanted.node_count, owner => {
    if owner < old_chains.size { old_chains[owner].sorted() } else { [] }
  })
}

// The wanted nodes whose chains don't have the nodes that they had, in ascending order.
pub fn changes(old_chains: [List<Int>], chains: [List<Int>]) -> List<Int> {
  claim are_changes(result, old_chains, chains)

  var changed = List<Int>()
  for owner, chain in chains {
    invariant are_changes(changed, old_chains, chains[..owner])

    before = if owner < old_chains.size { Set.of(old_chains[owner]) } else { Set<Int>() }
    if Set.of(chain) != before { changed.push(owner) }
  }

  changed
}

pub spec fn is_good_input(problem: Problem, old_chains: [List<Int>], pinned: [Int]) -> Bool {
  old_chains.size <= problem.wanted.node_count
    and (every chain in old_chains { is_good_chain(problem, chain) })
    and every pin in pinned { 0 <= pin < problem.wanted.node_count }
}

spec fn is_good_chain(problem: Problem, chain: [Int]) -> Bool {
  chain.all_distinct(node => node) and every node in chain { 0 <= node < problem.host.node_count }
}

// Whether the input really has the fault that's named.
pub spec fn is_fault_in(
  fault: InvalidRepair,
  problem: Problem,
  old_chains: [List<Int>],
  pinned: [Int],
) -> Bool {
  match fault {
    :too_many_chains(wanted, given) =>
      wanted == problem.wanted.node_count and given == old_chains.size and given > wanted
    :node_not_in_host(chain, node) =>
      chain_of(old_chains, chain).has(node) and not (0 <= node < problem.host.node_count)
    :repeated_node(chain, node) => flaws.has_twice(chain_of(old_chains, chain), node)
    :pin_out_of_range(pin) => pinned.has(pin) and not (0 <= pin < problem.wanted.node_count)
  }
}

// A chain that's missing from the end of the list is empty.
pub spec fn chain_of(chains: [List<Int>], owner: Int) -> [Int] {
  if 0 <= owner < chains.size { chains[owner] } else { [] }
}

// Whether the wanted node's chain has exactly the nodes that it had.
pub spec fn is_kept(old_chains: [List<Int>], chains: [List<Int>], owner: Int) -> Bool {
  (every node in chain_of(old_chains, owner) { chain_of(chains, owner).has(node) })
    and every node in chain_of(chains, owner) { chain_of(old_chains, owner).has(node) }
}

// Whether `changed` lists just the chains that weren't kept, once each and in ascending order.
pub spec fn are_changes(changed: [Int], old_chains: [List<Int>], chains: [List<Int>]) -> Bool {
  (every i in 1..changed.size { changed[i - 1] < changed[i] })
    and (every owner in changed { 0 <= owner < chains.size })
    and every owner in 0..chains.size {
      changed.has(owner) == not is_kept(old_chains, chains, owner)
    }
}
