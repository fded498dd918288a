// Shows that no embedding keeps the chains that are pinned.

part proofs/pin_faults

import ./checker
import ./counting
import ./flaws { Flaw }
import ./given { chain_of, is_good_input, is_kept }
import ./problem { Problem }
import ./rules { Embedding, is_connected, is_valid, touch }

pub type PinFault =
  // A pinned chain is empty, is in pieces, has an unusable node, or shares a node with another. Or
  // else two of them don't touch, and a wanted edge joins their nodes.
  | flaw(Flaw)
  // The chain's node has `needed` unpinned neighbors, and only `available` usable host nodes lie
  // next to it and outside all the pinned chains.
  | walled_in(chain: Int, needed: Int, available: Int)

PinFault is Shown {
  fn text(self) -> Text {
    match self {
      :flaw(flaw) => "{flaw}"
      :walled_in(chain, needed, available) =>
        "chain {chain} is walled in: it needs {needed} nodes next to it, and has {available}"
    }
  }
}

pub fn find_fault(problem: Problem, old_chains: [List<Int>], pinned: [Int]) -> PinFault? {
  proved require is_good_input(problem, old_chains, pinned)
  claim if result is some(fault) { is_fault_in(fault, problem, old_chains, pinned) }
  claim if result is not none {
    every embedding: Embedding { not keeps_pins(problem, old_chains, pinned, embedding) }
  } by {
    if result is some(fault) { fault_rules_out(fault, problem, old_chains, pinned) }
  }

  claim if result is none {
    every fault: PinFault { not is_fault_in(fault, problem, old_chains, pinned) }
  }

  pins = Set.of(pinned)
  chains = only_pinned(problem, old_chains, pins)
  owners = checker.check_some(problem, chains, pins) catch flaw { return :flaw(flaw) }
  prove every pin in pinned { chains[pin] == chain_of(old_chains, pin) }
  first_walled_in(problem, old_chains, pinned, owners)
}

// Looks at the pins in ascending order, so the answer doesn't depend on how they were listed.
fn first_walled_in(
  problem: Problem,
  old_chains: [List<Int>],
  pinned: [Int],
  owners: Map<Int, Int>,
) -> PinFault? {
  proved require old_chains.size <= problem.wanted.node_count
  proved require every pin in pinned {
    0 <= pin < old_chains.size and every node in old_chains[pin] { problem.is_usable(node) }
  }

  proved require are_pinned_nodes(owners, old_chains, pinned)
  claim if result is some(fault) { is_fault_in(fault, problem, old_chains, pinned) }
  claim if result is none {
    every pin in pinned {
      need_of(problem, pinned, pin) <= room_of(problem, old_chains, pinned, pin)
    }
  }

  pins = Set.of(pinned)
  for chain, nodes in old_chains {
    invariant every pin in 0..chain {
      not pinned.has(pin)
        or need_of(problem, pinned, pin) <= room_of(problem, old_chains, pinned, pin)
    }

    if not pins.has(chain) { continue }

    needed = problem.wanted_neighbors[chain].keys().count(neighbor => not pins.has(neighbor))
    room = room_around(problem, nodes, owners)
    proof need_is_counted(problem, pinned, pins, chain)
    proof room_is_counted(problem, old_chains, pinned, chain, owners, room)
    if room.size < needed { return :walled_in(chain, needed, room.size) }
  }

  none
}

// Gives each wanted node its old chain if it's pinned, and otherwise an empty one.
fn only_pinned(problem: Problem, old_chains: [List<Int>], pins: Set<Int>) -> List<List<Int>> {
  claim result.size == problem.wanted.node_count
  claim every owner, chain in result {
    if pins.has(owner) { chain == chain_of(old_chains, owner) } else { chain.size == 0 }
  }

  List.filled_by(problem.wanted.node_count, owner => {
    if pins.has(owner) and owner < old_chains.size { old_chains[owner] } else { [] }
  })
}

// The usable host nodes that are next to the chain, and have no owner.
fn room_around(problem: Problem, chain: [Int], owners: Map<Int, Int>) -> Set<Int> {
  proved require every member in chain { 0 <= member < problem.host.node_count }
  claim every node: Int {
    result.has(node)
      == (not owners.has(node) and any member in chain { problem.host_neighbors[member].has(node) })
  }

  var room = Set<Int>()
  for at, member in chain {
    invariant every node: Int {
      room.has(node)
        == (not owners.has(node)
          and any done in chain[..at] { problem.host_neighbors[done].has(node) })
    }

    room.add_all(problem.host_neighbors[member].filter(node => not owners.has(node)))
  }

  room
}

// Whether the pins really have the fault, at the place and with the numbers that it names.
pub spec fn is_fault_in(
  fault: PinFault,
  problem: Problem,
  old_chains: [List<Int>],
  pinned: [Int],
) -> Bool {
  match fault {
    :flaw(:empty_chain(chain)) => pinned.has(chain) and chain_of(old_chains, chain).size == 0
    :flaw(:disconnected_chain(chain)) =>
      pinned.has(chain) and not is_connected(problem.host, chain_of(old_chains, chain))
    :flaw(:unusable_node(chain, node)) =>
      pinned.has(chain) and chain_of(old_chains, chain).has(node) and problem.unusable.has(node)
    :flaw(:shared_node(first, second, node)) => first < second
      and pinned.has(first)
      and pinned.has(second)
      and chain_of(old_chains, first).has(node)
      and chain_of(old_chains, second).has(node)
    :flaw(:chains_do_not_touch(edge)) => problem.wanted.edges.get(edge) is some((u, v))
      and pinned.has(u)
      and pinned.has(v)
      and not touch(problem.host, chain_of(old_chains, u), chain_of(old_chains, v))
    :flaw(_) => false
    :walled_in(chain, needed, available) => pinned.has(chain)
      and needed == need_of(problem, pinned, chain)
      and available == room_of(problem, old_chains, pinned, chain)
      and available < needed
  }
}

spec fn are_pinned_nodes(owners: Map<Int, Int>, old_chains: [List<Int>], pinned: [Int]) -> Bool {
  (every node, owner in owners { pinned.has(owner) and chain_of(old_chains, owner).has(node) })
    and every pin in pinned {
      every node in chain_of(old_chains, pin) { owners.has(node) }
    }
}

spec fn need_of(problem: Problem, pinned: [Int], chain: Int) -> Int {
  range_list(0, problem.wanted.node_count)
    .count(other => is_loose_neighbor(problem, pinned, chain, other))
}

spec fn is_loose_neighbor(problem: Problem, pinned: [Int], chain: Int, other: Int) -> Bool {
  problem.wanted.joins(chain, other) and not pinned.has(other)
}

spec fn room_of(problem: Problem, old_chains: [List<Int>], pinned: [Int], chain: Int) -> Int {
  range_list(0, problem.host.node_count)
    .count(node => is_room(problem, old_chains, pinned, chain, node))
}

spec fn is_room(
  problem: Problem,
  old_chains: [List<Int>],
  pinned: [Int],
  chain: Int,
  node: Int,
) -> Bool {
  not problem.unusable.has(node)
    and (any member in chain_of(old_chains, chain) { problem.host.joins(member, node) })
    and every pin in pinned { not chain_of(old_chains, pin).has(node) }
}

pub spec fn keeps_pins(
  problem: Problem,
  old_chains: [List<Int>],
  pinned: [Int],
  embedding: Embedding,
) -> Bool {
  is_valid(problem, embedding)
    and every pin in pinned { is_kept(old_chains, embedding.chains, pin) }
}
