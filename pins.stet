// Shows that no embedding keeps the chains that are pinned.

import ./checker
import ./flaws { Flaw }
import ./problem { Problem }

pub type PinFault =
  // A pinned chain is empty, is in pieces, has an unusable node, or shares a node with another. Or
  // else two of them don't touch, and a wanted edge joins their nodes.
  | flaw(Flaw)
  // The chain's node has `needed` unpinned neighbors, and only `available` usable host nodes lie
  // next to it and outside all the pinned chains.
  | walled_in(chain: Int, needed: Int, available: Int)

PinFault is Shown {
  fn text(self) -> Text {
    match self {
      :flaw(flaw) => "{flaw}"
      :walled_in(chain, needed, available) =>
        "chain {chain} is walled in: it needs {needed} nodes next to it, and has {available}"
    }
  }
}

pub fn find_fault(problem: Problem, old_chains: [List<Int>], pinned: Set<Int>) -> PinFault? {
  chains: List<List<Int>> = List.filled_by(old_chains.size, owner => {
    if pinned.has(owner) { old_chains[owner] } else { [] }
  })

  owners = checker.check_some(problem, chains, pinned) catch flaw { return :flaw(flaw) }
  for chain, nodes in chains {
    if not pinned.has(chain) { continue }

    needed = problem.wanted_neighbors[chain].keys().count(neighbor => not pinned.has(neighbor))
    available = room_around(problem, nodes, owners).size
    if available < needed { return :walled_in(chain, needed, available) }
  }

  none
}

// The usable host nodes that are next to the chain, and have no owner.
fn room_around(problem: Problem, chain: [Int], owners: Map<Int, Int>) -> Set<Int> {
  var room = Set<Int>()
  for member in chain {
    for node in problem.host_neighbors[member] {
      if not owners.has(node) { room.add(node) }
    }
  }

  room
}
