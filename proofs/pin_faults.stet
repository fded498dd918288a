// Why no embedding keeps pins that have a fault, and why a walled-in chain's numbers are right.

part of pins

proof fn fault_rules_out(
  fault: PinFault,
  problem: Problem,
  old_chains: [List<Int>],
  pinned: [Int],
) {
  require is_good_input(problem, old_chains, pinned),
    is_fault_in(fault, problem, old_chains, pinned)
  claim every embedding: Embedding { not keeps_pins(problem, old_chains, pinned, embedding) }

  prove every embedding: Embedding { not keeps_pins(problem, old_chains, pinned, embedding) } by {
    if keeps_pins(problem, old_chains, pinned, embedding) {
      if fault is :walled_in(chain, _, _) {
        each_neighbor_takes_room(problem, old_chains, pinned, embedding, chain)
      }
    }
  }
}

// Each unpinned neighbor's chain has a node of its own next to the pinned one.
proof fn each_neighbor_takes_room(
  problem: Problem,
  old_chains: [List<Int>],
  pinned: [Int],
  embedding: Embedding,
  chain: Int,
) {
  require is_good_input(problem, old_chains, pinned), pinned.has(chain)
  require keeps_pins(problem, old_chains, pinned, embedding)
  claim need_of(problem, pinned, chain) <= room_of(problem, old_chains, pinned, chain)

  chains = embedding.chains
  neighbors = range_list(0, problem.wanted.node_count)
    .filter(other => is_loose_neighbor(problem, pinned, chain, other))
  room = range_list(0, problem.host.node_count)
    .filter(node => is_room(problem, old_chains, pinned, chain, node))
  owners = room.map(node => counting.owner_of(chains, node))
  prove every other in neighbors { owners.has(other) } by {
    counting.neighbors_touch(problem, embedding, chain, other)
    prove every node in chains[other] { counting.owner_of(chains, node) == other }
    prove every node in chains[other] { range_list(0, problem.host.node_count)[node] == node }
    prove any node in chains[other] { is_room(problem, old_chains, pinned, chain, node) }
    prove any node in chains[other] { room.has(node) }
  }

  pigeonhole(neighbors, other => other, owners)
}

proof fn need_is_counted(problem: Problem, pinned: [Int], pins: Set<Int>, chain: Int) {
  require 0 <= chain < problem.wanted.node_count,
    every pin: Int { pins.has(pin) == pinned.has(pin) }
  claim problem.wanted_neighbors[chain].keys().count(neighbor => not pins.has(neighbor))
    == need_of(problem, pinned, chain)

  neighbors = problem.wanted_neighbors[chain].keys().filter(neighbor => not pins.has(neighbor))
  prove every other: Int {
    problem.wanted_neighbors[chain].has(other) == problem.wanted.joins(chain, other)
  }

  prove every other: Int {
    neighbors.has(other) == is_loose_neighbor(problem, pinned, chain, other)
  }

  lists_all(
    neighbors,
    problem.wanted.node_count,
    other => is_loose_neighbor(problem, pinned, chain, other),
  )
}

proof fn room_is_counted(
  problem: Problem,
  old_chains: [List<Int>],
  pinned: [Int],
  chain: Int,
  owners: Map<Int, Int>,
  room: Set<Int>,
) {
  require pinned.has(chain)
  require every node in chain_of(old_chains, chain) {
    0 <= node < problem.host.node_count and not problem.unusable.has(node)
  }

  require are_pinned_nodes(owners, old_chains, pinned)
  require every node: Int {
    room.has(node)
      == (not owners.has(node)
        and any member in chain_of(old_chains, chain) { problem.host_neighbors[member].has(node) })
  }

  claim room.size == room_of(problem, old_chains, pinned, chain)

  // The code's set has only nodes that count as room,
  prove every node in room {
    0 <= node < problem.host.node_count and is_room(problem, old_chains, pinned, chain, node)
  }

  // and it has all of them.
  prove every node: Int {
    if is_room(problem, old_chains, pinned, chain, node) { room.has(node) }
  }

  lists_all(
    room.keys(),
    problem.host.node_count,
    node => is_room(problem, old_chains, pinned, chain, node),
  )
}

// A list that has each number that passes a test, once, is as long as their count.
proof fn lists_all(numbers: [Int], limit: Int, passes: fn(Int) -> Bool) {
  require limit >= 0, numbers.all_distinct(number => number)
  require every number: Int {
    numbers.has(number) == (0 <= number < limit and passes(number))
  }

  claim numbers.size == range_list(0, limit).count(passes)

  passing = range_list(0, limit).filter(passes)
  prove every number in numbers { range_list(0, limit)[number] == number }
  pigeonhole(numbers, number => number, passing)
  pigeonhole(passing, number => number, numbers)
}
