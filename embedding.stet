// Fits one graph inside another, by giving each wanted node a connected chain of host nodes.

pub module

import random
import ./checker
import ./counting
import ./flaws
import ./given
import ./pins
import ./problem as problems
import ./rules
import ./search/effort as efforts
import ./search/length { is_within }
import ./search/repair as repairs
import ./search/search

pub type Graph = problems.Graph
pub type Problem = problems.Problem
pub type InvalidInput = problems.InvalidInput
pub type Embedding = rules.Embedding
pub type Flaw = flaws.Flaw
pub type Shortage = counting.Shortage
pub type Resource = counting.Resource
pub type Effort = efforts.Effort
pub type InvalidRepair = given.InvalidRepair
pub type PinFault = pins.PinFault

pub type Outcome =
  | found(Embedding)
  // Counting shows that no embedding exists.
  | impossible(Shortage)
  // The search gave up. More effort, other random numbers or a higher limit may still find one.
  | not_found

pub data Repair {
  embedding: Embedding,
  // The wanted nodes whose chains don't have the nodes that they had, in ascending order.
  changed: List<Int>,
}

pub type RepairOutcome =
  | found(Repair)
  // Counting shows that no embedding exists, with or without pins.
  | impossible(Shortage)
  // No embedding keeps the pinned chains. One that moves them may exist.
  | pins_cannot_hold(PinFault)
  // The search gave up. More effort, other random numbers or a higher limit may still find one.
  | not_found

// Looks for an embedding, and returns the best that its attempts found. The result depends only on
// the arguments. Each chain is in ascending order, and the link for the wanted edge (u, v) starts
// in u's chain. The limit is the most host nodes that a chain may have.
pub fn find(
  problem: Problem,
  edit rng: random.Rng,
  effort: Effort = Effort {},
  limit: Size? = none,
) -> Outcome uses nothing {
  claim terminates
  claim if result is :found(embedding) {
    rules.is_valid(problem, embedding) and rules.has_links_in_order(problem, embedding)
  }

  claim if result is :found(embedding) { rules.are_ascending(embedding.chains) }
  claim if result is :found(embedding) { rules.are_within(embedding.chains, limit) }
  claim if result is :impossible(_) {
    every embedding: Embedding { not rules.is_valid(problem, embedding) }
  }

  // Whatever the effort, counting gets its say.
  claim if result is :impossible(shortage) {
    find_shortage(problem) == shortage
  } else {
    find_shortage(problem) is none
  }

  // Otherwise the answer is the search's.
  claim match result {
    :found(embedding) =>
      search.find_chains(effort: effort, limit: limit) returned some(embedding.chains)
    :not_found => search.find_chains(effort: effort, limit: limit) returned none
    :impossible(_) => true
  }

  if find_shortage(problem) is some(shortage) { return :impossible(shortage) }
  chains = search.find_chains(problem, edit rng, effort, limit) else return :not_found
  embedding = link_chains(problem, chains) catch flaw { panic("the search made a mistake: {flaw}") }
  :found(embedding)
}

// Looks for an embedding that changes as few of the old chains as it can, and none of those whose
// wanted nodes are pinned. They needn't be valid, and one that's empty or missing from the end
// belongs to a new node. One that's over the limit has to change, so if it's pinned, nothing is
// found. The embedding has the same form as `find`'s, and the result depends only on the arguments.
pub fn repair(
  problem: Problem,
  old_chains: [List<Int>],
  edit rng: random.Rng,
  effort: Effort = Effort {},
  pinned: [Int] = [],
  limit: Size? = none,
) -> RepairOutcome fails InvalidRepair uses nothing {
  claim terminates
  claim succeeds == given.is_good_input(problem, old_chains, pinned)
  claim if fails fault { given.is_fault_in(fault, problem, old_chains, pinned) }
  claim if succeeds and result is :found(Repair { embedding, changed }) {
    rules.is_valid(problem, embedding)
      and rules.has_links_in_order(problem, embedding)
      and rules.are_ascending(embedding.chains)
      and given.are_changes(changed, old_chains, embedding.chains)
      and every pin in pinned { given.is_kept(old_chains, embedding.chains, pin) }
  }

  // No chain is over the limit, so each old one that was is listed as changed.
  claim if succeeds and result is :found(Repair { embedding, changed }) and limit is some(most) {
    (every chain in embedding.chains { chain.size <= most })
      and every owner, chain in old_chains { chain.size <= most or changed.has(owner) }
  }

  claim if succeeds and result is :impossible(_) {
    every embedding: Embedding { not rules.is_valid(problem, embedding) }
  }

  claim if succeeds {
    if result is :impossible(shortage) {
      find_shortage(problem) == shortage
    } else {
      find_shortage(problem) is none
    }
  }

  // Then the pins are refused if they have a fault, and only if no embedding keeps them.
  claim if succeeds and result is :pins_cannot_hold(fault) {
    pins.is_fault_in(fault, problem, old_chains, pinned)
      and every embedding: Embedding { not pins.keeps_pins(problem, old_chains, pinned, embedding) }
  }

  claim if succeeds and result is :found(_) | :not_found {
    every fault: PinFault { not pins.is_fault_in(fault, problem, old_chains, pinned) }
  }

  // Chains that are already valid and within the limit come back unchanged, whatever the effort.
  claim every embedding: Embedding {
    if succeeds and embedding.chains == old_chains and rules.is_valid(problem, embedding) {
      if rules.are_within(old_chains, limit) { result is :found(found) and found.changed.size == 0 }
    }
  }

  // Otherwise the answer is the search's.
  claim every repairs.repair_chains returned chains {
    succeeds
      and if result is :found(found) { chains == found.embedding.chains } else { chains is none }
  }

  claim not (succeeds and result is :not_found)
    or repairs.repair_chains(effort: effort, limit: limit) returned none

  given.check(problem, old_chains, pinned)
  if find_shortage(problem) is some(shortage) { return :impossible(shortage) }
  if pins.find_fault(problem, old_chains, pinned) is some(fault) { return :pins_cannot_hold(fault) }

  before = given.in_order(problem, old_chains)
  unchanged: Embedding? = link_chains(problem, before) catch _ {
    prove every valid: Embedding {
      not (valid.chains == old_chains and rules.is_valid(problem, valid))
    } by {
      if valid.chains == old_chains and rules.is_valid(problem, valid) {
        given.order_does_not_matter(problem, valid, before)
      }
    }

    none
  }

  embedding = if unchanged is some(valid) and before.all(chain => is_within(chain.size, limit)) {
    valid
  } else {
    chains =
      repairs.repair_chains(problem, before, pinned, edit rng, effort, limit) else return :not_found
    link_chains(problem, chains) catch flaw { panic("the search made a mistake: {flaw}") }
  }

  changed = given.changes(old_chains, embedding.chains)
  prove if embedding.chains == before { changed.size == 0 } by {
    prove every owner in 0..before.size { given.is_kept(old_chains, before, owner) }
    prove changed.size == 0 or changed.has(changed[0])
  }

  prove every owner, chain in old_chains {
    changed.has(owner) or chain.size <= embedding.chains[owner].size
  } by {
    if not changed.has(owner) {
      given.kept_chain_is_no_shorter(old_chains, embedding.chains, owner)
    }
  }

  if Set.of(changed).has_any(Set.of(pinned)) { panic("the search moved a pinned chain") }
  :found(Repair { embedding, changed })
}

// Checks any embedding, and fails with the first flaw that it finds. A link's ends may be in either
// order.
pub fn check(problem: Problem, embedding: Embedding) fails Flaw {
  claim never panics
  claim terminates
  claim succeeds == rules.is_valid(problem, embedding)
  claim if fails flaw { flaws.is_in_embedding(flaw, problem, embedding) }

  checker.check(problem, embedding)
}

// Checks chains that came without links, as another program's may, and finds a link for each wanted
// edge. The link for the edge (u, v) starts in u's chain.
pub fn link_chains(problem: Problem, chains: [List<Int>]) -> Embedding fails Flaw {
  claim never panics
  claim terminates
  claim succeeds
    == (rules.are_valid_chains(problem, chains) and every edge in problem.wanted.edges {
      rules.touch(problem.host, chains[edge.0], chains[edge.1])
    })

  claim if fails flaw { flaws.is_in_chains(flaw, problem, chains) }
  claim if succeeds {
    result.chains == chains
      and rules.is_valid(problem, result)
      and rules.has_links_in_order(problem, result)
  }

  checker.link_chains(problem, chains)
}

// Tries to rule out every embedding by counting, without a search. A result of none doesn't mean
// that an embedding exists.
pub fn find_shortage(problem: Problem) -> Shortage? {
  // A total could only overflow in a graph with more edges than any memory holds.
  claim never panics except [prelude.Slice.sum]
  claim terminates
  claim if result is some(shortage) {
    shortage.needed > shortage.available
      and every embedding: Embedding { not rules.is_valid(problem, embedding) }
  }

  counting.find_shortage(problem)
}
