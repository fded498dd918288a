// Helpers that call `find` and `repair`, and check what comes back against the model.

import embedding {
  Effort, Embedding, Graph, Outcome, PinFault, Problem, Repair, RepairOutcome, find, repair,
}
import random
import ./model
import ./shapes { grid }

pub fn outcome(
  wanted: Graph,
  host: Graph,
  unusable: [Int] = [],
  seed: u64 = 1,
  effort: Effort = Effort {},
  limit: Size? = none,
) -> Outcome {
  var rng = random.new(seed)
  find(Problem.new(wanted, host, unusable), edit rng, effort, limit)
}

// Expects an embedding to be found, the model to accept it, and its chains and links to be in
// order.
pub fn embedded(
  wanted: Graph,
  host: Graph,
  unusable: [Int] = [],
  seed: u64 = 1,
  effort: Effort = Effort {},
  limit: Size? = none,
) -> Embedding {
  :found(embedding) =
    outcome(wanted, host, unusable, seed, effort, limit) else panic("none was found")
  expect model.are_within(embedding.chains, limit)
  expect model.is_valid(wanted, host, unusable, embedding)
  expect embedding.chains.all(chain => chain.is_sorted())
  for i, (u, _) in wanted.edges { expect embedding.chains[u].has(embedding.links[i].0) }
  embedding
}

// The length of the longest chain, and the number of nodes.
pub fn size_of(embedding: Embedding) -> (Int, Int) {
  (
    embedding.chains.map(chain => chain.size).max() else 0,
    embedding.chains.sum(chain => chain.size),
  )
}

// What a repair is given. Unless it says otherwise, the host is a 3 by 3 grid.
pub data Job {
  wanted: Graph,
  old_chains: List<List<Int>>,
  pinned: List<Int> = [],
  host: Graph = grid(3, 3),
  unusable: List<Int> = [],
  seed: u64 = 1,
  effort: Effort = Effort {},
  limit: Size? = none,
}

pub fn Job.outcome(self) -> RepairOutcome {
  var rng = random.new(@seed)
  repair(Problem.new(@wanted, @host, @unusable), @old_chains, edit rng, @effort, @pinned, @limit)
}

// What a search from nothing gives for the same problem, seed, effort and limit.
pub fn Job.searched(self) -> Outcome { outcome(@wanted, @host, @unusable, @seed, @effort, @limit) }

pub fn Job.with_effort(self, attempts: Size, candidates: Size) -> Job {
  Job { ..self, effort: Effort { ..@effort, attempts, candidates } }
}

// Expects an embedding to be found, and to keep every rule that holds for any repair.
pub fn Job.repaired(self) -> Repair {
  :found(found) = @outcome() else panic("none was found")
  @expect_sound(found)
  found
}

pub fn Job.expect_sound(self, found: Repair) {
  chains = found.embedding.chains
  expect model.is_valid(@wanted, @host, @unusable, found.embedding)
  expect chains.all(chain => chain.is_sorted())
  expect model.are_within(chains, @limit)
  for i, (u, _) in @wanted.edges { expect chains[u].has(found.embedding.links[i].0) }
  expect found.changed == model.changed(@old_chains, chains)
  expect @pinned.all(pin => chains[pin] == @old_chains[pin].sorted())
}

pub fn Job.chains_and_changes(self) -> (List<List<Int>>, List<Int>) {
  found = @repaired()
  (found.embedding.chains, found.changed)
}

pub fn Job.pin_fault(self) -> PinFault {
  :pins_cannot_hold(fault) = @outcome() else panic("the pins weren't refused")
  fault
}

pub fn Job.keeps_pins(self, chains: [List<Int>]) -> Bool {
  not model.changed(@old_chains, chains).any(owner => @pinned.has(owner))
}

// The number of changes, the length of the longest chain, and the number of nodes.
pub fn cost_of(found: Repair) -> (Int, Int, Int) {
  lengths = found.embedding.chains.map(chain => chain.size)
  (found.changed.size, lengths.max() else 0, lengths.sum())
}

pub const no_attempts = Effort { attempts: 0 }

pub const least = Effort {
  attempts: 1,
  untangling_rounds: 0,
  shortening_rounds: 0,
  refinements: 0,
  candidates: 0,
}
