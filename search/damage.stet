// Works out which of a repair's old chains can stay as they are.

import random
import ../checker
import ../pieces { pieces_of }
import ../problem { Problem }
import ./score { Found }

pub type Damage {
  // Each wanted node's old chain, in ascending order.
  pub readonly chains: [List<Int>],
  pub readonly is_pinned: List<Bool>,
  pub readonly limit: Size?,
  // These are shared, since each attempt asks for the same damage with other pins or no limit.
  diagnosis: Frozen<Diagnosis>,
  unlimited_diagnosis: Frozen<Diagnosis>,
}

// What's wrong with each old chain.
type Diagnosis {
  is_sound: List<Bool>,
  missed: List<List<Int>>,
  // For each sound chain, how often it misses or overlaps another.
  clashes: List<Int>,
}

pub fn Damage.new(
  problem: Problem,
  chains: [List<Int>],
  pinned: [Int],
  limit: Size? = none,
) -> Damage {
  var is_pinned = List.filled(chains.size, false)
  for pin in pinned { is_pinned[pin] = true }

  unlimited = diagnose(problem, chains, chains.map(chain => is_sound_chain(problem, chain)))
  diagnosis = if limit is some(most) {
    is_sound =
      List.filled_by(chains.size, owner => unlimited.is_sound[owner] and chains[owner].size <= most)
    diagnose(problem, chains, is_sound)
  } else {
    unlimited
  }

  Damage { chains, is_pinned, limit, diagnosis, unlimited_diagnosis: unlimited }
}

fn diagnose(problem: Problem, chains: [List<Int>], take is_sound: List<Bool>) -> Frozen<Diagnosis> {
  var users = Map<Int, Int>()
  for owner, chain in chains {
    if not is_sound[owner] { continue }
    for node in chain { users.increment(node) }
  }

  var missed = List.filled(chains.size, List<Int>()), clashes = List.filled(chains.size, 0)
  for owner, chain in chains {
    if not is_sound[owner] { continue }

    missed[owner] = problem.wanted_neighbors[owner].keys()
      .filter(neighbor => is_sound[neighbor] and not touch(problem, chain, chains[neighbor]))
    clashes[owner] = missed[owner].size + chain.sum(node => users[node] - 1)
  }

  Frozen.of(Diagnosis { is_sound, missed, clashes })
}

fn is_sound_chain(problem: Problem, chain: [Int]) -> Bool {
  not chain.is_empty()
    and chain.all(node => problem.is_usable(node))
    and checker.is_one_piece(problem, chain)
}

// Both chains are in ascending order. This looks around the one with fewer edges, since the other
// may be a hub that has very many neighbors to compare with.
fn touch(problem: Problem, first: [Int], second: [Int]) -> Bool {
  weight = (first.size, problem.host_neighbors[first[0]].size)
  is_first_smaller = weight <= (second.size, problem.host_neighbors[second[0]].size)
  (small, large) = if is_first_smaller { (first, second) } else { (second, first) }
  small.any(member => problem.host_neighbors[member].any(node => {
    large.get(large.partition_point(other => other < node)) == node
  }))
}

// Whether the chain would do by itself: it's usable, in one piece, within the limit and not empty.
// Any other has to change.
pub fn Damage.is_sound(self, owner: Int) -> Bool { @diagnosis.is_sound[owner] }

pub fn Damage.has_sound_chain(self) -> Bool { @diagnosis.is_sound.has(true) }

// For a sound chain, its neighbors whose chains are sound but don't touch it.
pub fn Damage.missed_by(self, owner: Int) -> [Int] { @diagnosis.missed[owner] }

// The wanted nodes that aren't pinned, and whose piece of the design is *undamaged*: its chains are
// sound, touch where they should, and share no node with any other, even one that isn't sound.
pub fn Damage.undamaged(self, problem: Problem) -> List<Int> {
  var users = Map<Int, Int>()
  for node in @chains.flat_map(chain => chain) { users.increment(node) }
  pieces_of(problem.wanted_neighbors)
    .filter(piece => piece.all(owner => {
      @is_blameless(owner) and @chains[owner].all(node => users[node] == 1)
    }))
    .flat_map(piece => piece.filter(owner => not @is_pinned[owner]))
}

// Whether the chain would only have to change to make room for another.
fn Damage.is_blameless(self, owner: Int) -> Bool {
  @is_sound(owner) and @diagnosis.clashes[owner] == 0
}

// The same damage, with more pins.
pub fn Damage.pinning(self, owners: [Int]) -> Damage {
  claim result.chains == @chains and result.limit == @limit

  var is_pinned = copy @is_pinned
  for owner in owners { is_pinned[owner] = true }
  Damage { ..self, is_pinned }
}

// The same damage, as a call with no limit would see it.
pub fn Damage.without_limit(self) -> Damage {
  Damage { ..self, limit: none, diagnosis: @unlimited_diagnosis }
}

// Returns one or two ways to keep chains that don't clash with each other, each of which says
// whether each chain stays. The pinned ones always do.
//
// If changing one chain is enough, one of the ways keeps all the others. That chain is in every
// clash, so it has more than any other and comes last. The exception is if it has just one rival.
// Then the two tie, and each comes last in one of the ways.
pub fn Damage.ways_to_keep(self, edit rng: random.Rng) -> List<List<Bool>> {
  var order = List.filled_by(@chains.size, owner => owner).filter(owner => @is_sound(owner))
  rng.shuffle(edit order)
  var ways: List<List<Bool>> = [@keep_in_order(order)]
  ways.push_unique(@keep_in_order(order.reversed()))
  ways
}

// Keeps each chain that fits beside those before it. The given order only breaks ties.
fn Damage.keep_in_order(self, order: [Int]) -> List<Bool> {
  var stays = List.filled(@chains.size, false), taken = Set<Int>()
  for owner in order.sorted_by(owner => (not @is_pinned[owner], @diagnosis.clashes[owner])) {
    if @chains[owner].any(node => taken.has(node)) { continue }
    if @missed_by(owner).any(neighbor => stays[neighbor]) { continue }

    stays[owner] = true
    taken.extend(@chains[owner])
  }

  stays
}

// Whether nothing could be gained on this repair: each chain that has changed is a single node, and
// no fewer could have changed.
pub fn Damage.is_perfect_repair(self, found: Found) -> Bool {
  found.changed.all(owner => found.chains[owner].size == 1) and @has_fewest_changes(found)
}

// Whether it's plain that no repair could change fewer chains than this one does.
pub fn Damage.has_fewest_changes(self, found: Found) -> Bool {
  found.changed.size == 1 or not found.changed.any(owner => @is_sound(owner))
}

// Whether a chain that had nothing wrong with it has changed.
pub fn Damage.has_made_room(self, found: Found) -> Bool {
  found.changed.any(owner => @is_blameless(owner))
}
