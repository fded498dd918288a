// Makes a repair's attempts, and keeps the best.

import random
import ../given
import ../problem { Problem }
import ../rules { are_ascending, are_within }
import ./damage { Damage }
import ./effort { Effort, is_careful_attempt }
import ./graphs { Graphs }
import ./length { is_within }
import ./mend { Mend }
import ./score { Found, better_of, is_counted, keeps_limit, lengths_of, longest_of }
import ./search { find_chains }
import ./squeeze { squeezed }

// There's an old chain for each wanted node, in ascending order, and the pins have no fault.
pub fn repair_chains(
  problem: Problem,
  old_chains: [List<Int>],
  pinned: [Int],
  edit rng: random.Rng,
  effort: Effort,
  limit: Size?,
) -> List<List<Int>>? {
  claim if result is some(chains) { are_ascending(chains) and are_within(chains, limit) }

  // No attempt, and no search from nothing, found a better repair than the one that's returned.
  claim every Repairs.attempt returned found {
    if found is some(other) {
      result is some(chains) and is_no_worse_repair(old_chains, chains, other.chains)
    }
  }

  claim every start_from_nothing returned found {
    if found is some(other) {
      result is some(chains) and is_no_worse_repair(old_chains, chains, other.chains)
    }
  }

  // An attempt may pass over a result, but not one that changes fewer chains.
  claim every mend_within_limit returned found {
    if found is some(other) {
      result is some(chains)
        and given.changes(old_chains, chains).size <= given.changes(old_chains, other.chains).size
    }
  }

  // With no pins, it only gives up once a search from nothing has.
  claim result is not none
    or pinned.size > 0
    or effort.attempts == 0
    or find_chains(limit: limit) returned none

  if pinned.any(pin => not is_within(old_chains[pin].size, limit)) { return none }

  // Under a limit of 0, no chain could stay however the others were mended.
  damage = Damage.new(problem, old_chains, pinned, limit)
  if limit == 0 or not damage.without_limit().has_sound_chain() {
    return find_chains(problem, edit rng, effort, limit)
  }

  graphs = Graphs.new(problem)
  var unspent = copy rng
  var repairs = Repairs { graphs, damage, undamaged: damage.undamaged(problem), seed: rng.next() }

  var best: Found? = none, successes = 0
  for number in 0..effort.attempts {
    invariant is_counted(best, old_chains) and keeps_limit(best, limit)
    invariant repairs.damage.chains == old_chains and repairs.damage.limit == limit
    invariant every count in repairs.held_changes { changes_at_most(best, count) }
    invariant every mend_within_limit returned found {
      is_counted(found, old_chains)
        and if found is some(other) { changes_at_most(best, other.score.changes) }
    }

    invariant every Repairs.attempt returned found { is_as_good(best, found, old_chains) }
    invariant every start_from_nothing returned found { is_as_good(best, found, old_chains) }
    invariant best is not none
      or pinned.size > 0
      or number == 0
      or find_chains(limit: limit) returned none
    invariant number > 0 or best is none

    found = repairs.attempt(number, effort) else {
      if number == 0 and pinned.is_empty() {
        best = start_from_nothing(problem, old_chains, edit unspent, effort, limit)
      }

      continue
    }

    successes += 1
    is_perfect = damage.is_perfect_repair(found)
    best = better_of(best, found)

    // The call with the undamaged pieces pinned would go on until it had its own candidates, so
    // this one has to as well, for as long as that could change fewer chains.
    is_safe = repairs.held_changes.size >= max(effort.candidates, 1)
      or (best is some(kept) and damage.has_fewest_changes(kept))
    if is_perfect or (successes >= effort.candidates and is_safe) { break }
  }

  (try best).chains
}

spec fn changes_at_most(found: Found?, count: Int) -> Bool {
  found is some(mended) and mended.score.changes <= count
}

spec fn is_as_good(best: Found?, found: Found?, old_chains: [List<Int>]) -> Bool {
  if found is some(other) {
    is_counted(found, old_chains) and best is some(kept) and kept.score <= other.score
  }
}

// The number of changes decides, then the longest chain, and then the number of nodes.
spec fn is_no_worse_repair(
  old_chains: [List<Int>],
  chains: [List<Int>],
  others: [List<Int>],
) -> Bool {
  extra_changes = given.changes(old_chains, chains).size - given.changes(old_chains, others).size
  extra_length = longest_of(lengths_of(chains)) - longest_of(lengths_of(others))
  extra_nodes = lengths_of(chains).sum() - lengths_of(others).sum()
  extra_changes < 0
    or (extra_changes == 0 and (extra_length < 0 or (extra_length == 0 and extra_nodes <= 0)))
}

// Makes sure that a repair finds an embedding whenever `find` would.
//
// More effort mustn't take away a result, which might have changed fewer chains than what replaced
// it. So only the first attempt's failure leads here, and this takes the first that it finds.
fn start_from_nothing(
  problem: Problem,
  old_chains: [List<Int>],
  edit rng: random.Rng,
  effort: Effort,
  limit: Size?,
) -> Found? {
  Found.by_repair(
    old_chains,
    try find_chains(problem, edit rng, Effort { ..effort, candidates: 1 }, limit),
  )
}

// What's carried from one attempt to the next.
type Repairs {
  graphs: read Graphs,
  damage: read Damage,
  // The unpinned wanted nodes of the pieces that are undamaged.
  undamaged: List<Int>,
  seed: u64,
  // How many chains changed, each time that it succeeded with those pieces held in place.
  held_changes: List<Int> = [],
}

// An attempt first goes just as it would with the undamaged pieces pinned, so that pinning them
// can't change fewer chains. Then it may move them, but only if that changes fewer.
fn Repairs.attempt(edit self, number: Int, effort: Effort) -> Found? {
  var held_rng = random.stream(@seed, number), free_rng = random.stream(@seed, number)
  held = mend_within_limit(@graphs, @damage.pinning(@undamaged), number, effort, edit held_rng)
  if held is some(found) {
    @held_changes.push(found.score.changes)
    if not @damage.has_made_room(found) { return held }
  }

  if @undamaged.is_empty() { return held }

  free = mend_within_limit(@graphs, @damage, number, effort, edit free_rng) else return held
  if @held_changes.all(count => free.score.changes < count) { free } else { held }
}

// This first goes just as it would with no limit, so that a limit can't cost a repair that's within
// it.
fn mend_within_limit(
  graphs: Graphs,
  damage: Damage,
  number: Int,
  effort: Effort,
  edit rng: random.Rng,
) -> Found? {
  claim is_counted(result, damage.chains) and keeps_limit(result, damage.limit)

  // Whatever is found within the limit is passed on, unless something as good is.
  claim every try_mending returned outcome {
    if keeps_limit(outcome, damage.limit) { is_as_good(result, outcome, damage.chains) }
  }

  found = try try_mending(graphs, damage.without_limit(), number, effort, edit rng)
  limit = damage.limit else return found
  if found.score.longest <= limit { return found }

  shrunk = squeezed(graphs.wanted, graphs.host, found.chains, damage.is_pinned, limit)
    .map(chains => Found.by_repair(damage.chains, chains))

  // Regrowing may give shorter chains, but if no fewer could change, it's no use moving others.
  regrown = if shrunk is some(short) and damage.has_fewest_changes(short) {
    mend_alone(graphs, damage, damage.ways_to_keep(edit rng), effort, edit rng)
  } else {
    try_mending(graphs, damage, number, effort, edit rng)
  }

  better_of(shrunk, regrown)
}

// Each of these starts may change more chains than the one before, so it's only made if that one
// fails.
fn try_mending(
  graphs: Graphs,
  damage: Damage,
  number: Int,
  effort: Effort,
  edit rng: random.Rng,
) -> Found? {
  claim is_counted(result, damage.chains) and keeps_limit(result, damage.limit)

  ways = damage.ways_to_keep(edit rng)
  if mend_alone(graphs, damage, ways, effort, edit rng) is some(found) { return found }

  pushed = Mend.run(graphs, damage, ways[0], :pushing, effort, edit rng)
  if pushed.best is not none { return pushed.best }

  // A group that was left tangled may be knotted, or have a home of the wrong shape. Now and then
  // the others start again too, since they may have the only home that would do for it.
  var stays = if number % 3 == 2 { copy damage.is_pinned } else { copy ways[0] }
  for owner in pushed.tangled_groups().flat_map(group => group) { stays[owner] = false }
  fresh = Mend.run(graphs, damage, stays, :afresh(is_careful_attempt(number)), effort, edit rng)
  if fresh.best is not none { return fresh.best }

  loose_groups = fresh.ground.groups.members.filter(group => group.any(owner => not stays[owner]))
  if not loose_groups.any(group => fresh.can_pack(group)) { return none }
  Mend.run(graphs, damage, stays, :packed, effort, edit rng).best
}

// Regrows just the chains that don't stay, for each way to keep the others.
fn mend_alone(
  graphs: Graphs,
  damage: Damage,
  ways: [List<Bool>],
  effort: Effort,
  edit rng: random.Rng,
) -> Found? {
  claim is_counted(result, damage.chains) and keeps_limit(result, damage.limit)

  var best: Found? = none
  for stays in ways {
    best = better_of(best, Mend.run(graphs, damage, stays, :alone, effort, edit rng).best)
  }

  best
}
