// Makes a repair's attempts, and keeps the best.
//
// Each of these calls the one below it:
//   repair_chains      makes attempts until it has tried enough
//   Repairer.attempt   tries with the undamaged pieces pinned, and then with just the caller's pins
//   attempt_with_pins  tries with no limit, and then with it
//   make_starts        tries one tactic after another
//   Mend.run           makes one start, in mend.stet

import random
import ../given
import ../problem { Problem }
import ../rules { are_ascending, are_within }
import ./damage { Damage }
import ./effort { Effort, is_careful_attempt }
import ./graphs { Graphs }
import ./length { is_within }
import ./mend { Mend }
import ./score { Found, better_of, is_counted, keeps_limit, lengths_of, longest_of }
import ./search { find_chains }
import ./squeeze { squeezed }

// There's an old chain for each wanted node, in ascending order, and the pins have no fault.
pub fn repair_chains(
  problem: Problem,
  old_chains: [List<Int>],
  pinned: [Int],
  edit rng: random.Rng,
  effort: Effort,
  limit: Size?,
) -> List<List<Int>>? {
  claim if result is some(chains) { are_ascending(chains) and are_within(chains, limit) }

  // No attempt, and no search from nothing, found a better repair than the one that's returned.
  claim every Repairer.attempt returned found {
    if found is some(other) {
      result is some(chains) and is_no_worse_repair(old_chains, chains, other.chains)
    }
  }

  claim every search_from_nothing returned found {
    if found is some(other) {
      result is some(chains) and is_no_worse_repair(old_chains, chains, other.chains)
    }
  }

  // An attempt may pass over a result, but not one that changes fewer chains.
  claim every attempt_with_pins returned found {
    if found is some(other) {
      result is some(chains)
        and given.changes(old_chains, chains).size <= given.changes(old_chains, other.chains).size
    }
  }

  // With no pins, it only gives up once a search from nothing has.
  claim result is not none
    or pinned.size > 0
    or effort.attempts == 0
    or find_chains(limit: limit) returned none

  if pinned.any(pin => not is_within(old_chains[pin].size, limit)) { return none }

  // If no old chain could stay, there's nothing to mend. Under a limit of 0, none ever could.
  damage = Damage.new(problem, old_chains, pinned, limit)
  if limit == 0 or not damage.without_limit().has_sound_chain() {
    return find_chains(problem, edit rng, effort, limit)
  }

  graphs = Graphs.new(problem)
  var unspent = copy rng
  var repairer = Repairer { graphs, damage, undamaged: damage.undamaged(problem), seed: rng.next() }

  var best: Found? = none, successes = 0
  for number in 0..effort.attempts {
    invariant is_counted(best, old_chains) and keeps_limit(best, limit)
    invariant repairer.damage.chains == old_chains and repairer.damage.limit == limit
    invariant every count in repairer.pinned_changes { changes_at_most(best, count) }
    invariant every attempt_with_pins returned found {
      is_counted(found, old_chains)
        and if found is some(other) { changes_at_most(best, other.score.changes) }
    }

    invariant every Repairer.attempt returned found { is_as_good(best, found, old_chains) }
    invariant every search_from_nothing returned found { is_as_good(best, found, old_chains) }
    invariant best is not none
      or pinned.size > 0
      or number == 0
      or find_chains(limit: limit) returned none
    invariant number > 0 or best is none

    found = repairer.attempt(number, effort) else {
      if number == 0 and pinned.is_empty() {
        best = search_from_nothing(problem, old_chains, edit unspent, effort, limit)
      }

      continue
    }

    successes += 1
    is_perfect = damage.is_perfect_repair(found)
    best = better_of(best, found)
    has_enough = successes >= effort.candidates and not repairer.might_lose_to_pinning(best, effort)
    if is_perfect or has_enough { break }
  }

  (try best).chains
}

// What's carried from one attempt to the next.
type Repairer {
  graphs: read Graphs,
  damage: read Damage,
  // The unpinned wanted nodes of the pieces that are undamaged.
  undamaged: List<Int>,
  seed: u64,
  // How many chains changed, each time that it succeeded with those pieces pinned.
  pinned_changes: List<Int> = [],
}

// An attempt first goes just as it would with the undamaged pieces pinned, so that pinning them
// can't change fewer chains. Then it may move them, but only if that changes fewer.
fn Repairer.attempt(edit self, number: Int, effort: Effort) -> Found? {
  var rng = random.stream(@seed, number)
  pinned = attempt_with_pins(@graphs, @damage.pinning(@undamaged), number, effort, edit rng)
  if pinned is some(found) {
    @pinned_changes.push(found.score.changes)
    if not @damage.has_made_room(found) { return pinned }
  }

  if @undamaged.is_empty() { return pinned }

  rng = random.stream(@seed, number)
  unpinned = attempt_with_pins(@graphs, @damage, number, effort, edit rng) else return pinned
  if @pinned_changes.all(count => unpinned.score.changes < count) { unpinned } else { pinned }
}

// Whether a call with the undamaged pieces pinned might yet change fewer chains than the best so
// far. That call would go on until it had its own candidates, so this one has to as well.
fn Repairer.might_lose_to_pinning(self, best: Found?, effort: Effort) -> Bool {
  @pinned_changes.size < max(effort.candidates, 1)
    and not (best is some(kept) and @damage.has_fewest_changes(kept))
}

// This first goes just as it would with no limit, so that a limit can't cost a repair that's within
// it.
fn attempt_with_pins(
  graphs: Graphs,
  damage: Damage,
  number: Int,
  effort: Effort,
  edit rng: random.Rng,
) -> Found? {
  claim is_counted(result, damage.chains) and keeps_limit(result, damage.limit)

  // Whatever is found within the limit is passed on, unless something as good is.
  claim every make_starts returned outcome {
    if keeps_limit(outcome, damage.limit) { is_as_good(result, outcome, damage.chains) }
  }

  found = try make_starts(graphs, damage.without_limit(), number, effort, edit rng)
  limit = damage.limit else return found
  if found.score.longest <= limit { return found }

  shrunk = squeezed(graphs.wanted, graphs.host, found.chains, damage.is_pinned, limit)
    .map(chains => Found.by_repair(damage.chains, chains))

  // Regrowing may give shorter chains, but if no fewer could change, it's no use moving others.
  regrown = if shrunk is some(short) and damage.has_fewest_changes(short) {
    start_alone(graphs, damage, damage.ways_to_keep(edit rng), effort, edit rng)
  } else {
    make_starts(graphs, damage, number, effort, edit rng)
  }

  better_of(shrunk, regrown)
}

// Each of these starts may change more chains than the one before, so it's only made if that one
// fails.
fn make_starts(
  graphs: Graphs,
  damage: Damage,
  number: Int,
  effort: Effort,
  edit rng: random.Rng,
) -> Found? {
  claim is_counted(result, damage.chains) and keeps_limit(result, damage.limit)

  ways = damage.ways_to_keep(edit rng)
  if start_alone(graphs, damage, ways, effort, edit rng) is some(found) { return found }

  pushed = Mend.run(graphs, damage, ways[0], :pushing, effort, edit rng)
  if pushed.best is not none { return pushed.best }

  // A group that was left tangled may be knotted, or have a home of the wrong shape.
  var stays = if restarts_every_group(number) { copy damage.is_pinned } else { copy ways[0] }
  for owner in pushed.tangled_groups().flat_map(group => group) { stays[owner] = false }
  fresh = Mend.run(graphs, damage, stays, :afresh(is_careful_attempt(number)), effort, edit rng)
  if fresh.best is not none { return fresh.best }

  loose_groups = fresh.ground.groups.members.filter(group => group.any(owner => not stays[owner]))
  if not loose_groups.any(group => fresh.can_pack(group)) { return none }
  Mend.run(graphs, damage, stays, :packed, effort, edit rng).best
}

// In every third attempt, the groups that weren't tangled start again too, since they may have the
// only home that would do for one that was.
fn restarts_every_group(number: Int) -> Bool { number % 3 == 2 }

// Makes a start for each way to keep chains, which regrows just those that don't stay.
fn start_alone(
  graphs: Graphs,
  damage: Damage,
  ways: [List<Bool>],
  effort: Effort,
  edit rng: random.Rng,
) -> Found? {
  claim is_counted(result, damage.chains) and keeps_limit(result, damage.limit)

  var best: Found? = none
  for stays in ways {
    best = better_of(best, Mend.run(graphs, damage, stays, :alone, effort, edit rng).best)
  }

  best
}

// Makes sure that a repair finds an embedding whenever `find` would.
//
// More effort mustn't take away a result, which might have changed fewer chains than what replaced
// it. So only the first attempt's failure leads here, and this takes the first that it finds.
fn search_from_nothing(
  problem: Problem,
  old_chains: [List<Int>],
  edit rng: random.Rng,
  effort: Effort,
  limit: Size?,
) -> Found? {
  Found.by_repair(
    old_chains,
    try find_chains(problem, edit rng, Effort { ..effort, candidates: 1 }, limit),
  )
}

spec fn changes_at_most(found: Found?, count: Int) -> Bool {
  found is some(mended) and mended.score.changes <= count
}

spec fn is_as_good(best: Found?, found: Found?, old_chains: [List<Int>]) -> Bool {
  if found is some(other) {
    is_counted(found, old_chains) and best is some(kept) and kept.score <= other.score
  }
}

// The number of changes decides, then the longest chain, and then the number of nodes.
spec fn is_no_worse_repair(
  old_chains: [List<Int>],
  chains: [List<Int>],
  others: [List<Int>],
) -> Bool {
  extra_changes = given.changes(old_chains, chains).size - given.changes(old_chains, others).size
  extra_length = longest_of(lengths_of(chains)) - longest_of(lengths_of(others))
  extra_nodes = lengths_of(chains).sum() - lengths_of(others).sum()
  extra_changes < 0
    or (extra_changes == 0 and (extra_length < 0 or (extra_length == 0 and extra_nodes <= 0)))
}
