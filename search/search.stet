// Makes the attempts of a search from nothing, and keeps the best. Nothing in this folder is
// trusted: the checker has to accept the chains that it returns.
//
// Each of these calls the one below it:
//   find_chains         makes attempts until it has tried enough
//   Finder.attempt      searches with no limit, then with it, and then packs the design's pieces
//   Search.make_starts  tries the roomiest pieces of the host, and then others
//   Start.run           makes one start, in start.stet

import random
import ../problem { Problem }
import ../rules { are_ascending, are_within }
import ./effort { Effort, is_careful_attempt }
import ./graphs { Graphs, Pieces }
import ./plan { Placement }
import ./score {
  Found, better_of, is_from_nothing, is_no_worse, keeps_limit, lengths_of, would_replace,
}
import ./squeeze { squeezed }
import ./start { Start, start_packed }

pub fn find_chains(
  problem: Problem,
  edit rng: random.Rng,
  effort: Effort,
  limit: Size?,
) -> List<List<Int>>? {
  claim if result is some(chains) { are_ascending(chains) and are_within(chains, limit) }
  claim result == earliest_best(candidates_so_far())?.chains

  // It stops as soon as it has tried enough, and no sooner.
  claim before Finder.attempt(_) { not has_tried_enough(effort) }
  claim has_tried_enough(effort)

  graphs = Graphs.new(problem)
  pieces = Pieces.new(problem)
  seed = rng.next()
  var finder = Finder {
    limit,
    unlimited: Search.new(graphs, pieces, seed),
    packing_seeds: random.stream(seed, 1),
  }

  var best: Found? = none, successes = 0
  for number in 0..effort.attempts {
    invariant Finder.attempt.calls.size == number and candidates_so_far().size == successes
    invariant best == earliest_best(candidates_so_far()) and is_from_nothing(best)
    invariant finder.limit == limit and keeps_limit(best, limit)
    invariant number == effort.attempts or not has_tried_enough(effort)

    if finder.attempt(is_careful_attempt(number), effort, edit rng) is some(found) {
      successes += 1
      is_perfect = found.score.longest <= 1
      prove would_replace(found.score, best) != is_no_worse(best, lengths_of(found.chains))
      best = better_of(best, found)
      prove best == earliest_best(candidates_so_far())
      if is_perfect or successes >= effort.candidates { break }
    }

    finder.unlimited.renew_numbers(edit rng)
  }

  (try best).chains
}

// What each attempt that succeeded found, in order.
spec fn candidates_so_far() -> [Found] { Finder.attempt.calls.filter_map(call => try call.result) }

spec fn has_tried_enough(effort: Effort) -> Bool {
  Finder.attempt.calls.size >= effort.attempts
    or candidates_so_far().size >= max(effort.candidates, 1)
    or candidates_so_far().any(found => found.chains.all(chain => chain.size <= 1))
}

spec fn earliest_best(candidates: [Found]) -> Found? {
  // Nothing that was found is better, and a search that found something never ends with nothing.
  claim every candidate in candidates { is_no_worse(result, lengths_of(candidate.chains)) }

  latest = candidates.last() else return none
  earlier = earliest_best(candidates[..candidates.size - 1])
  if is_no_worse(earlier, lengths_of(latest.chains)) { earlier } else { latest }
}

// All that's carried from one attempt to the next.
//
// One search knows nothing of the limit, so a limit can't cost an embedding that's within it. But
// that search is content with any pieces of the host that the design fits in, however long the
// chains are there. Once it has come out over the limit, a strict one tries other pieces beside it.
type Finder {
  limit: Size?,
  unlimited: Search,
  strict: StrictSearch? = none,
  // If both fail, the design's pieces are packed. Each attempt draws a seed for that, needed or
  // not.
  packing_seeds: random.Rng,
}
  claim if @strict is some(strict) { strict.search.limit == @limit }

// It draws its own numbers, so that it can't change what the unlimited search finds.
type StrictSearch { search: Search, rng: random.Rng }

fn Finder.attempt(edit self, is_careful: Bool, effort: Effort, edit rng: random.Rng) -> Found? {
  claim keeps_limit(result, @limit) and is_from_nothing(result)
  claim @limit == old @limit

  // Whatever either search finds within the limit is passed on.
  claim every Search.make_starts returned outcome {
    if outcome is some(found) and are_within(found.chains, @limit) { result == found }
  }

  var packing_rng = random.new(@packing_seeds.next())

  // The strict search begins by making this attempt again, so that its first starts are those that
  // the roomiest pieces would get with no others beside them.
  fork = StrictSearch { search: Search { ..@unlimited, limit: @limit }, rng: copy rng }
  if @unlimited.make_starts(is_careful, effort, edit rng) is some(found) {
    if fitted(@unlimited.graphs, found, @limit) is some(short) { return short }
    if @strict is none and @unlimited.pieces.host.size > 1 { @strict = fork }
  }

  if edit @strict is some(strict) {
    strict.search.renew_numbers(edit strict.rng)
    if strict.search.make_starts(is_careful, effort, edit strict.rng) is some(found) {
      return found
    }
  }

  packed = start_packed(@unlimited.graphs, @unlimited.pieces, effort, edit packing_rng)
  fitted(@unlimited.graphs, packed, @limit)
}

// Chooses the pieces of the host to start in, and learns from how the earlier starts there went.
type Search {
  graphs: read Graphs,
  pieces: read Pieces,
  // A start only succeeds if its chains are within this.
  limit: Size? = none,
  roomiest: List<Int>?,
  seed: u64,
  renewals: Int = 0,
  has_refined: Bool = false,
  // Second starts draw their own numbers, so that they can't change what the first starts find.
  second_rng: random.Rng,
  // How the homes that were last drawn turned out.
  placements: List<Placement> = [],
  // If the last second start succeeded, its homes. A fresh draw would seldom do as well.
  good_homes: List<Int>? = none,
}

fn Search.new(graphs: Graphs, pieces: Pieces, seed: u64) -> Search {
  roomiest = plan.roomiest_homes(pieces.wanted, pieces.host)
  Search { graphs, pieces, roomiest, seed, second_rng: random.new(seed) }
}

// What comes next mustn't depend on how many numbers the last attempt spent on refining, or more
// refinements could give a worse result.
fn Search.renew_numbers(edit self, edit rng: random.Rng) {
  if not @has_refined { return }

  @has_refined = false
  @renewals += 1
  rng = random.stream(@seed, 2 * @renewals)
  @second_rng = random.stream(@seed, 2 * @renewals + 1)
}

// Makes a start in the roomiest pieces of the host, and if that fails, a second one in others.
fn Search.make_starts(edit self, is_careful: Bool, effort: Effort, edit rng: random.Rng) -> Found? {
  claim keeps_limit(result, @limit) and is_from_nothing(result)
  claim @limit == old @limit

  var first_placements = List<Placement>()
  if @roomiest is some(homes) {
    start = Start.run(@graphs, @pieces, homes, is_careful, effort, edit rng)
    @has_refined = start.best is not none
    if fitted(@graphs, start.best, @limit) is some(best) { return best }
    first_placements = start.placements_in(homes, @limit)
  }

  // The host pieces with the most room may have the wrong shape, so others get a second start.
  homes = @good_homes.take()
    else try plan.next_homes(@pieces.wanted, @pieces.host, @placements, edit @second_rng)
  @placements = if @roomiest == homes {
    first_placements  // These homes have just been tried.
  } else {
    start = Start.run(@graphs, @pieces, homes, is_careful, effort, edit @second_rng)
    if fitted(@graphs, start.best, @limit) is some(best) {
      @has_refined = true
      @good_homes = homes
      return best
    }

    start.placements_in(homes, @limit)
  }

  none
}

// What was found, if it's within the limit or can be squeezed into it.
fn fitted(graphs: Graphs, found: Found?, limit: Size?) -> Found? {
  claim keeps_limit(result, limit) and if is_from_nothing(found) { is_from_nothing(result) }
  claim if found is some(best) and are_within(best.chains, limit) { result == best }

  best = try found
  most = limit else return best
  if best.score.longest <= most { return best }

  no_pins = List.filled(best.chains.size, false)
  Found.new(try squeezed(graphs.wanted, graphs.host, best.chains, no_pins, most))
}
