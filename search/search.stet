// Looks for an embedding. Chains may overlap at first, and are torn out and grown again until they
// don't. Nothing here is trusted: the checker has to accept the chains that it returns.

part repair, mend, pack

import random
import ../given
import ../problem { Problem }
import ../rules { are_ascending, are_within }
import ./damage { Damage }
import ./graphs { Graphs, Pieces }
import ./ground { Ground }
import ./layout { Saved }
import ./length { is_within }
import ./plan { Stay }
import ./score {
  Found, Score, better_of, is_counted, is_from_nothing, is_no_worse, keeps_limit, lengths_of,
  longest_of, would_replace,
}
import ./squeeze { squeezed }
import ./workspace { Workspace, shuffled }

// How hard to try. In one round, each chain is torn out and grown again once.
pub data Effort {
  // The most times to try from nothing. In a host of several pieces, an attempt may make a second
  // start in other pieces.
  attempts: Size = 6,
  // How many rounds an attempt gets, to be rid of its overlaps.
  untangling_rounds: Size = 300,
  // How many rounds are then spent on shortening the chains, with no overlaps allowed.
  shortening_rounds: Size = 30,
  // How many more times to let the chains overlap, and then untangle and shorten them again. That
  // lets them pass each other, which shortening alone can't.
  refinements: Size = 2,
  // How many attempts have to succeed before the search stops and returns the best. 0 is like 1.
  candidates: Size = 3,
}

pub fn find_chains(
  problem: Problem,
  edit rng: random.Rng,
  effort: Effort,
  limit: Size?,
) -> List<List<Int>>? {
  claim if result is some(chains) { are_ascending(chains) and are_within(chains, limit) }
  claim result == earliest_best(candidates_so_far())?.chains

  // It stops as soon as it has tried enough, and no sooner.
  claim before Searches.attempt(_) { not has_tried_enough(effort) }
  claim has_tried_enough(effort)

  graphs = Graphs.new(problem)
  pieces = Pieces.new(problem)
  seed = rng.next()
  var searches = Searches {
    limit,
    plain: Search.new(graphs, pieces, seed),
    packing_seeds: random.stream(seed, 1),
  }

  var best: Found? = none, successes = 0
  for number in 0..effort.attempts {
    invariant Searches.attempt.calls.size == number and candidates_so_far().size == successes
    invariant best == earliest_best(candidates_so_far()) and is_from_nothing(best)
    invariant searches.limit == limit and keeps_limit(best, limit)
    invariant number == effort.attempts or not has_tried_enough(effort)

    if searches.attempt(is_careful: number % 2 == 1, effort, edit rng) is some(found) {
      successes += 1
      is_perfect = found.score.longest <= 1
      best = better_of(best, found)
      if is_perfect or successes >= effort.candidates { break }
    }

    searches.plain.renew_numbers(edit rng)
  }

  (try best).chains
}

// What each attempt that succeeded found, in order.
spec fn candidates_so_far() -> [Found] {
  Searches.attempt.calls.filter_map(call => try call.result)
}

spec fn has_tried_enough(effort: Effort) -> Bool {
  Searches.attempt.calls.size >= effort.attempts
    or candidates_so_far().size >= max(effort.candidates, 1)
    or candidates_so_far().any(found => found.chains.all(chain => chain.size <= 1))
}

spec fn earliest_best(candidates: [Found]) -> Found? {
  // Nothing that was found is better, and a search that found something never ends with nothing.
  claim every candidate in candidates { is_no_worse(result, lengths_of(candidate.chains)) }

  latest = candidates.last() else return none
  earlier = earliest_best(candidates[..candidates.size - 1])
  if is_no_worse(earlier, lengths_of(latest.chains)) { earlier } else { latest }
}

// The plain search knows nothing of the limit, so a limit can't cost an embedding that's within it.
// But that search is content with any pieces of the host that the design fits in, however long the
// chains are there. Once it has come out over the limit, a strict one tries other pieces beside it.
type Searches {
  limit: Size?,
  plain: Search,
  strict: (Search, random.Rng)? = none,
  // If both fail, the design's pieces are packed. Each attempt draws a seed for that, needed or
  // not.
  packing_seeds: random.Rng,
}
  claim if @strict is some((search, _)) { search.limit == @limit }

fn Searches.attempt(edit self, is_careful: Bool, effort: Effort, edit rng: random.Rng) -> Found? {
  claim keeps_limit(result, @limit) and is_from_nothing(result)
  claim @limit == old @limit

  // Whatever either search finds within the limit is passed on.
  claim every Search.attempt returned outcome {
    if outcome is some(found) and are_within(found.chains, @limit) { result == found }
  }

  var packing_rng = random.new(@packing_seeds.next())

  // The strict search begins by making this attempt again, so that its first starts are those that
  // the roomiest pieces would get with no others beside them.
  fork = (Search { ..@plain, limit: @limit }, copy rng)
  if @plain.attempt(is_careful, effort, edit rng) is some(found) {
    if fitted(@plain.graphs, found, @limit) is some(short) { return short }
    if @strict is none and @plain.pieces.host.size > 1 { @strict = fork }
  }

  if edit @strict is some(strict) {
    strict.0.renew_numbers(edit strict.1)
    if strict.0.attempt(is_careful, effort, edit strict.1) is some(found) { return found }
  }

  fitted(
    @plain.graphs,
    start_packed(@plain.graphs, @plain.pieces, effort, edit packing_rng),
    @limit,
  )
}

// A design in one piece has no need of this, since its careful start is much the same.
fn start_packed(graphs: Graphs, pieces: Pieces, effort: Effort, edit rng: random.Rng) -> Found? {
  if pieces.wanted.size < 2 { return none }

  sweep = sweep_of(pieces.host)
  chains = try pack(graphs, pieces.wanted, sweep, effort.untangling_rounds, edit rng)
  var attempt = Attempt.new(graphs, pieces, edit rng)
  attempt.work.layout.restore(chains)
  attempt.improve(effort, edit rng)
  attempt.best
}

// What's carried from one attempt to the next.
type Search {
  graphs: read Graphs,
  pieces: read Pieces,
  // A start only succeeds if its chains are within this.
  limit: Size? = none,
  roomiest: List<Int>?,
  seed: u64,
  renewals: Int = 0,
  has_refined: Bool = false,
  // Second starts draw their own numbers, so that they can't change what the first starts find.
  second_rng: random.Rng,
  // How the homes that were last drawn turned out.
  stays: List<Stay> = [],
  // If the last second start succeeded, its homes. A fresh draw would seldom do as well.
  good_homes: List<Int>? = none,
}

fn Search.new(graphs: Graphs, pieces: Pieces, seed: u64) -> Search {
  roomiest = plan.roomiest_homes(pieces.wanted, pieces.host)
  Search { graphs, pieces, roomiest, seed, second_rng: random.new(seed) }
}

// What comes next mustn't depend on how many numbers the last attempt spent on refining, or more
// refinements could give a worse result.
fn Search.renew_numbers(edit self, edit rng: random.Rng) {
  if not @has_refined { return }

  @has_refined = false
  @renewals += 1
  rng = random.stream(@seed, 2 * @renewals)
  @second_rng = random.stream(@seed, 2 * @renewals + 1)
}

// Makes a start in the roomiest pieces of the host, and if that fails, a second one in others.
fn Search.attempt(edit self, is_careful: Bool, effort: Effort, edit rng: random.Rng) -> Found? {
  claim keeps_limit(result, @limit) and is_from_nothing(result)
  claim @limit == old @limit

  var first_stays = List<Stay>()
  if @roomiest is some(homes) {
    attempt = Attempt.run(@graphs, @pieces, homes, is_careful, effort, edit rng)
    @has_refined = attempt.best is not none
    if fitted(@graphs, attempt.best, @limit) is some(best) { return best }
    first_stays = attempt.stays_in(homes, @limit)
  }

  // The host pieces with the most room may have the wrong shape, so others get a second start.
  homes = @good_homes.take()
    else try plan.next_homes(@pieces.wanted, @pieces.host, @stays, edit @second_rng)
  @stays = if @roomiest == homes {
    first_stays  // These homes have just been tried.
  } else {
    attempt = Attempt.run(@graphs, @pieces, homes, is_careful, effort, edit @second_rng)
    if fitted(@graphs, attempt.best, @limit) is some(best) {
      @has_refined = true
      @good_homes = homes
      return best
    }

    attempt.stays_in(homes, @limit)
  }

  none
}

// What was found, if it's within the limit or can be squeezed into it.
fn fitted(graphs: Graphs, found: Found?, limit: Size?) -> Found? {
  claim keeps_limit(result, limit) and if is_from_nothing(found) { is_from_nothing(result) }
  claim if found is some(best) and are_within(best.chains, limit) { result == best }

  best = try found
  most = limit else return best
  if best.score.longest <= most { return best }

  no_pins = List.filled(best.chains.size, false)
  Found.new(try squeezed(graphs.wanted, graphs.host, best.chains, no_pins, most))
}

pub type Attempt {
  pub work: Workspace,
  pieces: read Pieces,
  // The wanted nodes that have edges. The others take whatever host nodes are left at the end.
  owners: List<Int>,
  best: Found? = none,
}
  claim is_from_nothing(@best)

spec fn is_kept_or_beaten(before: Found?, after: Found?) -> Bool {
  if before is some(earlier) { is_no_worse(after, lengths_of(earlier.chains)) }
}

pub fn Attempt.new(graphs: Graphs, pieces: Pieces, edit rng: random.Rng) -> Attempt {
  Attempt {
    work: Workspace.new(graphs, edit rng),
    pieces,
    owners: pieces.wanted.flat_map(piece => piece),
  }
}

// Starts from nothing, with each wanted piece in the host piece that's its home.
fn Attempt.run(
  graphs: Graphs,
  pieces: Pieces,
  homes: [Int],
  is_careful: Bool,
  effort: Effort,
  edit rng: random.Rng,
) -> Attempt {
  var attempt = Attempt.new(graphs, pieces, edit rng)
  attempt.place(homes, is_careful, edit rng)
  attempt.improve(effort, edit rng)
  attempt
}

// How each wanted piece fared in its home.
fn Attempt.stays_in(self, homes: [Int], limit: Size?) -> List<Stay> {
  List.filled_by(homes.size, index => Stay {
    home: homes[index],
    is_tangled: @pieces.wanted[index].any(owner => @work.layout.is_tangled(owner, limit)),
  })
}

// Grows every chain for the first time.
//
// Letting chains overlap from the start suits most designs. A long, thin one does better with a
// careful start: it may only fit if its end is at an end of the host, and once it has crossed
// itself in a flat host, regrowing one chain at a time seldom undoes the knot.
pub fn Attempt.place(edit self, homes: [Int], is_careful: Bool, edit rng: random.Rng) {
  for index, piece in @pieces.wanted {
    home = @pieces.host[homes[index]]
    (first, node) = if is_careful and index == 0 {
      (piece[piece.size - 1], home[home.size - 1])
    } else {
      (piece[rng.below(piece.size)], @work.starting_node(home, edit rng))
    }

    @work.layout.add(first, node, attached_to: none)
    order = plan.growing_order(@work.graphs.wanted, first, edit rng)
    placed = if is_careful { @work.grow_apart(order, edit rng) } else { 1 }
    for owner in order[placed..] { @work.grow(owner, edit rng) }
  }
}

fn Attempt.improve(edit self, effort: Effort, edit rng: random.Rng) {
  claim is_kept_or_beaten(old @best, @best)

  for pass in 0..=effort.refinements {
    if pass > 0 {
      @work.prices.ease()
      for owner in shuffled(@owners, edit rng) { @work.regrow(owner, edit rng) }
    }

    if not @work.untangle(@owners, effort.untangling_rounds, edit rng) { return }
    @shorten(effort.shortening_rounds, edit rng)
    if @is_perfect() { return }
  }
}

// Whether each chain is a single node.
fn Attempt.is_perfect(self) -> Bool { @work.layout.total_size == @owners.size }

fn Attempt.shorten(edit self, rounds: Size, edit rng: random.Rng) {
  claim is_kept_or_beaten(old @best, @best) and @has_been_weighed()

  @keep_if_best()
  for round in 0..rounds {
    // A round may make things worse, so the layout is weighed after each, and not just the last.
    invariant is_kept_or_beaten(old @best, @best) and @has_been_weighed()

    if @is_perfect() { return }

    @work.shorten_each(@owners, is_early: round < rounds / 2, edit rng)
    @keep_if_best()
  }
}

// The layout is no use if it leaves too few nodes for the wanted nodes that have no edges.
fn Attempt.keep_if_best(edit self) {
  require @work.layout.overlaps == 0
  claim is_kept_or_beaten(old @best, @best) and @has_been_weighed()

  // A wanted node that has no chain yet will get a single node.
  lengths: List<Size> = @work.layout.chains.map(chain => max(chain.size(), 1))
  if not would_replace(Score.new(lengths), @best) { return }

  var spare = @work.graphs.usable.filter(node => @work.layout.is_free(node)).reversed()
  var chains = List<List<Int>>()
  for done, chain in @work.layout.chains {
    invariant lengths_of(chains) == lengths[..done]
    invariant spare.size + @work.layout.chains[..done].count(other => other.size() == 0)
      == @work.graphs.usable.count(node => @work.layout.is_free(node))

    chains.push(if chain.size() > 0 { chain.nodes().sorted() } else { [spare.pop() else return] })
  }

  @best = Found.new(chains)
}

// Whether the best is at least as good as the layout, if that has room for the nodes with no edges.
spec fn Attempt.has_been_weighed(self) -> Bool {
  @work.graphs.usable.count(node => @work.layout.is_free(node))
      < @work.layout.chains.count(chain => chain.size() == 0)
    or is_no_worse(@best, @work.layout.chains.map(chain => max(chain.size(), 1)))
}
