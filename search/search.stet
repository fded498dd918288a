// Looks for an embedding. Chains may overlap at first, and are torn out and grown again until they
// don't. Nothing here is trusted: the checker has to accept the chains that it returns.

part repair, mend, pack

import random
import ../given
import ../pieces { pieces_of }
import ../problem { Problem }
import ../rules { are_ascending, are_within }
import ./damage { Damage }
import ./ground { Ground }
import ./layout { Layout, Saved }
import ./length { is_within }
import ./plan { Stay }
import ./prices { Prices, budget_for }
import ./router { Router }
import ./squeeze { squeezed }

// A careful start takes about as long as this many rounds, at most.
const careful_steps_per_chain = 50

// How hard to try. In one round, each chain is torn out and grown again once.
pub data Effort {
  // The most times to try from nothing. In a host of several pieces, an attempt may make a second
  // start in other pieces.
  attempts: Size = 6,
  // How many rounds an attempt gets, to be rid of its overlaps.
  untangling_rounds: Size = 300,
  // How many rounds are then spent on shortening the chains, with no overlaps allowed.
  shortening_rounds: Size = 30,
  // How many more times to let the chains overlap, and then untangle and shorten them again. That
  // lets them pass each other, which shortening alone can't.
  refinements: Size = 2,
  // How many attempts have to succeed before the search stops and returns the best. 0 is like 1.
  candidates: Size = 3,
}

// The problem, in the form that the search reads fastest.
type Graphs {
  wanted: List<List<Int>>,
  host: List<List<Int>>,
  // These leave out nodes that have no edges.
  wanted_pieces: List<List<Int>> = [],
  host_pieces: List<List<Int>> = [],
  usable: List<Int>,
}

fn Graphs.new(problem: Problem) -> Graphs {
  var graphs = Graphs.without_pieces(problem)
  graphs.wanted_pieces = pieces_of(problem.wanted_neighbors).filter(piece => piece.size > 1)
  graphs.host_pieces = pieces_of(problem.host_neighbors).filter(piece => piece.size > 1)
  graphs
}

// A repair has no use for the pieces, since the chains that it keeps divide them further.
fn Graphs.without_pieces(problem: Problem) -> Graphs {
  wanted = problem.wanted_neighbors.map(neighbors => neighbors.keys())
  host = problem.host_neighbors.map(neighbors => neighbors.keys())
  usable = List.filled_by(host.size, node => node).filter(node => problem.is_usable(node))
  Graphs { wanted, host, usable }
}

pub fn find_chains(
  problem: Problem,
  edit rng: random.Rng,
  effort: Effort,
  limit: Size?,
) -> List<List<Int>>? {
  claim if result is some(chains) { are_ascending(chains) and are_within(chains, limit) }
  claim result == earliest_best(candidates_so_far())?.chains

  // It stops as soon as it has tried enough, and no sooner.
  claim before Searches.attempt(_) { not has_tried_enough(effort) }
  claim has_tried_enough(effort)

  graphs = Graphs.new(problem)
  seed = rng.next()
  var searches = Searches {
    limit,
    plain: Search.new(graphs, seed),
    packing_seeds: random.stream(seed, 1),
  }

  var best: Best? = none, successes = 0
  for number in 0..effort.attempts {
    invariant Searches.attempt.calls.size == number and candidates_so_far().size == successes
    invariant best == earliest_best(candidates_so_far())
    invariant searches.limit == limit and if best is some(kept) { are_within(kept.chains, limit) }
    invariant number == effort.attempts or not has_tried_enough(effort)

    if searches.attempt(is_careful: number % 2 == 1, effort, edit rng) is some(found) {
      successes += 1
      is_perfect = found.size.0 <= 1
      if not (best is some(kept) and kept.size <= found.size) { best = found }
      if is_perfect or successes >= effort.candidates { break }
    }

    searches.plain.renew_numbers(edit rng)
  }

  (try best).chains
}

// What each attempt that succeeded found, in order.
spec fn candidates_so_far() -> [Best] { Searches.attempt.calls.filter_map(call => try call.result) }

spec fn has_tried_enough(effort: Effort) -> Bool {
  Searches.attempt.calls.size >= effort.attempts
    or candidates_so_far().size >= max(effort.candidates, 1)
    or candidates_so_far().any(found => found.chains.all(chain => chain.size <= 1))
}

spec fn earliest_best(candidates: [Best]) -> Best? {
  // Nothing that was found is better, and a search that found something never ends with nothing.
  claim every candidate in candidates { is_no_worse(result, lengths_of(candidate.chains)) }

  latest = candidates.last() else return none
  earlier = earliest_best(candidates[..candidates.size - 1])
  if is_no_worse(earlier, lengths_of(latest.chains)) { earlier } else { latest }
}

// The plain search knows nothing of the limit, so a limit can't cost an embedding that's within it.
// But that search is content with any pieces of the host that the design fits in, however long the
// chains are there. Once it has come out over the limit, a strict one tries other pieces beside it.
type Searches {
  limit: Size?,
  plain: Search,
  strict: (Search, random.Rng)? = none,
  // If both fail, the design's pieces are packed. Each attempt draws a seed for that, needed or
  // not.
  packing_seeds: random.Rng,
}
  claim if @strict is some((search, _)) { search.limit == @limit }

fn Searches.attempt(edit self, is_careful: Bool, effort: Effort, edit rng: random.Rng) -> Best? {
  claim if result is some(found) { are_within(found.chains, @limit) }
  claim @limit == old @limit

  // Whatever either search finds within the limit is passed on.
  claim every Search.attempt returned outcome {
    if outcome is some(found) and are_within(found.chains, @limit) { result == found }
  }

  var packing_rng = random.new(@packing_seeds.next())

  // The strict search begins by making this attempt again, so that its first starts are those that
  // the roomiest pieces would get with no others beside them.
  fork = (Search { ..@plain, limit: @limit }, copy rng)
  if @plain.attempt(is_careful, effort, edit rng) is some(found) {
    if fitted(@plain.graphs, found, @limit) is some(short) { return short }
    if @strict is none and @plain.graphs.host_pieces.size > 1 { @strict = fork }
  }

  if edit @strict is some(strict) {
    strict.0.renew_numbers(edit strict.1)
    if strict.0.attempt(is_careful, effort, edit strict.1) is some(found) { return found }
  }

  fitted(@plain.graphs, start_packed(@plain.graphs, effort, edit packing_rng), @limit)
}

// A design in one piece has no need of this, since its careful start is much the same.
fn start_packed(graphs: Graphs, effort: Effort, edit rng: random.Rng) -> Best? {
  if graphs.wanted_pieces.size < 2 { return none }

  sweep = sweep_of(graphs.host_pieces)
  chains = try pack(graphs, graphs.wanted_pieces, sweep, effort.untangling_rounds, edit rng)
  var attempt = Attempt.new(graphs, edit rng)
  attempt.layout.restore(chains)
  attempt.improve(effort, edit rng)
  attempt.best
}

// What's carried from one attempt to the next.
type Search {
  graphs: read Graphs,
  // A start only succeeds if its chains are within this.
  limit: Size? = none,
  roomiest: List<Int>?,
  seed: u64,
  renewals: Int = 0,
  has_refined: Bool = false,
  // Second starts draw their own numbers, so that they can't change what the first starts find.
  second_rng: random.Rng,
  // How the homes that were last drawn turned out.
  stays: List<Stay> = [],
  // If the last second start succeeded, its homes. A fresh draw would seldom do as well.
  good_homes: List<Int>? = none,
}

fn Search.new(graphs: Graphs, seed: u64) -> Search {
  roomiest = plan.roomiest_homes(graphs.wanted_pieces, graphs.host_pieces)
  Search { graphs, roomiest, seed, second_rng: random.new(seed) }
}

// What comes next mustn't depend on how many numbers the last attempt spent on refining, or more
// refinements could give a worse result.
fn Search.renew_numbers(edit self, edit rng: random.Rng) {
  if not @has_refined { return }

  @has_refined = false
  @renewals += 1
  rng = random.stream(@seed, 2 * @renewals)
  @second_rng = random.stream(@seed, 2 * @renewals + 1)
}

// Makes a start in the roomiest pieces of the host, and if that fails, a second one in others.
fn Search.attempt(edit self, is_careful: Bool, effort: Effort, edit rng: random.Rng) -> Best? {
  claim if result is some(found) { are_within(found.chains, @limit) }
  claim @limit == old @limit

  var first_stays = List<Stay>()
  if @roomiest is some(homes) {
    attempt = Attempt.run(@graphs, homes, is_careful, effort, edit rng)
    @has_refined = attempt.best is not none
    if fitted(@graphs, attempt.best, @limit) is some(best) { return best }
    first_stays = attempt.stays_in(homes, @limit)
  }

  // The host pieces with the most room may have the wrong shape, so others get a second start.
  homes = @good_homes.take()
    else try plan.next_homes(@graphs.wanted_pieces, @graphs.host_pieces, @stays, edit @second_rng)
  @stays = if @roomiest == homes {
    first_stays  // These homes have just been tried.
  } else {
    attempt = Attempt.run(@graphs, homes, is_careful, effort, edit @second_rng)
    if fitted(@graphs, attempt.best, @limit) is some(best) {
      @has_refined = true
      @good_homes = homes
      return best
    }

    attempt.stays_in(homes, @limit)
  }

  none
}

// What was found, if it's within the limit or can be squeezed into it.
fn fitted(graphs: Graphs, found: Best?, limit: Size?) -> Best? {
  claim if result is some(short) { are_within(short.chains, limit) }
  claim if found is some(best) and are_within(best.chains, limit) { result == best }

  best = try found
  most = limit else return best
  if best.size.0 <= most { return best }

  no_pins = List.filled(best.chains.size, false)
  chains = try squeezed(graphs.wanted, graphs.host, best.chains, no_pins, most)
  lengths = chains.map(chain => chain.size)
  Best { size: (lengths.max() else 0, lengths.sum()), chains }
}

type Attempt {
  graphs: read Graphs,
  layout: Layout,
  router: Router,
  prices: Prices,
  // For the steps in which chains may only take free nodes.
  free_prices: Prices,
  // The wanted nodes that have edges. The others take whatever host nodes are left at the end.
  owners: List<Int>,
  best: Best? = none,
}

// Chains that don't overlap. The size is that of the longest and then of them all, and less is
// better.
type Best { size: (Int, Int), chains: List<List<Int>> }
  claim are_ascending(@chains)
  claim @size.0 == longest_of(lengths_of(@chains)) and @size.1 == lengths_of(@chains).sum()

spec fn lengths_of(chains: [List<Int>]) -> [Int] { chains.map(chain => chain.size) }

spec fn longest_of(lengths: [Int]) -> Int {
  claim every length in lengths { length <= result }
  claim result >= 0 and (result == 0 or lengths.has(result))

  last = lengths.last() else return 0
  max(longest_of(lengths[..lengths.size - 1]), last)
}

spec fn is_kept_or_beaten(before: Best?, after: Best?) -> Bool {
  if before is some(earlier) { is_no_worse(after, lengths_of(earlier.chains)) }
}

// Whether there's a best, and chains of these lengths wouldn't beat it. The longest chain decides,
// and the number of nodes only breaks a tie.
spec fn is_no_worse(best: Best?, lengths: [Int]) -> Bool {
  best is some(kept)
    and longest_of(lengths_of(kept.chains)) <= longest_of(lengths)
    and (longest_of(lengths_of(kept.chains)) < longest_of(lengths)
      or lengths_of(kept.chains).sum() <= lengths.sum())
}

fn Attempt.new(graphs: Graphs, edit rng: random.Rng) -> Attempt {
  Attempt {
    graphs,
    layout: Layout.new(graphs.wanted.size, graphs.host.size),
    router: Router.new(graphs.host, graphs.wanted.size),
    prices: Prices.new(graphs.host.size, edit rng),
    free_prices: Prices.without_sharing(graphs.host.size, edit rng),
    owners: graphs.wanted_pieces.flat_map(piece => piece),
  }
}

// Starts from nothing, with each wanted piece in the host piece that's its home.
fn Attempt.run(
  graphs: Graphs,
  homes: [Int],
  is_careful: Bool,
  effort: Effort,
  edit rng: random.Rng,
) -> Attempt {
  var attempt = Attempt.new(graphs, edit rng)
  attempt.place(homes, is_careful, edit rng)
  attempt.improve(effort, edit rng)
  attempt
}

// How each wanted piece fared in its home.
fn Attempt.stays_in(self, homes: [Int], limit: Size?) -> List<Stay> {
  List.filled_by(homes.size, index => Stay {
    home: homes[index],
    is_tangled: @graphs.wanted_pieces[index].any(owner => @layout.is_tangled(owner, limit)),
  })
}

// Grows every chain for the first time.
//
// Letting chains overlap from the start suits most designs. A long, thin one does better with a
// careful start: it may only fit if its end is at an end of the host, and once it has crossed
// itself in a flat host, regrowing one chain at a time seldom undoes the knot.
fn Attempt.place(edit self, homes: [Int], is_careful: Bool, edit rng: random.Rng) {
  for index, piece in @graphs.wanted_pieces {
    home = @graphs.host_pieces[homes[index]]
    (first, node) = if is_careful and index == 0 {
      (piece[piece.size - 1], home[home.size - 1])
    } else {
      (piece[rng.below(piece.size)], starting_node(@layout, home, edit rng))
    }

    @layout.add(first, node, attached_to: none)
    order = plan.growing_order(@graphs.wanted, first, edit rng)
    placed = if is_careful { @grow_apart(order, edit rng) } else { 1 }
    for owner in order[placed..] { @grow(owner, edit rng) }
  }
}

// Grows chains in order on free nodes, backing up at each dead end. The first owner has its chain
// already. Returns how many have one when the steps run out. A path may have about `reach` nodes.
fn Attempt.grow_apart(edit self, order: [Int], edit rng: random.Rng, reach: Size? = none) -> Size {
  budget = budget_for(reach else @graphs.host.size)
  var placed = 1
  for _ in 0..order.size * careful_steps_per_chain {
    if placed == order.size { break }

    @free_prices.vary(edit rng)
    neighbors = @placed_neighbors(order[placed], edit rng)
    if @router.grow(edit @layout, order[placed], neighbors, @free_prices, budget) {
      placed += 1
    } else {
      // This usually backs up by a chain or two, but now and then by enough to leave any trap.
      kept = max(placed - placed / rng.between(1, placed), 1)
      for owner in reverse order[kept..placed + 1] { @layout.tear_out(owner) }
      placed = kept
    }
  }

  placed
}

// The neighbors that have a chain, in a random order.
fn Attempt.placed_neighbors(self, owner: Int, edit rng: random.Rng) -> List<Int> {
  shuffled(@graphs.wanted[owner].filter(neighbor => @layout.chains[neighbor].size() > 0), edit rng)
}

// Returns a random node of the host piece, which is a free one if any is.
fn starting_node(layout: Layout, home: [Int], edit rng: random.Rng) -> Int {
  at = rng.below(home.size)
  home[at..].first_where(node => layout.is_free(node))
    else home[..at].first_where(node => layout.is_free(node))
    else home[at]
}

fn Attempt.improve(edit self, effort: Effort, edit rng: random.Rng) {
  claim is_kept_or_beaten(old @best, @best)

  for pass in 0..=effort.refinements {
    if pass > 0 {
      @prices.ease()
      for owner in shuffled(@owners, edit rng) { @regrow(owner, edit rng) }
    }

    if not @untangle(effort.untangling_rounds, edit rng) { return }
    @shorten(effort.shortening_rounds, edit rng)
    if @is_perfect() { return }
  }
}

// Whether each chain is a single node.
fn Attempt.is_perfect(self) -> Bool { @layout.total_size == @owners.size }

// Returns whether the overlaps were gone within that many rounds.
fn Attempt.untangle(edit self, rounds: Size, edit rng: random.Rng) -> Bool {
  for _ in 0..rounds {
    if @layout.overlaps == 0 { break }

    @prices.raise_for(@layout, @owners, edit rng)
    for owner in shuffled(@owners, edit rng) {
      @regrow(owner, edit rng)
      if @layout.overlaps == 0 { break }
    }
  }

  @layout.overlaps == 0
}

fn Attempt.regrow(edit self, owner: Int, edit rng: random.Rng) {
  @layout.tear_out(owner)
  @grow(owner, edit rng)
}

// Grows a chain to the neighbors that have one, overlapping others if it has to.
fn Attempt.grow(edit self, owner: Int, edit rng: random.Rng) {
  neighbors = @placed_neighbors(owner, edit rng)
  for neighbor in neighbors {
    @widen_if_cramped(neighbor, @graphs.wanted[neighbor].size, edit rng)
  }

  if not @router.grow(edit @layout, owner, neighbors, @prices) {
    panic("a wanted piece's chains are all in one host piece, so there's always a path")
  }
}

// Adds a node to a chain that has fewer host nodes around it than its neighbors need. Without this,
// those neighbors would stay piled on each other, as none of them gains by moving farther off.
fn Attempt.widen_if_cramped(edit self, owner: Int, needed: Size, edit rng: random.Rng) {
  chain = @layout.chains[owner]
  var border = Map<Int, Int>()  // Each node around the chain, and a member that it's next to.
  for member in chain.nodes() {
    for node in @graphs.host[member] {
      if not chain.has(node) and not @prices.is_closed(node) { border[node] = member }
    }

    if border.size >= needed { return }
  }

  node = border.keys().min_by(each_node => @prices.at(@layout, each_node) * (1.0 + rng.float()))
    else return
  @layout.add(owner, node, attached_to: border[node])
}

fn Attempt.shorten(edit self, rounds: Size, edit rng: random.Rng) {
  claim is_kept_or_beaten(old @best, @best) and @has_been_weighed()

  @keep_if_best()
  for round in 0..rounds {
    // A round may make things worse, so the layout is weighed after each, and not just the last.
    invariant is_kept_or_beaten(old @best, @best) and @has_been_weighed()

    if @is_perfect() { return }

    @shorten_each(@owners, is_early: round < rounds / 2, edit rng)
    @keep_if_best()
  }
}

// Makes one round of shortening.
fn Attempt.shorten_each(edit self, take owners: List<Int>, is_early: Bool, edit rng: random.Rng) {
  @free_prices.vary(edit rng)
  longest = @layout.longest_chain()
  for owner in shuffled(owners, edit rng) {
    // Early on, a chain may sometimes take one node more, which gets it out of dead ends.
    slack = Int(is_early and rng.below(3) == 0)
    @regrow_if_shorter(owner, slack, longest, edit rng)
  }
}

// Regrows a chain on free nodes. It's put back as it was if the layout would gain more than `slack`
// nodes, or a chain longer than `longest`.
fn Attempt.regrow_if_shorter(
  edit self,
  owner: Int,
  slack: Int,
  longest: Size,
  edit rng: random.Rng,
) {
  neighbors = shuffled(@graphs.wanted[owner], edit rng)
  affected = neighbors + [owner]
  saved = @layout.save(affected)
  allowed_size = @layout.total_size + slack
  @layout.tear_out(owner)
  budget = budget_for(allowed_size - @layout.total_size)
  is_kept = @router.grow(edit @layout, owner, neighbors, @free_prices, budget)
    and @layout.total_size <= allowed_size
    and affected.all(other => @layout.chains[other].size() <= longest)

  if not is_kept { @layout.restore(saved) }
}

// The layout is no use if it leaves too few nodes for the wanted nodes that have no edges.
fn Attempt.keep_if_best(edit self) {
  require @layout.overlaps == 0
  claim is_kept_or_beaten(old @best, @best) and @has_been_weighed()

  // A wanted node that has no chain yet will get a single node.
  lengths = @layout.chains.map(chain => max(chain.size(), 1))
  size = (lengths.max() else 0, lengths.sum())
  if @best is some(best) and best.size <= size { return }

  var spare = @graphs.usable.filter(node => @layout.is_free(node)).reversed()
  var chains = List<List<Int>>()
  for done, chain in @layout.chains {
    invariant lengths_of(chains) == lengths[..done]
    invariant spare.size + @layout.chains[..done].count(other => other.size() == 0)
      == @graphs.usable.count(node => @layout.is_free(node))

    chains.push(if chain.size() > 0 { chain.nodes().sorted() } else { [spare.pop() else return] })
  }

  @best = Best { size, chains }
}

// Whether the best is at least as good as the layout, if that has room for the nodes with no edges.
spec fn Attempt.has_been_weighed(self) -> Bool {
  @graphs.usable.count(node => @layout.is_free(node))
      < @layout.chains.count(chain => chain.size() == 0)
    or is_no_worse(@best, @layout.chains.map(chain => max(chain.size(), 1)))
}

fn shuffled(take items: List<Int>, edit rng: random.Rng) -> List<Int> {
  rng.shuffle(edit items)
  items
}
