// What each part of the effort does, in a search and in a repair.

import embedding { Effort, Embedding, Graph, Problem, Repair, RepairOutcome, find }
import random
import ./calls { Job, cost_of, embedded, least, outcome, size_of }
import ./drawn { damaged_job, hasty_case }
import ./model
import ./shapes { chimera, complete, grid, path, ring }

// More attempts or candidates never do worse, and candidates never change the verdict -------------

// Makes the call with up to 5 attempts and 4 candidates, and compares each outcome with those that
// had one fewer. One more attempt may give another result that's just as good, if that `wins_tie`.
fn expect_effort_never_harms(
  effort: Effort,
  call: fn(Effort) -> RepairOutcome,
  wins_tie: fn(Effort, RepairOutcome, RepairOutcome) -> Bool,
) {
  outcomes = List.filled_by(6, attempts => List.filled_by(5, candidates => {
    call(Effort { ..effort, attempts, candidates })
  }))

  for attempts, row in outcomes {
    expect row[0] == row[1]
    for candidates, later in row {
      expect (later is :found(_)) == (row[1] is :found(_))
      if candidates > 0 { expect is_same_or_better(later, row[candidates - 1]) }
      if attempts > 0 {
        earlier = outcomes[attempts - 1][candidates]
        expect is_same_or_better(later, earlier)
          or wins_tie(Effort { ..effort, attempts }, later, earlier)
      }
    }
  }
}

// Whether the later outcome is the earlier one, or else a repair that's strictly better.
fn is_same_or_better(later: RepairOutcome, earlier: RepairOutcome) -> Bool {
  later == earlier or match (later, earlier) {
    (:found(new), :found(previous)) => cost_of(new) < cost_of(previous)
    (:found(_), :not_found) => true
    else => false
  }
}

// A search's outcome is compared as a repair's that lists no changes. The earliest wins every tie.
fn expect_searches_never_worsen(
  wanted: Graph,
  host: Graph,
  seed: u64,
  hasty: Effort,
  limit: Size?,
) {
  expect_effort_never_harms(
    hasty,
    effort => match outcome(wanted, host, [], seed, effort, limit) {
      :found(embedding) => {
        expect model.are_within(embedding.chains, limit)
        :found(Repair { embedding, changed: [] })
      }
      :impossible(shortage) => :impossible(shortage)
      :not_found => :not_found
    },
    (_, _, _) => false,
  )
}

test "more effort never harms a search" (seed: u64) {
  (wanted, host, hasty) = hasty_case(seed)
  effort = Effort { ..hasty, shortening_rounds: 1, refinements: 1 }
  expect_searches_never_worsen(wanted, host, seed, effort, limit: none)
}

test "more effort never harms a search under a limit" (seed: u64) {
  (wanted, host, hasty) = hasty_case(seed)
  expect_searches_never_worsen(wanted, host, seed, hasty, limit: 1 + Int(seed % 3))
}

fn expect_repairs_never_worsen(job: Job) {
  expect_effort_never_harms(
    job.effort,
    effort => {
      answer = Job { ..job, effort }.outcome()
      if answer is :found(found) { job.expect_sound(found) }
      answer
    },
    (effort, later, earlier) => Job { ..job, effort }.is_tie_won_by_search(later, earlier),
  )
}

test "more effort never harms a repair" (seed: u64) {
  expect_repairs_never_worsen(damaged_job(seed, pin_share: F64(seed % 2) * 0.2))
}

test "more effort never harms a repair under a limit" (seed: u64) {
  job = damaged_job(seed, pin_share: F64(seed % 2) * 0.2)
  expect_repairs_never_worsen(Job { ..job, limit: 1 + Int(seed / 2 % 3) })
}

test "more candidates don't trade a search from nothing for a shorter one that changes more" {
  job = damaged_job(each(60, 306, 1025, 5848, 6575), pin_share: 0.0)
  (one, three) =
    (job.with_effort(attempts: 4, candidates: 1), job.with_effort(attempts: 4, candidates: 3))
  expect cost_of(three.repaired()) <= cost_of(one.repaired())

  // Few jobs put that to the test. The repair has to come from a search from nothing, and with more
  // candidates that search has to move more chains. If either fails, the seed no longer draws such
  // a job, and needs replacing by one that does.
  expect one.searched() == :found(one.repaired().embedding)
  :found(shorter) = three.searched() else panic("more candidates lost the embedding")
  expect model.changed(job.old_chains, shorter.chains).size > one.repaired().changed.size
}

test "more candidates don't change a verdict of not found or impossible" {
  effort = Effort { candidates: each(1, 3) }
  expect outcome(complete(5), grid(4, 4), effort: effort) is :not_found
  expect outcome(complete(5), path(4), effort: effort) is :impossible(_)
}

test "with one attempt, more candidates change nothing" {
  seed = u64(each(1..=20))
  found = [1, 2, 3, 6].map(candidates => {
    embedded(complete(12), chimera(4), [], seed, Effort { attempts: 1, candidates })
  })

  expect found.all(embedding => embedding == found[0])
}

// The earliest result wins a tie ------------------------------------------------------------------

test "the earliest wins a tie, as in the README's example" {
  triangle = Graph { node_count: 3, edges: [(0, 1), (1, 2), (2, 0)] }
  host = Graph { node_count: 6, edges: [(0, 1), (1, 2), (3, 4), (4, 5), (0, 3), (1, 4), (2, 5)] }
  expect embedded(triangle, host, [5])
    == Embedding { chains: [[3, 4], [1], [0]], links: [(4, 1), (1, 0), (0, 3)] }
}

// One more attempt may let the search from nothing succeed. That's made before the repair's later
// attempts, so it wins a tie with them.
fn Job.is_tie_won_by_search(self, later: RepairOutcome, earlier: RepairOutcome) -> Bool {
  (:found(new), :found(previous)) = (later, earlier) else return false
  cost_of(new) == cost_of(previous)
    and @with_effort(@effort.attempts, candidates: 1).searched() == :found(new.embedding)
}

test "a search from nothing wins a tie with a later attempt" {
  job = damaged_job(5_148_350, pin_share: 0.0)
  more = Job { ..job, effort: Effort { ..job.effort, attempts: 4 } }
  earlier = Job { ..job, effort: Effort { ..job.effort, attempts: 3 } }.outcome()
  expect more.outcome() != earlier and more.is_tie_won_by_search(more.outcome(), earlier)
}

// More effort gives shorter chains and fewer changes ----------------------------------------------

test "more candidates sometimes give shorter chains, and never longer ones" {
  set_time_limit(120s)

  var has_fallen = false
  for seed in 1..=20 {
    sizes = [1, 2, 3, 6].map(candidates => {
      size_of(embedded(complete(12), chimera(4), [], u64(seed), Effort { candidates }))
    })

    expect sizes[0] >= sizes[1] >= sizes[2] >= sizes[3]
    if sizes[3] < sizes[0] { has_fallen = true }
  }

  expect has_fallen
}

test "an unlucky attempt doesn't leave a grid with long chains in a larger grid" {
  expect size_of(embedded(grid(10, 10), grid(40, 40), seed: u64(each(1..=20)))).0 <= 3
}

test "shortening shortens, and refining never gives a worse result" {
  seed: u64 = each(1, 2, 3)
  candidates: Size = each(1, 3)
  sizes = [(0, 0), (30, 0), (30, 2)].map(((shortening_rounds, refinements)) => {
    effort = Effort { shortening_rounds, refinements, candidates }
    size_of(embedded(complete(12), chimera(4), [], seed, effort))
  })

  expect sizes[0] >= sizes[1] >= sizes[2]

  // The best of several may have nothing left to shorten.
  if candidates == 1 { expect sizes[0] > sizes[1] }
}

test "each rise in refinements gives shorter chains overall, and never longer ones" {
  candidates: Size = each(1, 3)
  var totals = List<(Int, Int)>(), previous = List<(Int, Int)>()
  for refinements in [0, 1, 2, 8] {
    sizes = List.filled_by(8, seed => {
      size_of(embedded(grid(5, 5), chimera(4), [], u64(seed), Effort { refinements, candidates }))
    })

    for seed, before in previous { expect sizes[seed] <= before }
    total = (sizes.sum(size => size.0), sizes.sum(size => size.1))
    if totals.last() is some(before) { expect total < before }
    totals.push(total)
    previous = sizes
  }

  // It's the longest chains that get shorter, and not just the number of nodes.
  expect totals[3].0 < totals[0].0
}

test "more shortening rounds give shorter chains overall" {
  candidates: Size = each(1, 3)
  totals = [0, 2, 30].map(shortening_rounds => {
    effort = Effort { shortening_rounds, refinements: 0, candidates }
    found = List.filled_by(4, seed => embedded(complete(12), chimera(5), [], u64(seed), effort))
    found.sum(embedding => size_of(embedding).1)
  })

  expect totals[0] > totals[1] > totals[2]
}

test "more candidates sometimes change fewer chains" {
  host = chimera(5)
  old_chains = Job { wanted: grid(6, 6), old_chains: [], host }.repaired().embedding.chains
  unusable = List.filled_by(23, i => 9 * i)
  totals = [1, 4].map(
    candidates => List
      .filled_by(4, seed => {
        Job {
          wanted: grid(6, 6),
          old_chains,
          host,
          unusable,
          seed: u64(seed),
          effort: Effort { candidates },
        }.repaired().changed.size
      })
      .sum()
  )

  expect totals[1] < totals[0]
}

test "a changed chain gets shorter with shortening rounds" {
  host = chimera(5)
  old_chains = Job { wanted: complete(10), old_chains: [], host }.repaired().embedding.chains
  totals = [0, 30].map(
    shortening_rounds => List
      .filled_by(8, seed => {
        effort = Effort { ..least, shortening_rounds }
        cost_of(
          Job { wanted: complete(11), old_chains, host, seed: u64(seed), effort }.repaired()
        ).2
      })
      .sum()
  )

  expect totals[1] < totals[0]
}

// The effort is spent as it says, and no more of it than can help ---------------------------------

test "the default effort is the one in the README" {
  expect Effort {} == Effort {
    attempts: 6,
    untangling_rounds: 300,
    shortening_rounds: 30,
    refinements: 2,
    candidates: 3,
  }
}

// The next random number after a search, which shows whether it did the same work as another.
fn number_after(wanted: Graph, effort: Effort) -> u64 {
  var rng = random.new(1)
  _ = find(Problem.new(wanted, grid(4, 4)), edit rng, effort)
  rng.next()
}

test "effort beyond the default is really spent" {
  // The first design doesn't fit, and the second can't have chains of just one node.
  (wanted, more) = each(
    (complete(5), Effort { attempts: 7 }),
    (complete(5), Effort { untangling_rounds: 301 }),
    (ring(3), Effort { shortening_rounds: 31 }),
    (ring(3), Effort { refinements: 3 }),
    (ring(3), Effort { candidates: 4 }),
  )
  expect number_after(wanted, more) != number_after(wanted, Effort {})
}

test "an attempt gives up when its untangling rounds run out" {
  seed: u64 = each(1, 2, 3)
  hasty = Effort { attempts: 1, untangling_rounds: 1 }
  expect outcome(complete(12), chimera(4), [], seed, hasty) is :not_found
  _ = embedded(complete(12), chimera(4), [], seed, Effort { attempts: 1 })
}

test "with one candidate, the first attempt that succeeds is the last" {
  seed: u64 = each(1, 2, 3)
  first = embedded(complete(8), chimera(3), [], seed, Effort { attempts: 1 })
  expect embedded(complete(8), chimera(3), [], seed, Effort { attempts: 20, candidates: 1 })
    == first
}

test "one candidate, or none, gives the first embedding that's found, however long its chains" {
  (seed, longest) = each((1, 2), (4, 19), (16, 23))
  found = embedded(grid(10, 10), grid(40, 40), [], u64(seed), Effort { candidates: 1 })
  expect size_of(found).0 == longest
  expect embedded(grid(10, 10), grid(40, 40), [], u64(seed), Effort { candidates: 0 }) == found
}

test "giving up takes no more work with more candidates" {
  expect number_after(complete(5), Effort { candidates: 6 })
    == number_after(complete(5), Effort { candidates: 1 })
}

test "no more effort is spent once every chain is a single node" {
  one_pass = Effort { attempts: 1, candidates: 1, refinements: 0 }
  expect number_after(path(2), Effort {}) == number_after(path(2), one_pass)

  found = embedded(path(2), grid(4, 4))
  expect size_of(found) == (1, 2)

  billion = 1_000_000_000
  endless = Effort { attempts: billion, candidates: billion, refinements: billion }
  expect embedded(path(2), grid(4, 4), effort: endless) == found
}

test "no more effort is spent once each chain that had to change is a single node" {
  billion = 1_000_000_000
  effort = Effort { attempts: billion, candidates: billion, refinements: billion }
  expect Job { wanted: path(3), old_chains: [[], [1]], effort }.repaired().changed == [0, 2]
  expect Job { wanted: path(2), old_chains: [[0], [8]], effort }.repaired().changed.size == 1
}
