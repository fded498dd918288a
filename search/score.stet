// How good a result is, for a search from nothing and a repair alike.

import ../given
import ../rules { are_ascending, are_within }

// Less is better, and each field only breaks a tie in those before it.
pub data Score { changes: Int, longest: Int, total: Int }

Score is Ordered

// Takes the chains' lengths, so that a layout can be scored before its chains are copied.
pub fn Score.new(lengths: [Size], changes: Int = 0) -> Score {
  claim result.changes == changes
  claim result.longest == longest_of(lengths) and result.total == lengths.sum()

  Score { changes, longest: lengths.max() else 0, total: lengths.sum() }
}

// Chains that don't overlap.
pub type Found {
  pub readonly chains: List<List<Int>>,
  // The wanted nodes whose old chains a repair has changed. A search from nothing has none.
  pub readonly changed: List<Int>,
  pub readonly score: Score,
}
  claim are_ascending(@chains) and @score.changes == @changed.size
  claim @score.longest == longest_of(lengths_of(@chains))
  claim @score.total == lengths_of(@chains).sum()

pub fn Found.new(take chains: List<List<Int>>, take changed: List<Int> = []) -> Found {
  proved require are_ascending(chains)
  claim result.chains == old chains and result.changed == old changed

  score = Score.new(chains.map(chain => chain.size), changed.size)
  Found { chains, changed, score }
}

pub fn Found.by_repair(old_chains: [List<Int>], take chains: List<List<Int>>) -> Found {
  proved require are_ascending(chains)
  claim result.chains == old chains and is_counted(result, old_chains)

  changed = given.changes(old_chains, chains)
  Found.new(chains, changed)
}

// The earlier wins a tie.
pub fn would_replace(score: Score, earlier: Found?) -> Bool {
  not (earlier is some(kept) and kept.score <= score)
}

pub fn better_of(take earlier: Found?, take later: Found?) -> Found? {
  if later is some(found) and would_replace(found.score, earlier) { later } else { earlier }
}

pub spec fn lengths_of(chains: [List<Int>]) -> [Int] { chains.map(chain => chain.size) }

pub spec fn longest_of(lengths: [Int]) -> Int {
  claim every length in lengths { length <= result }
  claim result >= 0 and (result == 0 or lengths.has(result))

  last = lengths.last() else return 0
  max(longest_of(lengths[..lengths.size - 1]), last)
}

// Whether there's a best, and chains of these lengths wouldn't beat it. The longest chain decides,
// and the number of nodes only breaks a tie.
pub spec fn is_no_worse(best: Found?, lengths: [Int]) -> Bool {
  best is some(kept)
    and longest_of(lengths_of(kept.chains)) <= longest_of(lengths)
    and (longest_of(lengths_of(kept.chains)) < longest_of(lengths)
      or lengths_of(kept.chains).sum() <= lengths.sum())
}

// Whether the changes of what was found, if anything was, were counted against these old chains.
pub spec fn is_counted(found: Found?, old_chains: [List<Int>]) -> Bool {
  if found is some(mended) { mended.changed == given.changes(old_chains, mended.chains) }
}

// Whether it has no changes, as in a search from nothing, so that its lengths alone decide.
pub spec fn is_from_nothing(found: Found?) -> Bool {
  if found is some(fresh) { fresh.changed.size == 0 }
}

pub spec fn keeps_limit(found: Found?, limit: Size?) -> Bool {
  if found is some(short) { are_within(short.chains, limit) }
}
