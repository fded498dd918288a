// How much work a search or a repair may do.
//
// A call makes *attempts*, and keeps the best. An attempt makes one *start* after another until one
// succeeds. A start grows chains in a new layout, and then works on them in *rounds*.

// How hard to try. In one round, each chain is torn out and grown again once.
pub data Effort {
  // The most times to try from nothing. In a host of several pieces, an attempt may make a second
  // start in other pieces.
  attempts: Size = 6,
  // How many rounds an attempt gets, to be rid of its overlaps.
  untangling_rounds: Size = 300,
  // How many rounds are then spent on shortening the chains, with no overlaps allowed.
  shortening_rounds: Size = 30,
  // How many more times to let the chains overlap, and then untangle and shorten them again. That
  // lets them pass each other, which shortening alone can't.
  refinements: Size = 2,
  // How many attempts have to succeed before the search stops and returns the best. 0 is like 1.
  candidates: Size = 3,
}

// Every second attempt is *careful*: it first tries to grow the chains with no overlaps at all.
// Either way suits some designs, as `Start.place` explains.
pub fn is_careful_attempt(number: Int) -> Bool { number % 2 == 1 }
