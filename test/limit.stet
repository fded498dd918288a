// Searches and repairs under a limit, in hosts of a real chip's size.

import embedding { Problem }
import random
import ../tests/shapes { chimera, complete }

fn longest(chains: [List<Int>]) -> Int { chains.map(chain => chain.size).max() else 0 }

fn expect_search_keeps_limit() {
  problem = Problem.new(complete(32), chimera(8))
  var rng = random.new(1)
  :found(found) = embedding.find(problem, edit rng, limit: 13) else panic("none was found")
  if longest(found.chains) > 13 { panic("a chain is over the limit") }

  rng = random.new(1)
  if embedding.find(problem, edit rng, limit: 7) is not :not_found {
    panic("the search should have given up")
  }
}

fn main() { expect_search_keeps_limit() }
