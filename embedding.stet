// Fits one graph inside another, by giving each wanted node a connected chain of host nodes.

pub module

import ./checker
import ./problem as problems
import ./rules

pub type Graph = problems.Graph
pub type Problem = problems.Problem
pub type InvalidInput = problems.InvalidInput
pub type Embedding = rules.Embedding
pub type Flaw = checker.Flaw

// Checks any embedding, and fails with the first flaw that it finds. A link's ends may be in either
// order.
pub fn check(problem: Problem, embedding: Embedding) fails Flaw {
  claim succeeds == rules.is_valid(problem, embedding)

  checker.check(problem, embedding)
}
