// Fits one graph inside another, by giving each wanted node a connected chain of host nodes.

pub module

import ./problem as problems

pub type Graph = problems.Graph
pub type Problem = problems.Problem
pub type InvalidInput = problems.InvalidInput
