import embedding { Effort, Graph, Problem, Repair, RepairOutcome, find, repair }
import random
import ./model
import ./shapes { chimera, complete, grid, path, ring }

// What a repair is given. Unless it says otherwise, the host is a 3 by 3 grid.
data Job {
  wanted: Graph,
  old_chains: List<List<Int>>,
  host: Graph = grid(3, 3),
  unusable: List<Int> = [],
  seed: u64 = 1,
  effort: Effort = Effort {},
}

fn Job.outcome(self) -> RepairOutcome {
  var rng = random.new(@seed)
  repair(Problem.new(@wanted, @host, @unusable), @old_chains, edit rng, @effort)
}

// Expects an embedding to be found, and to keep every rule that holds for any repair.
fn Job.repaired(self) -> Repair {
  :found(found) = @outcome() else panic("none was found")
  @expect_sound(found)
  found
}

fn Job.expect_sound(self, found: Repair) {
  chains = found.embedding.chains
  expect model.is_valid(@wanted, @host, @unusable, found.embedding)
  expect chains.all(chain => chain.is_sorted())
  for i, (u, _) in @wanted.edges { expect chains[u].has(found.embedding.links[i].0) }
  expect found.changed == model.changed(@old_chains, chains)
}

const no_attempts = Effort { attempts: 0 }

test "valid chains come back unchanged, with links, even with no attempts" {
  effort = each(Effort {}, no_attempts)
  found = Job { wanted: ring(3), old_chains: [[4, 3], [1, 2], [0]], effort }.repaired()
  expect found.embedding.chains == [[3, 4], [1, 2], [0]] and found.changed == []
}

test "bad input is refused, with its place" {
  job = Job { wanted: path(3), old_chains: [] }
  expect Job { ..job, old_chains: [[0], [1], [2], []] }.outcome() fails :too_many_chains(3, 4)
  expect Job { ..job, old_chains: [[0], [9]] }.outcome() fails :node_not_in_host(1, 9)
  expect Job { ..job, old_chains: [[-1]] }.outcome() fails :node_not_in_host(0, -1)
  expect Job { ..job, old_chains: [[0, 0]] }.outcome() fails :repeated_node(0, 0)
}

test "bad input comes before a shortage, which needs no attempts" {
  job = Job { wanted: Graph { node_count: 10, edges: [] }, old_chains: [], effort: no_attempts }
  expect job.outcome() is :impossible(_)
  expect Job { ..job, old_chains: [[0, 0]] }.outcome() fails :repeated_node(0, 0)
}

test "damaged chains aren't mended with no attempts" {
  job = Job { wanted: path(3), old_chains: [[0], [1], [2]], unusable: [1] }
  expect job.repaired().changed.has(1)
  expect Job { ..job, effort: no_attempts }.outcome() is :not_found
}

test "with no old chains, it gives just the embedding that a search does" {
  seed: u64 = each(1, 2, 3)
  old_chains: List<List<Int>> = each([], [[], []])
  effort = Effort { candidates: each(1, 3) }
  var rng = random.new(seed)
  :found(embedding) =
    find(Problem.new(complete(6), chimera(2)), edit rng, effort) else panic("none was found")
  expect Job { wanted: complete(6), old_chains, host: chimera(2), seed, effort }.repaired()
    == Repair { embedding, changed: [0, 1, 2, 3, 4, 5] }
}
