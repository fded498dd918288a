// What pins do in a repair, and when they're refused.

import embedding { Effort, Graph }
import ./calls { Job, no_attempts }
import ./drawn { damaged_job, small_job, tiled_job }
import ./model
import ./shapes { apart, grid, path, ring, star }

// A pinned chain never changes --------------------------------------------------------------------

// `Job.repaired` expects that of every repair, in any test.

test "a chain that misses a neighbor, is new or is in pieces is grown to the pinned ones" {
  old_chains: List<List<Int>> = each([[0], [1], [2]], [[0], [1]], [[0], [1], [1, 8]])
  expect Job { wanted: ring(3), old_chains, pinned: [0, 1] }.chains_and_changes()
    == ([[0], [1], [3, 4]], [2])
}

test "new leaves take the nodes around a pinned center" {
  (chains, changed) = Job { wanted: star(3), old_chains: [[1]], pinned: [0] }.chains_and_changes()
  expect chains[1..].sorted() == [[0], [2], [4]] and changed == [1, 2, 3]
}

test "a chain that's in the way is moved, unless it's pinned" {
  wanted = Graph { ..path(3), node_count: 4 }
  job = Job { wanted, old_chains: [[0], [], [4], [2]], pinned: [0, 2], host: path(6) }
  expect job.chains_and_changes() == ([[0], [1, 2, 3], [4], [5]], [1, 3])
  expect Job { ..job, pinned: [0, 2, 3] }.outcome() is :not_found
}

// Pins are refused only for a fault that they have, and only if no embedding keeps them -----------

test "pins can't hold on a chain that has a flaw, whatever the effort" {
  job = Job { wanted: path(3), old_chains: [[0], [1], [2]], effort: each(Effort {}, no_attempts) }
  expect Job { ..job, unusable: [1], pinned: [1] }.pin_fault() == :flaw(:unusable_node(1, 1))
  expect Job { ..job, old_chains: [[0], [1]], pinned: [2] }.pin_fault() == :flaw(:empty_chain(2))
  expect Job { ..job, old_chains: [[0, 2]], pinned: [0] }.pin_fault()
    == :flaw(:disconnected_chain(0))
  expect Job { ..job, old_chains: [[4], [], [4]], pinned: [2, 0] }.pin_fault()
    == :flaw(:shared_node(0, 2, 4))
  expect Job { ..job, wanted: ring(3), pinned: [0, 1, 2] }.pin_fault()
    == :flaw(:chains_do_not_touch(2))
}

test "pins can't hold on a chain that's walled in, and a pin that's listed twice counts once" {
  job = Job { wanted: star(3), old_chains: [[0]], pinned: each([0], [0, 0]) }
  expect job.pin_fault() == :walled_in(0, 3, 2)
}

test "on small problems, pins are refused just as the model says, and only if nothing keeps them" (
  seed: u64,
) {
  (job, embeddings) = small_job(seed)
  shortages = model.shortages(job.wanted, job.host, job.unusable)
  faults = model.pin_faults(job.wanted, job.host, job.unusable, job.old_chains, job.pinned)
  match Job { ..job, effort: no_attempts }.outcome() {
    :impossible(shortage) => expect shortages.first() == shortage
    :pins_cannot_hold(fault) => {
      expect shortages.is_empty() and faults.has(fault)
      expect not embeddings.any(chains => job.keeps_pins(chains))
    }
    :found(_) | :not_found => expect shortages.is_empty() and faults.is_empty()
  }
}

// Which fault is named, if there are several ------------------------------------------------------

test "a shortage comes before pins that can't hold" {
  lone = Graph { node_count: 10, edges: [] }
  expect Job { wanted: lone, old_chains: [[0], [0]], pinned: [0, 1] }.outcome() is :impossible(_)
}

test "a flaw in the pinned chains is named before a chain that's walled in" {
  job = Job { wanted: star(4), old_chains: [[0], [8]] }
  expect Job { ..job, pinned: [0, 1] }.pin_fault() == :flaw(:chains_do_not_touch(0))
  expect Job { ..job, pinned: [0] }.pin_fault() == :walled_in(0, 4, 2)
}

test "of two chains that are walled in, the lower is named, however the pins are listed" {
  job = Job {
    wanted: apart([star(3), star(3)]),
    old_chains: [[15], [], [], [], [0]],
    pinned: each([4, 0], [0, 4]),
    host: grid(4, 4),
  }

  expect job.pin_fault() == :walled_in(0, 3, 2)
}

// Pinning the undamaged pieces never gives fewer changes ------------------------------------------

test "pinning the undamaged pieces never gives a repair with fewer changes" (seed: u64) {
  for drawn in [tiled_job(seed), damaged_job(seed, pin_share: F64(seed % 2) * 0.2)] {
    for limit in [none, Size.of(1 + Int(seed / 2 % 3))] {
      job = Job { ..drawn, limit }
      undamaged = model.undamaged(job.wanted, job.host, job.unusable, job.old_chains, limit)
      :found(careful) = Job { ..job, pinned: job.pinned + undamaged }.outcome() else continue
      expect job.repaired().changed.size <= careful.changed.size
    }
  }
}

test "an undamaged piece moves if that changes fewer chains" (seed: u64) {
  // The path's middle broke. The lone node is in the only way round, and the path could start again
  // in the other piece of the host.
  host = Graph { node_count: 8, edges: [(0, 1), (1, 2), (0, 3), (3, 2), (5, 6), (6, 7)] }
  wanted = apart([path(3), path(1)])
  job = Job { wanted, old_chains: [[0], [1], [2], [3]], host, unusable: [1], seed }
  expect Job { ..job, pinned: [3] }.repaired().changed == [0, 1, 2]
  expect job.repaired().changed == [1, 3]
}

test "an undamaged piece doesn't move if as many chains would change" (seed: u64) {
  // The lone node could make way, or the path's end could move to the branch at 4.
  host = Graph { node_count: 7, edges: [(0, 1), (1, 2), (0, 3), (3, 2), (0, 4), (4, 5), (5, 6)] }
  wanted = apart([path(3), path(1)])
  job = Job { wanted, old_chains: [[0], [1], [2], [3]], pinned: [0], host, unusable: [1], seed }
  expect job.repaired().changed == [1, 2]
}
