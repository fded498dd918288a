// What it costs a chain to take a host node.
//
// Chains negotiate for nodes, as wires do in the PathFinder router. Sharing a node is cheap at
// first and dearer in each round, and a node that keeps being shared gets dearer even while it's
// free, so the chain that has another way to go takes it.

import random
import ./layout { Layout }

// These were tuned on the problems in bench/. A slower rise gives shorter chains, but takes longer.
const first_pressure = 0.3
const pressure_growth = 1.05
const max_pressure = 1000.0

// Prices vary at random by up to this much, so that ties fall differently in each round.
const max_noise = 0.1

pub type Prices {
  // For each host node, its overlaps in all the rounds so far, plus any toll. It's infinite if the
  // node is closed.
  history: List<F64>,
  // How much each occupant adds to a node's price, as a share of what it costs when it's free.
  pressure: F64,
  salt: u64,
}

pub fn Prices.new(host_size: Size, edit rng: random.Rng) -> Prices {
  Prices { history: List.filled(host_size, 0.0), pressure: first_pressure, salt: rng.next() }
}

// Prices at which free nodes all cost about the same, and a taken one is beyond any budget.
pub fn Prices.without_sharing(host_size: Size, edit rng: random.Rng) -> Prices {
  Prices { history: List.filled(host_size, 0.0), pressure: F64.max_value(), salt: rng.next() }
}

// The most that this many free nodes cost at those prices.
pub fn budget_for(node_count: Int) -> F64 { F64(node_count) * (1.0 + max_noise) }

// Allows any path, however dear, that takes no closed node. An infinite budget would allow those
// too, since that's just what they cost.
pub const any_open_path = F64.max_value()

pub fn Prices.at(self, layout: Layout, node: Int) -> F64 {
  // The top bits of this product look random enough, and need no table.
  hash = ((u64.wrap(node) ^ @salt) *% 0x9e37_79b9_7f4a_7c15) >> 48
  noise = max_noise * F64(hash) / 65536.0
  (1.0 + @history[node] + noise) * (1.0 + @pressure * F64(layout.occupants[node].size))
}

// Makes sharing dearer for the next round. It only looks for overlaps in the owners' chains, since
// a piece that's being packed may be a tiny part of the design.
pub fn Prices.raise(edit self, layout: Layout, owners: [Int], edit rng: random.Rng) {
  for owner in owners {
    for node in layout.chains[owner].nodes() {
      if layout.occupants[node][0] != owner { @history[node] += 1.0 }
    }
  }

  @pressure = min(@pressure * pressure_growth, max_pressure)
  @vary(edit rng)
}

// A negative toll takes an earlier one away.
pub fn Prices.add_toll(edit self, nodes: [Int], toll: F64) {
  for node in nodes { @history[node] += toll }
}

// Puts the node beyond any finite budget.
pub fn Prices.close(edit self, node: Int) { @history[node] = F64.infinity() }

pub fn Prices.is_closed(self, node: Int) -> Bool { @history[node] == F64.infinity() }

pub fn Prices.vary(edit self, edit rng: random.Rng) { @salt = rng.next() }

// Makes sharing cheap again, but remembers which nodes were fought over.
pub fn Prices.ease(edit self) { @pressure = first_pressure }
