// One start of a repair. The old chains that stay are fixed, and the others are *loose*. Those are
// grown, untangled and shortened as in a search from nothing.

import random
import ./damage { Damage }
import ./effort { Effort }
import ./graphs { Graphs }
import ./ground { Ground }
import ./length { is_within }
import ./pack { pack, from_far_ends }
import ./plan
import ./prices { any_open_path }
import ./router { Terms }
import ./score { Found, Score, is_counted, keeps_limit, would_replace }
import ./workspace { Workspace, shuffled }

// What a fixed chain's node costs beyond a free one, so about the longest way round that's taken to
// avoid it. A higher toll moves hardly any fewer chains, and each blocked path searches farther.
const toll = 30.0

// Untangling has stalled after this many rounds with no new low in the faults.
const patience = 10

// A chain has come a long way if it has this many nodes in the open, besides one for each link.
// Where other chains can move it takes more, since a detour around them often gets shorter.
const long_way = 20
const long_detour = 60

// A surcharge has to rise faster than the price of sharing, or it would never catch up. It has a
// ceiling since only a closed node may cost infinitely much.
const surcharge_growth = 1.5
const max_surcharge = 1_000_000.0

// How a start treats the chains that stay.
pub type Tactic =
  // Every chain that stays is a wall.
  | alone
  // Only the pinned chains are walls. The others come loose if they're in the way.
  | pushing
  // The same, but whole groups are loose, and any home is as likely as another.
  | afresh(is_careful: Bool)
  // The same, but the damaged groups that touch no wall are laid end to end.
  | packed

pub type Mend {
  work: Workspace,
  damage: read Damage,
  tactic: Tactic,
  pub readonly ground: Ground,
  // The usable host nodes that are in no wall.
  open_nodes: List<Int>,
  // For each chain that has been over the limit in this pass, what it pays on top for each node.
  surcharges: Map<Int, F64> = Map(),
  pub readonly best: Found? = none,
}
  claim is_counted(@best, @damage.chains) and keeps_limit(@best, @damage.limit)

fn Mend.new(
  graphs: Graphs,
  damage: Damage,
  stays: [Bool],
  tactic: Tactic,
  edit rng: random.Rng,
) -> Mend {
  is_wall = if tactic is :alone { stays } else { damage.is_pinned[..] }
  ground = Ground.new(graphs.wanted, graphs.host, graphs.usable, damage.chains, is_wall)
  var work = Workspace.new(graphs, edit rng)
  for owner, chain in damage.chains {
    if stays[owner] { work.layout.fix(owner, chain) }
    if is_wall[owner] {
      for node in chain { work.prices.close(node) }
    } else if stays[owner] {
      work.prices.add_toll(chain, toll)
    }
  }

  open_nodes = graphs.usable.filter(node => not work.prices.is_closed(node))
  Mend { work, damage, tactic, ground, open_nodes }
}

pub fn Mend.run(
  graphs: Graphs,
  damage: Damage,
  stays: [Bool],
  tactic: Tactic,
  effort: Effort,
  edit rng: random.Rng,
) -> Mend {
  claim is_counted(result.best, damage.chains) and keeps_limit(result.best, damage.limit)

  var mend = Mend.new(graphs, damage, stays, tactic, edit rng)
  if mend.place(effort, edit rng) { mend.improve(effort, edit rng) }
  mend
}

fn Mend.improve(edit self, effort: Effort, edit rng: random.Rng) {
  for pass in 0..=effort.refinements {
    if pass > 0 {
      @work.prices.ease()
      @surcharges.clear()
      for owner in shuffled(@worth_regrowing(), edit rng) { @regrow(owner, edit rng) }
    }

    if not @untangle(effort.untangling_rounds, edit rng) { return }
    @shorten(effort.shortening_rounds, edit rng)
    if @is_perfect() { return }
  }
}

fn Mend.owners(self) -> List<Int> { List.filled_by(@damage.chains.size, owner => owner) }

fn Mend.loose(self) -> List<Int> { @owners().filter(owner => not @work.layout.is_fixed(owner)) }

// Regrowing a chain that has come a long way through open room would search all that room again, to
// save a node or two at best. So that's only done to untangle it.
fn Mend.worth_regrowing(self) -> List<Int> { @loose().filter(owner => not @has_come_far(owner)) }

fn Mend.has_come_far(self, owner: Int) -> Bool {
  chain = @work.layout.chains[owner]
  way = if @tactic is :alone { long_way } else { long_detour }
  enough = way + @work.graphs.wanted[owner].size
  chain.size() >= enough and chain.nodes().count(node => @is_in_the_open(owner, node)) >= enough
}

// A way through open room may still run along the side of another chain.
fn Mend.is_in_the_open(self, owner: Int, node: Int) -> Bool {
  occupants = @work.layout.occupants
  @work.graphs.host[node].count(other => occupants[other].any(user => user != owner)) <= 1
}

// Whether the wanted node has no edges, so that any host node will do for it.
fn Mend.is_lone(self, owner: Int) -> Bool { @work.graphs.wanted[owner].is_empty() }

fn Mend.is_perfect(self) -> Bool { @best is some(best) and @damage.is_perfect_repair(best) }

// Grows each loose chain for the first time. Returns false if the walls rule that out.
fn Mend.place(edit self, effort: Effort, edit rng: random.Rng) -> Bool {
  if @open_nodes.size < @ground.groups.members.sum(group => group.size) { return false }

  is_placed = if @tactic is :packed {
    @pack_groups(effort, edit rng)
  } else {
    @place_groups(edit rng)
  }

  if not is_placed { return false }

  for owner in @loose().filter(owner => @is_lone(owner)) { @regrow(owner, edit rng) }
  true
}

fn Mend.place_groups(edit self, edit rng: random.Rng) -> Bool {
  var rooms = @rooms()
  for group in @groups_to_place() {
    if not @place_group(group, edit rooms, edit rng) { return false }
  }

  true
}

// The groups that have an edge and a loose chain, largest first.
fn Mend.groups_to_place(self) -> List<Int> {
  List.filled_by(@ground.groups.members.size, group => group).filter(group => {
    members = @ground.groups.members[group]
    not @is_lone(members[0]) and not members.all(owner => @work.layout.is_fixed(owner))
  })
}

// How many free nodes each region has.
fn Mend.rooms(self) -> List<Int> {
  @ground.regions.members.map(region => region.count(node => @work.layout.is_free(node)))
}

fn Mend.fixed_among(self, owners: [Int]) -> List<Int> {
  owners.filter(owner => @work.layout.is_fixed(owner))
}

// Gives the group a home, and grows its loose chains there. Returns false if no region suits it.
fn Mend.place_group(edit self, group: Int, edit rooms: List<Int>, edit rng: random.Rng) -> Bool {
  members = @ground.groups.members[group]
  fixed = @fixed_among(members)
  home = @fullest_home(group, fixed)
    else @ground.draw_home(group, rooms, is_even: @tactic is :afresh(_), edit rng)
    else return false
  for owner in fixed {
    if @region_of(owner) != home { @tear_out(owner) }
  }

  rooms[home] -= members.count(owner => not @work.layout.is_fixed(owner))
  @grow_group(members, home, edit rng)
  true
}

// Of the regions that suit the group, the one that has the most of these chains, if any has one.
fn Mend.fullest_home(self, group: Int, fixed: [Int]) -> Int? {
  var counts = Map<Int, Int>()
  for owner in fixed { counts.increment(@region_of(owner)) }
  counts.keys().filter(region => @ground.suits(group, region)).max_by(region => counts[region])
}

fn Mend.grow_group(edit self, members: [Int], home: Int, edit rng: random.Rng) {
  first = @place_first(shuffled(members, edit rng), home, edit rng)
  order = plan.growing_order(@ground.inner_neighbors, first, edit rng)
  is_careful = @tactic is :afresh(true) and not members.any(owner => @work.layout.is_fixed(owner))
  placed = if is_careful { @work.grow_apart(order, edit rng) } else { 1 }
  for owner in order[placed..] {
    if not @work.layout.is_fixed(owner) { @grow(owner, home, edit rng) }
  }
}

// Returns a member that has a chain in the home, for the others to grow from.
fn Mend.place_first(edit self, members: [Int], home: Int, edit rng: random.Rng) -> Int {
  if members.first_where(owner => @work.layout.is_fixed(owner)) is some(owner) { return owner }
  if members.first_where(owner => @ground.is_next_to_wall[owner]) is some(owner) {
    @grow(owner, home, edit rng)
    return owner
  }

  node = @work.starting_node(@ground.regions.members[home], edit rng)
  @work.layout.add(members[0], node, attached_to: none)
  members[0]
}

// Tears out each group that can be packed, and places any other as usual. Then it lays those that
// it tore out end to end, in the room that's left.
fn Mend.pack_groups(edit self, effort: Effort, edit rng: random.Rng) -> Bool {
  var rooms = @rooms(), to_pack = List<List<Int>>()
  for group in @groups_to_place() {
    members = @ground.groups.members[group]
    if @can_pack(members) {
      for owner in @fixed_among(members) { @tear_out(owner) }
      to_pack.push(members)
    } else if not @place_group(group, edit rooms, edit rng) {
      return false
    }
  }

  offered = from_far_ends(@ground.regions.members).filter(node => @work.layout.is_free(node))
  chains =
    pack(@work.graphs, to_pack, offered, effort.untangling_rounds, edit rng) else return false
  @work.layout.restore(chains)
  true
}

// Whether the group is a whole piece of the design that has edges, and isn't the only piece.
pub fn Mend.can_pack(self, members: [Int]) -> Bool {
  1 < members.size < @damage.chains.size
    and not members.any(owner => @ground.is_next_to_wall[owner])
}

pub fn Mend.tangled_groups(self) -> List<List<Int>> {
  @ground.groups.members.filter(group => group.any(owner => @is_tangled(owner)))
}

fn Mend.is_tangled(self, owner: Int) -> Bool { @work.layout.is_tangled(owner, @damage.limit) }

fn Mend.is_too_long(self, owner: Int) -> Bool {
  not is_within(@work.layout.chains[owner].size(), @damage.limit)
}

// Counts the overlaps, and the nodes that chains have beyond the limit.
fn Mend.faults(self) -> Int {
  most = @damage.limit else return @work.layout.overlaps
  @work.layout.overlaps + @work.layout.chains.sum(chain => max(chain.size() - most, 0))
}

// The region that a chain is in. It mustn't be a wall's.
fn Mend.region_of(self, owner: Int) -> Int {
  @ground.regions.part_of[@work.layout.chains[owner].nodes()[0]]
    else panic("only a wall is in no region")
}

// A chain that was fixed is loose from then on.
fn Mend.tear_out(edit self, owner: Int) {
  if @work.layout.is_fixed(owner) { @work.prices.add_toll(@damage.chains[owner], -toll) }
  @work.layout.tear_out(owner)
}

fn Mend.regrow(edit self, owner: Int, edit rng: random.Rng) {
  if not @is_lone(owner) {
    home = @region_of(owner)
    @tear_out(owner)
    @grow(owner, home, edit rng)
  } else if @work.layout.chains[owner].size() == 0 or @work.layout.has_overlap(owner) {
    @tear_out(owner)
    @work.layout.add(owner, @work.starting_node(@open_nodes, edit rng), attached_to: none)
  }
}

// Grows a chain to the neighbors that have one, overlapping any but the walls if it has to.
fn Mend.grow(edit self, owner: Int, home: Int, edit rng: random.Rng) {
  neighbors = @work.placed_neighbors(owner, edit rng)
  for neighbor in neighbors {
    if not @work.layout.is_fixed(neighbor) {
      @work.widen_if_cramped(neighbor, @ground.inner_neighbors[neighbor].size, edit rng)
    }
  }

  terms = Terms { prices: @work.prices, budget: any_open_path, surcharge: @surcharge_of(owner) }
  is_grown = @work.router.grow_where(
    edit @work.layout,
    owner,
    neighbors,
    terms,
    node => @ground.may_start_at(owner, node, home),
  )
  if not is_grown {
    panic("a group's home touches all its walls, so there's always a path")
  }
}

// Returns whether the faults were gone within that many rounds.
fn Mend.untangle(edit self, rounds: Size, edit rng: random.Rng) -> Bool {
  var fewest = @faults(), idle_rounds = 0
  for _ in 0..rounds {
    faults = @faults()
    if faults == 0 { break }

    if faults < fewest { idle_rounds = 0 } else { idle_rounds += 1 }
    fewest = min(fewest, faults)
    if @tactic is :alone {
      // The next start can move what's in the way. But many loose chains take longer to settle.
      if idle_rounds > patience + @loose().size { break }
    } else if idle_rounds > patience {
      @loosen_neighbors(edit rng)
      fewest = @faults()
      idle_rounds = 0
    }

    long = @long_chains()
    for owner in long { @press(owner, edit rng) }
    @loosen_crossed(edit rng)
    @work.prices.raise(@work.layout, @owners(), edit rng)
    for owner in shuffled(@loose(), edit rng) {
      @regrow(owner, edit rng)
      if @work.layout.overlaps == 0 and not long.any(other => @is_too_long(other)) { break }
    }
  }

  @faults() == 0
}

fn Mend.long_chains(self) -> List<Int> {
  if @damage.limit is none { [] } else { @loose().filter(owner => @is_too_long(owner)) }
}

// Regrows a chain that's over the limit, and charges it more for its length. In the end it would
// rather cross other chains than go around them, and then they move.
fn Mend.press(edit self, owner: Int, edit rng: random.Rng) {
  @surcharges[owner] = min(@surcharge_of(owner) * surcharge_growth + 1.0, max_surcharge)
  @regrow(owner, edit rng)
}

fn Mend.surcharge_of(self, owner: Int) -> F64 { @surcharges.get(owner) else 0.0 }

// Regrows each fixed chain that a loose one has paid the toll to cross.
fn Mend.loosen_crossed(edit self, edit rng: random.Rng) {
  nodes = @loose().flat_map(owner => @work.layout.chains[owner].nodes())
  for owner in nodes.flat_map(node => @work.layout.occupants[node]) {
    if @work.layout.is_fixed(owner) { @regrow(owner, edit rng) }
  }
}

// Regrows one fixed neighbor of each chain that overlaps or is too long. It may have too little
// room around it, or be too far off, and then crossing other chains wouldn't help.
fn Mend.loosen_neighbors(edit self, edit rng: random.Rng) {
  for owner in @loose().filter(owner => @is_tangled(owner)) {
    fixed = @fixed_among(@ground.inner_neighbors[owner])
    if rng.choice(fixed) is some(neighbor) { @regrow(neighbor, edit rng) }
  }
}

// Each round first puts back the chains that turn out not to have needed moving.
fn Mend.shorten(edit self, rounds: Size, edit rng: random.Rng) {
  @keep_if_best()
  for round in 0..rounds {
    if @is_perfect() { return }

    for owner in shuffled(@loose(), edit rng) {
      if @can_go_back(owner) { @try_putting_back(owner, edit rng) }
    }

    has_shared = @share_long_ways()
    owners = @worth_regrowing()
    @work.shorten_each(
      owners.filter(owner => not @is_lone(owner)),
      is_early: round < rounds / 2,
      edit rng,
    )
    @keep_if_best()
    if owners.is_empty() and not has_shared { return }
  }
}

// Has each chain that has come a long way hand some of it to its shorter loose neighbors, as it
// would if it were regrown. Returns whether any did.
fn Mend.share_long_ways(edit self) -> Bool {
  var has_shared = false
  for owner in @loose().filter(owner => @has_come_far(owner)) {
    before = @work.layout.chains[owner].size()
    for neighbor in @work.graphs.wanted[owner] { @work.layout.even_out(owner, neighbor) }
    if @work.layout.chains[owner].size() < before { has_shared = true }
  }

  has_shared
}

// Whether the owner's old chain is sound, and clashes with none that's fixed.
fn Mend.can_go_back(self, owner: Int) -> Bool {
  layout = @work.layout
  @damage.is_sound(owner)
    and not @damage.missed_by(owner).any(neighbor => layout.is_fixed(neighbor))
    and not @damage.chains[owner].any(
      node => layout.occupants[node].any(other => layout.is_fixed(other))
    )
}

// Fixes a loose chain where it used to be, and regrows the loose ones that it then overlaps or
// misses. If they can't manage on free nodes and within the limit, everything is left as it was.
fn Mend.try_putting_back(edit self, owner: Int, edit rng: random.Rng) {
  wanted = @work.graphs.wanted
  old_chain = @damage.chains[owner]
  var movers =
    Set.of(old_chain.flat_map(node => @work.layout.occupants[node]).filter(other => other != owner))
  neighbors = wanted[owner].filter(neighbor => not @work.layout.is_fixed(neighbor))
  near = movers.keys() + neighbors + [owner]
  affected = Set.of(near + near.flat_map(other => wanted[other])).keys()
  saved = @work.layout.save(affected)

  @work.layout.tear_out(owner)
  for mover in movers { @work.layout.tear_out(mover) }
  @work.layout.fix(owner, old_chain)
  for neighbor in neighbors {
    if @contact(owner, neighbor) is some((node, other_node)) {
      @work.layout.link(owner, node, neighbor, other_node)
    } else {
      @work.layout.tear_out(neighbor)
      movers.add(neighbor)
    }
  }

  for mover in shuffled(movers.keys(), edit rng) {
    if not @grow_on_free_nodes(mover, edit rng) { return @work.layout.restore(saved) }
  }

  if affected.any(other => @is_too_long(other)) { return @work.layout.restore(saved) }
  @work.prices.add_toll(old_chain, toll)
}

// A host edge from the owner's chain to the neighbor's, if they touch.
fn Mend.contact(self, owner: Int, neighbor: Int) -> (Int, Int)? {
  for node in @work.layout.chains[owner].nodes() {
    if @work.graphs.host[node].first_where(other => @work.layout.chains[neighbor].has(other))
        is some(other) {
      return (node, other)
    }
  }

  none
}

// Returns whether it could, with no path that costs more than crossing a fixed chain would.
fn Mend.grow_on_free_nodes(edit self, owner: Int, edit rng: random.Rng) -> Bool {
  if @is_lone(owner) {
    @regrow(owner, edit rng)
    return @work.layout.overlaps == 0
  }

  neighbors = @work.placed_neighbors(owner, edit rng)
  not neighbors.is_empty()
    and @work.router.grow(edit @work.layout, owner, neighbors, @work.free_prices, budget: toll)
}

fn Mend.keep_if_best(edit self) {
  require @work.layout.overlaps == 0

  // This runs in every round, and most chains may be fixed. So for speed it counts the changes
  // among the loose ones itself, and only a layout that's better is copied and goes to
  // `given.changes`.
  chains = @work.layout.chains
  changes = @loose().count(owner => chains[owner].nodes().sorted() != @damage.chains[owner])
  score = Score.new(chains.map(chain => chain.size()), changes)
  if not is_within(score.longest, @damage.limit) or not would_replace(score, @best) { return }

  @best = Found.by_repair(@damage.chains, chains.map(chain => chain.nodes().sorted()))
}
