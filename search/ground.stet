// Where chains can go, when some others are *walls* that can't be moved or crossed.
//
// Walls divide the rest of the host into *regions*, and the rest of the design into *groups*. No
// path leads out of a region, so a group's chains all have to be in one, which is its home.

import random

pub type Ground {
  // For each wanted node, its neighbors that aren't walls. A wall has none.
  pub readonly inner_neighbors: List<List<Int>>,
  pub readonly groups: Parts,
  pub readonly regions: Parts,
  pub readonly is_next_to_wall: List<Bool>,
  // For each group, the walls that its chains have to touch.
  walls_of: List<List<Int>>,
  // For each of those walls, the regions that it touches.
  borders: Map<Int, Set<Int>>,
}

// `chains` says where the walls are, and the others in it are ignored.
pub fn Ground.new(
  wanted: [List<Int>],
  host: [List<Int>],
  usable: [Int],
  chains: [List<Int>],
  is_wall: [Bool],
) -> Ground {
  var is_open = List.filled(host.size, false)
  for node in usable { is_open[node] = true }
  for owner, chain in chains {
    if not is_wall[owner] { continue }
    for node in chain { is_open[node] = false }
  }

  regions = Parts.new(host, is_open)
  groups = Parts.new(wanted, is_wall.map(is_a_wall => not is_a_wall))
  walls_of = groups.members.map(group => {
    Set.of(group.flat_map(owner => wanted[owner].filter(neighbor => is_wall[neighbor]))).keys()
  })

  borders = Map.of(Set.of(walls_of.flat_map(walls => walls)).keys(), wall => {
    (
      wall,
      Set.of(
        chains[wall].flat_map(member => host[member].filter_map(node => regions.part_of[node]))
      ),
    )
  })

  inner_neighbors = List.filled_by(wanted.size, owner => {
    wanted[owner].filter(neighbor => not is_wall[owner] and not is_wall[neighbor])
  })

  is_next_to_wall = wanted.map(neighbors => neighbors.any(neighbor => is_wall[neighbor]))
  Ground { inner_neighbors, groups, regions, is_next_to_wall, walls_of, borders }
}

// Whether the region touches all of the group's walls, and has a node for each of its members. For
// a group of one, that's all it takes.
pub fn Ground.suits(self, group: Int, region: Int) -> Bool {
  @regions.members[region].size >= @groups.members[group].size
    and @walls_of[group].all(wall => @borders[wall].has(region))
}

// Whether the owner's chain may be grown from the node. A group of one has no neighbors to keep it
// in its home, so it may take any region that suits it.
pub fn Ground.may_start_at(self, owner: Int, node: Int, home: Int) -> Bool {
  @regions.part_of[node] is some(region)
    and @groups.part_of[owner] is some(group)
    and (region == home or (@groups.members[group].size == 1 and @suits(group, region)))
}

// Draws a home that suits the group, if any does. `rooms` says how many nodes each region has
// left, and one that has enough is preferred. Among those, the roomier are likelier, unless the
// draw `is_even`.
pub fn Ground.draw_home(
  self,
  group: Int,
  rooms: [Int],
  is_even: Bool,
  edit rng: random.Rng,
) -> Int? {
  nearby = if @walls_of[group].first() is some(wall) {
    @borders[wall].keys()
  } else {
    List.filled_by(rooms.size, region => region)
  }

  suitable = nearby.filter(region => @suits(group, region))
  roomy = suitable.filter(region => rooms[region] >= @groups.members[group].size)
  drawn = rng.weighted(roomy.map(region => if is_even { 1.0 } else { F64(rooms[region]) }))
    else return rng.choice(suitable)
  roomy[drawn]
}

// The connected parts of a graph, with some of its nodes left out. Each start of a repair needs
// those of the whole host, so this takes the search's own lists, and doesn't hash as pieces.stet
// does.
pub type Parts {
  // The largest is first, and each is in breadth-first order.
  pub readonly members: List<List<Int>>,
  // For each node that isn't left out, the position of its part.
  pub readonly part_of: List<Int?>,
}

fn Parts.new(graph: [List<Int>], take is_waiting: List<Bool>) -> Parts {
  var members = List<List<Int>>()
  for first in 0..graph.size {
    if is_waiting[first] { members.push(gather(graph, first, edit is_waiting)) }
  }

  members.sort_by(part => -part.size)
  var part_of = List<Int?>.filled(graph.size, none)
  for index, part in members {
    for node in part { part_of[node] = index }
  }

  Parts { members, part_of }
}

// Returns the waiting nodes that can be reached from the first, which then wait no longer.
fn gather(graph: [List<Int>], first: Int, edit is_waiting: List<Bool>) -> List<Int> {
  var part: List<Int> = [first], done = 0
  is_waiting[first] = false
  while done < part.size {
    decreases is_waiting.count(waits => waits) + part.size - done

    spec unfinished = is_waiting.count(waits => waits) + part.size
    for node in graph[part[done]] {
      invariant is_waiting.count(waits => waits) + part.size == unfinished

      if is_waiting[node] {
        is_waiting[node] = false
        part.push(node)
      }
    }

    done += 1
  }

  part
}
