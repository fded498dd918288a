// Decides where a fresh layout begins, and in what order its chains are first grown.
//
// Either graph may be in several connected pieces, as a host often is once nodes break. No path
// leads out of a host piece, so each wanted piece is given one as its home.

import random

// A host piece, and its size less the sizes of the wanted pieces that it's home to.
type Vacancy { home: Int, room: Int }

fn has_more_room(a: Vacancy, b: Vacancy) -> Bool { (a.room, b.home) > (b.room, a.home) }

// A wanted piece, and the home that it would like if it has a choice.
type Wish { piece: Int, home: Int? = none }

// Where a wanted piece was in a start that failed, and whether its chains were left overlapping or
// too long.
pub data Placement { home: Int, is_tangled: Bool }

// Gives each wanted piece the host piece with the most room left, which is usually the best.
pub fn roomiest_homes(wanted: [List<Int>], host: [List<Int>]) -> List<Int>? {
  move_in(wanted, host, List.filled_by(wanted.size, piece => Wish { piece }))
}

// Draws a new home for each piece that was left tangled. Most of the others stay where they were,
// since many pieces would hardly ever draw well all at once. If none was tangled, they all draw.
pub fn next_homes(
  wanted: [List<Int>],
  host: [List<Int>],
  placements: [Placement],
  edit rng: random.Rng,
) -> List<Int>? {
  tangled_homes =
    Set.of(placements.filter(placement => placement.is_tangled).map(placement => placement.home))
  var moving = List<Wish>(), staying = List<Wish>()
  for piece, owners in wanted {
    if not tangled_homes.is_empty() and not placements[piece].is_tangled {
      // It may have crowded out a piece in its home, so now and then it moves anyway. Elsewhere
      // that's rarer, and is just so that no plan is ever ruled out.
      odds = if tangled_homes.has(placements[piece].home) { wanted.size } else { 10 * wanted.size }
      if rng.below(odds) > 0 {
        staying.push(Wish { piece, home: placements[piece].home })
        continue
      }
    }

    large_enough = host.partition_point(home => home.size >= owners.size)
    if large_enough == 0 { return none }

    // The last home is made less likely but isn't ruled out, as it may just have been crowded.
    var home = rng.below(large_enough)
    if placements.get(piece)?.home == home { home = rng.below(large_enough) }
    moving.push(Wish { piece, home })
  }

  // Those that move choose first, or one that fits anywhere could keep another from its only home.
  // If that leaves a large piece without room, the largest choose first instead.
  wishes = moving + staying
  move_in(wanted, host, wishes) else move_in(wanted, host, wishes.sorted_by(wish => wish.piece))
}

// Gives each wanted piece in turn the home that it wishes for if that still has room, or else the
// roomiest. Returns none if one was left without room.
fn move_in(wanted: [List<Int>], host: [List<Int>], wishes: [Wish]) -> List<Int>? {
  var rooms = host.map(piece => piece.size), homes = List.filled(wanted.size, 0)
  var vacancies =
    Heap.of(List.filled_by(host.size, home => Vacancy { home, room: rooms[home] }), has_more_room)
  for wish in wishes {
    size = wanted[wish.piece].size
    home = if wish.home is some(wished) and rooms[wished] >= size {
      wished
    } else {
      try roomiest(edit vacancies, rooms)
    }

    if rooms[home] < size { return none }

    rooms[home] -= size
    vacancies.push(Vacancy { home, room: rooms[home] }, has_more_room)
    homes[wish.piece] = home
  }

  homes
}

// The heap keeps a piece's older vacancies, which are dropped as they come to the top.
fn roomiest(edit vacancies: Heap<Vacancy>, rooms: [Int]) -> Int? {
  if rooms.is_empty() { return none }

  loop {
    vacancy = vacancies.peek() else panic("each host piece has a vacancy that's up to date")
    if vacancy.room == rooms[vacancy.home] { return vacancy.home }
    vacancies.pop(has_more_room)
  }
}

type Waiting { owner: Int, placed_neighbors: Int, arrival: Int }

fn goes_first(a: Waiting, b: Waiting) -> Bool {
  (a.placed_neighbors, b.arrival) > (b.placed_neighbors, a.arrival)
}

// Orders the wanted piece that has `first`. The next node is always one with the most neighbors
// before it, since that has the least choice of where to go.
pub fn growing_order(wanted: [List<Int>], first: Int, edit rng: random.Rng) -> List<Int> {
  var order = Set<Int>()
  var placed_neighbors = Map<Int, Int>()
  var queue = Heap<Waiting>()
  var arrival = 0
  queue.push(Waiting { owner: first, placed_neighbors: 0, arrival }, goes_first)
  while queue.pop(goes_first) is some(next) {
    decreases (wanted.size - order.size, queue.size)

    proof pigeonhole_in_range(order.keys(), owner => owner, 0, wanted.size)
    if order.has(next.owner) { continue }

    order.add(next.owner)
    var waiting = wanted[next.owner].filter(neighbor => not order.has(neighbor))
    rng.shuffle(edit waiting)
    for owner in waiting {
      placed_neighbors.increment(owner)
      arrival += 1
      queue.push(Waiting { owner, placed_neighbors: placed_neighbors[owner], arrival }, goes_first)
    }
  }

  order.keys()
}
