// Decides where a fresh layout begins, and in what order its chains are first grown.
//
// Either graph may be in several connected pieces, as a host often is once nodes break. No path
// leads out of a host piece, so each wanted piece is given one as its home.

import random

// A host piece, and its size less the sizes of the wanted pieces that it's home to.
type Vacancy { home: Int, room: Int }

fn has_more_room(a: Vacancy, b: Vacancy) -> Bool { (a.room, b.home) > (b.room, a.home) }

// Gives each wanted piece the host piece with the most room left, which is usually the best.
pub fn roomiest_homes(wanted: [List<Int>], host: [List<Int>]) -> List<Int>? {
  move_in(wanted, host, wishes: List<Int?>.filled(wanted.size, none))
}

// The piece with the most room may have the wrong shape, or be needed for others. So here any piece
// that's large enough may be chosen.
pub fn random_homes(wanted: [List<Int>], host: [List<Int>], edit rng: random.Rng) -> List<Int>? {
  var wishes = List<Int?>()
  for piece in wanted {
    large_enough = host.partition_point(home => home.size >= piece.size)
    if large_enough == 0 { return none }

    wishes.push(rng.below(large_enough))
  }

  move_in(wanted, host, wishes)
}

// Gives each wanted piece the home that it wishes for if that still has room, or else the roomiest.
// Returns none if one was left without room.
fn move_in(wanted: [List<Int>], host: [List<Int>], wishes: [Int?]) -> List<Int>? {
  var rooms = host.map(piece => piece.size), homes = List<Int>()
  var vacancies =
    Heap.of(List.filled_by(host.size, home => Vacancy { home, room: rooms[home] }), has_more_room)
  for index, piece in wanted {
    home = if wishes[index] is some(wish) and rooms[wish] >= piece.size {
      wish
    } else {
      try roomiest(edit vacancies, rooms)
    }

    if rooms[home] < piece.size { return none }

    rooms[home] -= piece.size
    vacancies.push(Vacancy { home, room: rooms[home] }, has_more_room)
    homes.push(home)
  }

  homes
}

// The heap keeps a piece's older vacancies, which are dropped as they come to the top.
fn roomiest(edit vacancies: Heap<Vacancy>, rooms: [Int]) -> Int? {
  if rooms.is_empty() { return none }

  loop {
    vacancy = vacancies.peek() else panic("each host piece has a vacancy that's up to date")
    if vacancy.room == rooms[vacancy.home] { return vacancy.home }
    vacancies.pop(has_more_room)
  }
}

type Candidate { owner: Int, placed_neighbors: Int, arrival: Int }

fn goes_first(a: Candidate, b: Candidate) -> Bool {
  (a.placed_neighbors, b.arrival) > (b.placed_neighbors, a.arrival)
}

// Orders the wanted piece that has `first`. The next node is always one with the most neighbors
// before it, since that has the least choice of where to go.
pub fn growing_order(wanted: [List<Int>], first: Int, edit rng: random.Rng) -> List<Int> {
  var order = Set<Int>()
  var placed_neighbors = Map<Int, Int>()
  var candidates = Heap<Candidate>()
  var arrival = 0
  candidates.push(Candidate { owner: first, placed_neighbors: 0, arrival }, goes_first)
  while candidates.pop(goes_first) is some(next) {
    decreases (wanted.size - order.size, candidates.size)

    proof pigeonhole_in_range(order.keys(), owner => owner, 0, wanted.size)
    if order.has(next.owner) { continue }

    order.add(next.owner)
    var waiting = wanted[next.owner].filter(neighbor => not order.has(neighbor))
    rng.shuffle(edit waiting)
    for owner in waiting {
      placed_neighbors.increment(owner)
      arrival += 1
      candidates.push(
        Candidate { owner, placed_neighbors: placed_neighbors[owner], arrival },
        goes_first,
      )
    }
  }

  order.keys()
}
