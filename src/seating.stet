// Gives children seats, one at a time, and moves earlier ones along if that makes room. This is a
// bipartite matching, so a child is left out only if there's no way to seat them all.
import ./puzzle { Puzzle }

pub type Seating {
  free_seats: List<Size>,
  members: List<List<Size>>,
  // These adults are full, and so is every adult that their children could move to.
  is_stuck: List<Bool>,
}

// How a search for a free seat reached an adult: this child would come, leaving that adult.
type Move { child: Size, from: Size? }

pub fn Seating.new(take seats: List<Size>) -> Seating {
  count = seats.size
  Seating {
    free_seats: seats,
    members: List.filled(count, []),
    is_stuck: List.filled(count, false),
  }
}

// `options` has the adults who are open to each child. Rivals are avoided where that's easy.
pub fn Seating.seat(edit self, puzzle: Puzzle, options: [List<Size>], child: Size) -> Bool {
  rivals = puzzle.children[child].rivals
  for adult in options[child] {
    if @free_seats[adult] > 0 and not rivals.any(rival => @members[adult].has(rival)) {
      @free_seats[adult] -= 1
      @members[adult].push(child)
      return true
    }
  }

  @seat_by_moving_others(options, child)
}

fn Seating.seat_by_moving_others(edit self, options: [List<Size>], child: Size) -> Bool {
  var reached_by: List<Move?> = List.filled(@members.size, none), moves = Deque<Move>()
  moves.push_back(Move { child, from: none })
  while moves.pop_front() is some(move) {
    for adult in options[move.child] {
      if @is_stuck[adult] or reached_by[adult] is not none { continue }
      reached_by[adult] = move
      if @free_seats[adult] > 0 {
        @shift_toward(adult, reached_by)
        return true
      }

      for member in @members[adult] { moves.push_back(Move { child: member, from: adult }) }
    }
  }

  for adult, move in reached_by {
    if move is not none { @is_stuck[adult] = true }
  }

  false
}

fn Seating.shift_toward(edit self, free_adult: Size, reached_by: [Move?]) {
  @free_seats[free_adult] -= 1
  var adult = free_adult
  loop {
    move = reached_by[adult] else panic("each adult on the path was reached")
    @members[adult].push(move.child)
    adult = move.from else return
    @members[adult].retain(member => member != move.child)
  }
}

// The seated children who are in the way of those who got no seat.
pub fn Seating.stuck(self) -> List<Size> {
  var children = List<Size>()
  for adult, group in @members {
    if @is_stuck[adult] { children.extend(group) }
  }

  children
}

// Each child's adult, once all of them have seats.
pub fn Seating.grouping(self) -> List<Size> {
  var adult_of: List<Size> = List.filled(@members.sum(group => group.size), 0)
  for adult, group in @members {
    for child in group { adult_of[child] = adult }
  }

  adult_of
}
