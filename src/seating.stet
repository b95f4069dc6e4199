// Gives children seats, one at a time, and moves earlier ones along if that makes room. Children
// who share a clique never get the same adult. This is a maximum flow, so a child is left out only
// if there's no way to seat them all.
import ./puzzle { Puzzle }

pub type Seating {
  options: [List<Size>],  // the adults who are open to each child
  clique_of: [Size],      // a label for each child
  free_seats: List<Size>,
  members: List<List<Size>>,
  // The children who got no seat, and those who are in their way and have nowhere else to go.
  pub readonly stuck: Set<Size> = Set(),
  is_exhausted: List<Bool>,  // these adults are full of stuck children
}

// A child who needs a new seat. If it had one, `displaced` says who wants that.
type Mover { child: Size, displaced: Displacement? }
type Displacement { from_adult: Size, by_mover: Size }

pub fn Seating.new(options: [List<Size>], clique_of: [Size], take seats: List<Size>) -> Seating {
  count = seats.size
  Seating {
    options,
    clique_of,
    free_seats: seats,
    members: List.filled(count, []),
    is_exhausted: List.filled(count, false),
  }
}

// Rivals from other cliques are avoided too, where that's easy.
pub fn Seating.seat(edit self, puzzle: Puzzle, child: Size) -> Bool {
  rivals = puzzle.children[child].rivals
  for adult in @options[child] {
    if @free_seats[adult] > 0 and not rivals.any(rival => @members[adult].has(rival)) {
      @shift_toward(adult, [Mover { child, displaced: none }], 0)
      return true
    }
  }

  @seat_by_moving_others(child)
}

// A breadth-first search for a chain of moves that ends at a free seat.
fn Seating.seat_by_moving_others(edit self, newcomer: Size) -> Bool {
  var movers: List<Mover> = [Mover { child: newcomer, displaced: none }]
  var is_moving = Set.of([newcomer]), is_tried = copy @is_exhausted, at: Size = 0
  while at < movers.size {
    child = movers[at].child
    for adult in @options[child] {
      if is_tried[adult] { continue }
      mate = @members[adult].find_where(member => @clique_of[member] == @clique_of[child])
      if mate is none and @free_seats[adult] > 0 {
        @shift_toward(adult, movers, at)
        return true
      }

      is_tried[adult] = mate is none
      for seat, member in @members[adult] {
        if (mate else seat) != seat or @stuck.has(member) or is_moving.has(member) { continue }
        is_moving.add(member)
        movers.push(Mover {
          child: member,
          displaced: Displacement { from_adult: adult, by_mover: at },
        })
      }
    }

    at += 1
  }

  @stuck.add_all(is_moving)
  @is_exhausted = is_tried
  false
}

fn Seating.shift_toward(edit self, free_adult: Size, movers: [Mover], last: Size) {
  @free_seats[free_adult] -= 1
  var adult = free_adult, at = last
  loop {
    mover = movers[at]
    @members[adult].push(mover.child)
    displaced = mover.displaced else return
    adult = displaced.from_adult
    at = displaced.by_mover
    @members[adult].retain(member => member != mover.child)
  }
}

// Each child's adult, once all of them have seats.
pub fn Seating.grouping(self) -> List<Size> {
  var adult_of: List<Size> = List.filled(@options.size, 0)
  for adult, group in @members {
    for child in group { adult_of[child] = adult }
  }

  adult_of
}
