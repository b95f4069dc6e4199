// An exhaustive search for a grouping. It makes a choice and explores what follows, and if that's
// nothing, it rules the choice out. Floors are chosen first, since once each group's ratio is
// known, seating does all the rest apart from separating rivals.
import ./bottlenecks { Bottlenecks }
import ./puzzle { Choice, Puzzle, indexes }
import ./seating { Seating }

pub type Outcome = found(List<Size>) | impossible

pub fn solve(puzzle: Puzzle) -> Outcome { explore(puzzle, Bottlenecks.of(puzzle)) }

fn explore(take puzzle: Puzzle, bottlenecks: Bottlenecks) -> Outcome {
  loop {
    puzzle.tighten()
    options = List.filled_by(puzzle.children.size, child => puzzle.options(child))
    floors = List.filled_by(puzzle.groups.size, adult => next_floor(puzzle, adult))
    if bottlenecks.rule_out(puzzle, options, floors.map(floor => floor is not none)) {
      return :impossible
    }

    grouping = seat_everyone(puzzle, options)
    if is_solution(puzzle, grouping) { return :found(grouping) }

    choice = next_choice(puzzle, options, floors, grouping)
    var narrowed = puzzle
    narrowed.assume(choice)
    if explore(narrowed, bottlenecks) is :found(solution) { return :found(solution) }
    puzzle.rule_out(choice)
  }
}

// Fills the groups up to their room. The result may break a ratio or put rivals together.
fn seat_everyone(puzzle: Puzzle, options: [List<Size>]) -> List<Size> {
  var seating = Seating(puzzle.groups.map(group => group.room))
  for child in indexes(options.size).sorted_by(child => puzzle.children[child].limit) {
    if not seating.seat(puzzle, options, child) { panic("too few seats are a shortage") }
  }

  seating.grouping()
}

fn is_solution(puzzle: Puzzle, grouping: [Size]) -> Bool {
  var sizes = List.filled(puzzle.groups.size, 0)
  for adult in grouping { sizes[adult] += 1 }
  every child, adult in grouping {
    sizes[adult] <= puzzle.children[child].limit
      and puzzle.children[child].rivals.all(rival => grouping[rival] != adult)
  }
}

fn next_choice(puzzle: Puzzle, options: [List<Size>], floors: [Size?], grouping: [Size]) -> Choice {
  for adult, next in floors {
    if next is some(floor) { return :raise_floor(adult, floor) }
  }

  child = indexes(options.size)
      .filter(each => options[each].size > 1 and not puzzle.children[each].rivals.is_empty())
      .min_by(each => options[each].size)
    else panic("with every ratio settled, only rivals who have options can spoil a seating")
  :place(child, grouping[child])
}

// The floor that would let a group be as large as its room, unless it already may be.
fn next_floor(puzzle: Puzzle, adult: Size) -> Size? {
  var floor: Size? = none
  for child, each in puzzle.children {
    if each.limit < puzzle.groups[adult].room and puzzle.allows(child, adult) {
      floor = max(each.limit, floor else 0)
    }
  }

  floor
}
