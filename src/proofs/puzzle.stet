// How a puzzle stands for a trip, and why a choice that fails for one adult fails for another who
// is alike.
part of puzzle

// Whether the child carries all of the rules about this student.
spec fn stands_for(child: Child, trip: Trip, index: Size) -> Bool {
  if index >= trip.students.size or child.may_join.size != trip.adults.size { return false }
  student = trip.students[index]
  (every ratio in trip.ratios {
    if ratio.covers(student.age) { child.limit <= ratio.limit }
  })
    and (every adult in 0..trip.adults.size {
      if child.may_join[adult] {
        (every needed in student.needs { trip.adults[adult].is_qualified(needed) })
          and every separation in trip.separations {
            not (separation.students.has(index) and separation.adults.has(adult))
          }
      }
    })
    and (every rival in child.rivals { rival < trip.students.size })
    and every other in 0..trip.students.size {
      child.rivals.has(other) == (other != index and are_separated(trip, index, other))
    }
}

spec fn are_separated(trip: Trip, one: Size, other: Size) -> Bool {
  any separation in trip.separations {
    separation.students.has(one) and separation.students.has(other)
  }
}

spec fn could_swap(puzzle: Puzzle, one: Size, other: Size) -> Bool {
  one < puzzle.groups.size
    and other < puzzle.groups.size
    and puzzle.groups[one].room == puzzle.groups[other].room
    and every child in 0..puzzle.children.size {
      puzzle.is_open(child, one) == puzzle.is_open(child, other)
    }
}

spec fn traded(adult: Size, one: Size, other: Size) -> Size {
  if adult == one { other } else if adult == other { one } else { adult }
}

spec fn swapped(grouping: [Size], one: Size, other: Size) -> [Size] {
  grouping.map(adult => traded(adult, one, other))
}

proof fn swap_keeps_sizes(grouping: [Size], one: Size, other: Size, adult: Size) {
  claim group_size(swapped(grouping, one, other), adult)
    == group_size(grouping, traded(adult, one, other))
}

proof fn swap_keeps_solution(puzzle: Puzzle, grouping: [Size], one: Size, other: Size) {
  require could_swap(puzzle, one, other), puzzle.is_solved_by(grouping)
  claim puzzle.is_solved_by(swapped(grouping, one, other))

  spec after = swapped(grouping, one, other)
  prove every adult in 0..puzzle.groups.size {
    group_size(after, adult) == group_size(grouping, traded(adult, one, other))
  } by {
    swap_keeps_sizes(grouping, one, other, adult)
  }
}

proof fn hopeless_for_both(puzzle: Puzzle, choice: Choice, other: Size) {
  require could_swap(puzzle, choice.adult(), other), puzzle.is_hopeless(choice)
  claim puzzle.is_hopeless(choice.given_to(other))

  prove every grouping: List<Size> {
    if puzzle.is_solved_by(grouping) { not puzzle.is_solved_with(grouping, choice.given_to(other)) }
  } by {
    swap_keeps_solution(puzzle, grouping, choice.adult(), other)
    prove not puzzle.is_solved_with(swapped(grouping, choice.adult(), other), choice)
  }
}
