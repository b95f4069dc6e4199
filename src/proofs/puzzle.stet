// Why a choice that fails for one adult fails for another who is alike.
part of puzzle

spec fn Puzzle.has_limits_of(self, other: Puzzle) -> Bool {
  @children.size == other.children.size
    and every child in 0..@children.size { @children[child].limit == other.children[child].limit }
}

spec fn could_swap(puzzle: Puzzle, one: Size, other: Size) -> Bool {
  one < puzzle.groups.size
    and other < puzzle.groups.size
    and puzzle.groups[one].room == puzzle.groups[other].room
    and every child in 0..puzzle.children.size {
      puzzle.is_open(child, one) == puzzle.is_open(child, other)
    }
}

spec fn traded(adult: Size, one: Size, other: Size) -> Size {
  if adult == one { other } else if adult == other { one } else { adult }
}

spec fn swapped(grouping: [Size], one: Size, other: Size) -> [Size] {
  grouping.map(adult => traded(adult, one, other))
}

proof fn swap_keeps_sizes(grouping: [Size], one: Size, other: Size, adult: Size) {
  claim group_size(swapped(grouping, one, other), adult)
    == group_size(grouping, traded(adult, one, other))
}

proof fn swap_keeps_solution(puzzle: Puzzle, grouping: [Size], one: Size, other: Size) {
  require could_swap(puzzle, one, other), puzzle.is_solved_by(grouping)
  claim puzzle.is_solved_by(swapped(grouping, one, other))

  spec after = swapped(grouping, one, other)
  prove every adult in 0..puzzle.groups.size {
    group_size(after, adult) == group_size(grouping, traded(adult, one, other))
  } by {
    swap_keeps_sizes(grouping, one, other, adult)
  }
}

proof fn hopeless_for_both(puzzle: Puzzle, choice: Choice, other: Size) {
  require could_swap(puzzle, choice.adult(), other), puzzle.is_hopeless(choice)
  claim puzzle.is_hopeless(choice.given_to(other))

  prove every grouping: List<Size> {
    if puzzle.is_solved_by(grouping) { not puzzle.is_solved_with(grouping, choice.given_to(other)) }
  } by {
    swap_keeps_solution(puzzle, grouping, choice.adult(), other)
    prove not puzzle.is_solved_with(swapped(grouping, choice.adult(), other), choice)
  }
}
