// How a puzzle stands for a trip, and why a choice that fails for one adult fails for another who
// is alike.
part of puzzle

// Whether the child carries all of the rules about this student.
spec fn stands_for(child: Child, trip: Trip, index: Size) -> Bool {
  if index >= trip.students.size or child.may_join.size != trip.adults.size { return false }
  student = trip.students[index]
  (every ratio in trip.ratios {
    if ratio.covers(student.age) { child.limit <= ratio.limit }
  })
    and (every adult in 0..trip.adults.size {
      if child.may_join[adult] {
        (every needed in student.needs { trip.adults[adult].is_qualified(needed) })
          and (every separation in trip.separations {
            not (separation.students.has(index) and separation.adults.has(adult))
          })
          and every tie in trip.ties { tie.allows(index, adult) }
      }
    })
    and (every rival in child.rivals { rival < trip.students.size })
    and every other in 0..trip.students.size {
      child.rivals.has(other) == (other != index and are_separated(trip, index, other))
    }
}

spec fn are_separated(trip: Trip, one: Size, other: Size) -> Bool {
  any separation in trip.separations {
    separation.students.has(one) and separation.students.has(other)
  }
}

spec fn Puzzle.is_unjoined(self) -> Bool {
  every at, child in @children { child.tied == [at] and child.may_join.size == @groups.size }
}

// Whether children with the same label have the same adult.
spec fn follows(grouping: [Size], labels: [Size]) -> Bool {
  grouping.size == labels.size and every one in 0..labels.size {
    every other in 0..labels.size {
      if labels[one] == labels[other] { grouping[one] == grouping[other] }
    }
  }
}

spec fn are_rival_labels(puzzle: Puzzle, labels: [Size], one: Size, other: Size) -> Bool {
  labels.size == puzzle.children.size and any at, child in puzzle.children {
    labels[at] == one
      and any rival in child.rivals { rival < labels.size and labels[rival] == other }
  }
}

// Whether the child has all the rules of those with this label, and no others.
spec fn merges(child: Child, puzzle: Puzzle, labels: [Size], label: Size) -> Bool {
  if labels.size != puzzle.children.size or not puzzle.is_unjoined() { return false }
  child.tied.all_distinct(mate => mate)
    and (every mate in child.tied {
      mate < labels.size and labels[mate] == label and child.limit <= puzzle.children[mate].limit
    })
    and (every at, each in labels {
      if each == label { child.tied.has(at) }
    })
    and (any mate in child.tied {
      mate < labels.size and child.limit == puzzle.children[mate].limit
    })
    and (every rival in child.rivals { rival < labels.size })
    and (every at, each in labels {
      child.rivals.has(at) == (each != label and are_rival_labels(puzzle, labels, label, each))
    })
    and child.may_join.size == puzzle.groups.size
    and every adult, may_join in child.may_join {
      may_join
        == (child.tied.size <= child.limit
          and not are_rival_labels(puzzle, labels, label, label)
          and every mate in child.tied {
            mate < labels.size and puzzle.children[mate].may_join[adult]
          })
    }
}

spec fn joins(joined: Puzzle, puzzle: Puzzle, labels: [Size]) -> Bool {
  joined.groups == puzzle.groups
    and puzzle.has_mutual_rivals()
    and puzzle.is_unjoined()
    and labels.size == puzzle.children.size
    and labels.size == joined.children.size
    and (every at, child in joined.children { merges(child, puzzle, labels, labels[at]) })
    and every one in 0..labels.size {
      every other in 0..labels.size {
        if labels[one] == labels[other] { joined.children[one] == joined.children[other] }
      }
    }
}

proof fn merged_child_fits(
  child: Child,
  puzzle: Puzzle,
  labels: [Size],
  grouping: [Size],
  at: Size,
) {
  require puzzle.is_solved_by(grouping), follows(grouping, labels), at < labels.size
  require merges(child, puzzle, labels, labels[at])
  claim child.may_join[grouping[at]] and child.limit > puzzle.groups[grouping[at]].floor
  claim group_size(grouping, grouping[at]) <= child.limit
  claim every rival in child.rivals { grouping[rival] != grouping[at] }
  claim every mate in child.tied { grouping[mate] == grouping[at] }

  fits_in_its_group(child.tied)
  prove not are_rival_labels(puzzle, labels, labels[at], labels[at])
}

proof fn joined_keeps_solutions(joined: Puzzle, puzzle: Puzzle, labels: [Size]) {
  require joins(joined, puzzle, labels)
  claim every grouping: List<Size> {
    if puzzle.is_solved_by(grouping) and follows(grouping, labels) { joined.is_solved_by(grouping) }
  } by {
    prove every at in 0..grouping.size {
      joined.is_open(at, grouping[at])
        and group_size(grouping, grouping[at]) <= joined.children[at].limit
        and (every rival in joined.children[at].rivals { grouping[rival] != grouping[at] })
        and every mate in joined.children[at].tied { grouping[mate] == grouping[at] }
    } by {
      merged_child_fits(joined.children[at], puzzle, labels, grouping, at)
    }
  }
}

proof fn joined_adds_no_solutions(joined: Puzzle, puzzle: Puzzle, labels: [Size]) {
  require joins(joined, puzzle, labels)
  claim every grouping: List<Size> {
    if joined.permits(grouping) { puzzle.permits(grouping) and follows(grouping, labels) }
  } by {
    prove follows(grouping, labels)
    prove every at, child in puzzle.children {
      every rival in child.rivals { grouping[rival] != grouping[at] }
    }
  }
}

proof fn joined_is_well_formed(joined: Puzzle, puzzle: Puzzle, labels: [Size]) {
  require joins(joined, puzzle, labels)
  claim joined.is_well_formed()

  prove every one in labels {
    every other in labels {
      if are_rival_labels(puzzle, labels, one, other) {
        are_rival_labels(puzzle, labels, other, one)
      }
    }
  }
}

spec fn could_swap(puzzle: Puzzle, one: Size, other: Size) -> Bool {
  one < puzzle.groups.size
    and other < puzzle.groups.size
    and puzzle.groups[one].room == puzzle.groups[other].room
    and every child in 0..puzzle.children.size {
      puzzle.is_open(child, one) == puzzle.is_open(child, other)
    }
}

spec fn traded(adult: Size, one: Size, other: Size) -> Size {
  if adult == one { other } else if adult == other { one } else { adult }
}

spec fn swapped(grouping: [Size], one: Size, other: Size) -> [Size] {
  grouping.map(adult => traded(adult, one, other))
}

proof fn swap_keeps_sizes(grouping: [Size], one: Size, other: Size, adult: Size) {
  claim group_size(swapped(grouping, one, other), adult)
    == group_size(grouping, traded(adult, one, other))
}

proof fn swap_keeps_solution(puzzle: Puzzle, grouping: [Size], one: Size, other: Size) {
  require could_swap(puzzle, one, other), puzzle.is_solved_by(grouping)
  claim puzzle.is_solved_by(swapped(grouping, one, other))

  spec after = swapped(grouping, one, other)
  prove every adult in 0..puzzle.groups.size {
    group_size(after, adult) == group_size(grouping, traded(adult, one, other))
  } by {
    swap_keeps_sizes(grouping, one, other, adult)
  }
}

proof fn hopeless_for_both(puzzle: Puzzle, choice: Choice, other: Size) {
  require could_swap(puzzle, choice.adult(), other), puzzle.is_hopeless(choice)
  claim puzzle.is_hopeless(choice.given_to(other))

  prove every grouping: List<Size> {
    if puzzle.is_solved_by(grouping) { not puzzle.is_solved_with(grouping, choice.given_to(other)) }
  } by {
    swap_keeps_solution(puzzle, grouping, choice.adult(), other)
    prove not puzzle.is_solved_with(swapped(grouping, choice.adult(), other), choice)
  }
}
