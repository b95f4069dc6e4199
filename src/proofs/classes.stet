// Why no grouping gets by with fewer adults than the classes are counted to need.
part of classes

spec fn is_in_order(puzzle: Puzzle, class: [Size]) -> Bool {
  class.all_distinct(child => child)
    and (every child in class { child < puzzle.children.size })
    and every later in 0..class.size {
      every earlier in 0..later {
        puzzle.children[class[earlier]].limit <= puzzle.children[class[later]].limit
      }
    }
}

spec fn are_apart(puzzle: Puzzle, class: [Size], others: [Size]) -> Bool {
  every child in class {
    child < puzzle.children.size and every other in others {
      puzzle.children[child].rivals.has(other)
        or (puzzle.children[child].limit == 1 and other != child)
    }
  }
}

// Whether this adult has any of these children.
spec fn leads(children: [Size], grouping: [Size], adult: Int) -> Bool {
  any child in children { child < grouping.size and grouping[child] == adult }
}

spec fn are_leaders(children: [Size], grouping: [Size], adults: [Size]) -> Bool {
  adults.all_distinct(adult => adult) and every adult in adults { leads(children, grouping, adult) }
}

// Whether the children are spread over at least this many adults.
spec fn take_up(children: [Size], grouping: [Size], count: Int) -> Bool {
  any adults: List<Size> {
    adults.size == count and are_leaders(children, grouping, adults)
  }
}

// Whether this many of the class's adults have at most `seats` of its children between them.
spec fn seat_at_most(class: [Size], grouping: [Size], count: Int, seats: Int) -> Bool {
  any adults: List<Size> {
    adults.size == count
      and are_leaders(class, grouping, adults)
      and seated(class, grouping, adults) <= seats
  }
}

proof fn seated_by_one_more(class: [Size], grouping: [Size], adults: [Size], adult: Size) {
  claim seated(class, grouping, adults + [adult])
    <= seated(class, grouping, adults) + taken(class, grouping, adult)
}

// These adults can't have all the children up to `at`. So one of those children has another adult,
// whose group is no larger than the limit at `at`.
proof fn one_more_adult(
  puzzle: Puzzle,
  class: [Size],
  grouping: [Size],
  count: Int,
  seats: Int,
  at: Size,
) {
  require puzzle.is_solved_by(grouping), is_in_order(puzzle, class)
  require seat_at_most(class, grouping, count, seats), seats <= at < class.size

  spec more_seats = seats + puzzle.children[class[at]].limit
  claim seat_at_most(class, grouping, count + 1, more_seats)

  prove every adults: List<Size> {
    if adults.size == count
        and are_leaders(class, grouping, adults)
        and seated(class, grouping, adults) <= seats {
      seat_at_most(class, grouping, count + 1, more_seats)
    }
  } by {
    prove every left in 0..=at {
      if not adults.has(grouping[class[left]]) {
        seat_at_most(class, grouping, count + 1, more_seats)
      }
    } by {
      spec adult = grouping[class[left]]
      seated_by_one_more(class, grouping, adults, adult)
      taken_fit_in_group(class, grouping, adult)
      pigeonhole_in_range(adults + [adult], each => each, 0, puzzle.groups.size)
    }
  }
}

proof fn adults_add_up(
  puzzle: Puzzle,
  class: [Size],
  others: [Size],
  grouping: [Size],
  for_class: Int,
  for_others: Int,
) {
  require puzzle.is_solved_by(grouping), are_apart(puzzle, class, others)
  require take_up(class, grouping, for_class), take_up(others, grouping, for_others)
  claim take_up(others + class, grouping, for_others + for_class)

  prove every ours: List<Size> {
    every theirs: List<Size> {
      if are_leaders(class, grouping, ours) and are_leaders(others, grouping, theirs) {
        take_up(others + class, grouping, theirs.size + ours.size)
      }
    }
  } by {
    prove every adult in ours { not theirs.has(adult) }  // Nobody has children from both sides.
    pigeonhole_in_range(theirs + ours, adult => adult, 0, puzzle.groups.size)
  }
}

spec fn has_all_open_to(adults: [Size], puzzle: Puzzle, children: [Size]) -> Bool {
  every adult in 0..puzzle.groups.size {
    if any child in children { puzzle.is_open(child, adult) } { adults.has(adult) }
  }
}

proof fn no_more_than_there_are(
  puzzle: Puzzle,
  children: [Size],
  grouping: [Size],
  count: Int,
  available: [Size],
) {
  require puzzle.is_solved_by(grouping), take_up(children, grouping, count)
  require has_all_open_to(available, puzzle, children)
  claim count <= available.size

  prove every adults: List<Size> {
    if are_leaders(children, grouping, adults) { adults.size <= available.size }
  } by {
    pigeonhole(adults, adult => adult, available)
  }
}
