import ./samples { breaks_no_rule, plain_trip, set_of, small_trip, tied_trip }
import ./search
import ./trip { Separation, Tie, Trip }

fn sizes(trip: Trip, grouping: [Size]) -> List<Int> {
  List.filled_by(trip.adults.size, adult => grouping.count(each => each == adult))
}

fn evened_sizes(trip: Trip) -> List<Int> {
  puzzle = Puzzle.of(trip)
  :found(grouping) = search.solve(puzzle) else panic("the trip is possible")
  sizes(trip, even_out(puzzle, grouping)).sorted()
}

test "groups are as even as their ratios let them be" {
  expect evened_sizes(plain_trip([(10, 23)], 5)) == [4, 4, 5, 5, 5]
  expect evened_sizes(plain_trip([(5, 8), (10, 8)], 8)) == [2, 2, 2, 2, 2, 2, 2, 2]
  expect evened_sizes(plain_trip([(5, 7), (10, 29)], 6)) == [4, 4, 7, 7, 7, 7]
  expect evened_sizes(plain_trip([(10, 2)], 3)) == [0, 1, 1]
}

test "a child makes way for one who can't go to the small group" {
  var trip = plain_trip([(10, 6)], 3)
  trip.separations = indexes(3).map(student => Separation { students: [student], adults: [2] })
  expect sizes(trip, even_out(Puzzle.of(trip), [0, 0, 0, 1, 1, 2])) == [2, 2, 2]
}

test "no rule is broken, and no single move would make the groups more even" {
  for seed in 0..2000 {
    trip = small_trip(u64(seed))
    puzzle = Puzzle.of(trip)
    :found(grouping) = search.solve(puzzle) else continue
    evened = even_out(puzzle, grouping)
    expect evened.size == grouping.size and breaks_no_rule(trip, evened)

    size_of = sizes(trip, evened)
    for student, from in evened {
      for to, size in size_of {
        var moved = copy evened
        moved[student] = to
        expect size + 2 > size_of[from] or not breaks_no_rule(trip, moved)
      }
    }
  }
}

test "a tied set moves as one, and only if that leaves the groups closer in size" {
  var trip = plain_trip([(10, 6)], 2)
  trip.ties = [Tie { students: [0, 1] }, Tie { students: [2, 3] }, Tie { students: [4, 5] }]
  expect even_out(Puzzle.of(trip), [0, 0, 0, 0, 0, 0]) == [1, 1, 0, 0, 0, 0]
}

test "no tie is broken, and no child or tied set could leave two groups closer in size" {
  for seed in 0..4000 {
    trip = tied_trip(u64(seed))
    puzzle = Puzzle.of(trip)
    :found(grouping) = search.solve(puzzle) else continue
    evened = even_out(puzzle, grouping)
    expect evened.size == grouping.size and breaks_no_rule(trip, evened)

    size_of = sizes(trip, evened)
    for student, from in evened {
      set = set_of(trip, student)
      for to, size in size_of {
        var moved = copy evened
        for member in set { moved[member] = to }
        gap = size_of[from] - size
        expect (gap - 2 * set.size).abs() >= gap.abs() or not breaks_no_rule(trip, moved)
      }
    }
  }
}
