import ./samples { breaks_no_rule, has_grouping, small_trip, tied_trip }

test "finds a valid grouping for each small trip that has one" {
  has_ties = each(false, true)
  for seed in 0..1000 {
    trip = if has_ties { tied_trip(u64(seed)) } else { small_trip(u64(seed)) }
    puzzle = Puzzle.of(trip)
    var shuffle = Shuffle(puzzle)
    match shuffle.run(500) {
      some(grouping) =>
        expect grouping.size == trip.students.size and breaks_no_rule(trip, grouping)
      none => expect not has_grouping(trip)
    }
  }
}
