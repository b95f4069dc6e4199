import ./samples { breaks_no_rule, has_grouping, small_trip }

test "finds a valid grouping for each small trip that has one" {
  for seed in 0..1000 {
    trip = small_trip(u64(seed))
    puzzle = Puzzle.of(trip)
    var shuffle = Shuffle(puzzle)
    match shuffle.run(500) {
      some(grouping) =>
        expect grouping.size == trip.students.size and breaks_no_rule(trip, grouping)
      none => expect not has_grouping(trip)
    }
  }
}
