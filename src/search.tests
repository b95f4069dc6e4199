import ./samples { breaks_no_rule, has_grouping, small_trip }

test "finds a grouping just when trying every one does" {
  var possible = 0
  for seed in 0..3000 {
    trip = small_trip(u64(seed))
    match solve(Puzzle.of(trip)) {
      :found(grouping) => {
        expect grouping.size == trip.students.size and breaks_no_rule(trip, grouping)
        possible += 1
      }
      :impossible => expect not has_grouping(trip)
    }
  }

  expect 1000 < possible < 2000  // Both answers have to be common, or this would show little.
}
