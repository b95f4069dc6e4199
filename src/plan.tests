import ./samples { breaks_no_rule, has_grouping, small_trip }

test "a search that's reported as slow goes on to the right answer" {
  patience = each(0, usual_turns)
  var notices = 0
  for seed in 0..300 {
    trip = small_trip(u64(seed))
    match plan(trip, () => notices += 1, patience) {
      :grouped(grouping) => expect breaks_no_rule(trip, grouping)
      :impossible => expect not has_grouping(trip)
    }
  }

  expect (notices > 0) == (patience == 0)
}
