import ./samples { breaks_no_rule, has_grouping, small_trip, tied_trip }

test "a search that's reported as slow goes on to the right answer" {
  patience = each(0, usual_turns)
  has_ties = each(false, true)
  var notices = 0
  for seed in 0..300 {
    trip = if has_ties { tied_trip(u64(seed)) } else { small_trip(u64(seed)) }
    match plan(trip, () => notices += 1, patience) {
      :grouped(grouping) => expect breaks_no_rule(trip, grouping)
      :impossible => expect not has_grouping(trip)
    }
  }

  expect (notices > 0) == (patience == 0)
}
