import ./samples { breaks_no_rule, has_grouping, idle_aide_trip, small_trip, tied_trip }

test "a search that's reported as slow goes on to the right answer" {
  patience = each(0, usual_turns)
  kind = each("plain", "tied", "idle aide")
  var notices = 0
  for seed in 0..300 {
    trip = match kind {
      "plain" => small_trip(u64(seed))
      "tied" => tied_trip(u64(seed))
      else => idle_aide_trip(u64(seed))
    }

    match plan(trip, () => notices += 1, patience) {
      :grouped(grouping) => expect breaks_no_rule(trip, grouping)
      :impossible => expect not has_grouping(trip)
    }
  }

  expect (notices > 0) == (patience == 0)
}
