import ./samples { could_be_helped, plain_trip, tied_trip }

fn sets_of(ties: [Tie]) -> List<List<Size>> {
  labels = label_sets(Trip { ..plain_trip([(10, 5)], 2), ties })
  Set.of(labels.map(label => set_with(labels, label))).keys()
}

test "students with no tie are sets of one" { expect sets_of([]) == [[0], [1], [2], [3], [4]] }

test "a later tie can join two earlier sets" {
  ties = [Tie { students: [0, 1] }, Tie { students: [4, 3] }, Tie { students: [3, 1] }]
  expect sets_of(ties) == [[0, 1, 3, 4], [2]]
}

test "students are joined through their adult" {
  ties = [
    Tie { students: [0], adult: 0 },
    Tie { students: [1], adult: 1 },
    Tie { students: [2, 4] },
    Tie { students: [4], adult: 0, is_only: true },
  ]
  expect sets_of(ties) == [[0, 2, 4], [1], [3]]
}

test "a set is doomed just when no new adults would do" {
  var doomed = 0
  for seed in 0..2000 {
    trip = tied_trip(u64(seed))
    expect doomed_sets(trip).is_empty() == could_be_helped(trip)
    doomed += Int(not could_be_helped(trip))
  }

  expect 400 < doomed < 1600  // Both answers have to be common, or this would show little.
}
