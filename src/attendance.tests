import ./samples { plain_trip }

// S0 to S3, and A0 to A2.
fn everyone() -> Trip { plain_trip([(10, 4)], 3) }

fn absences(students: [Size], adults: [Size] = []) -> Absences {
  Absences { students: Set.of(students), adults: Set.of(adults) }
}

fn ties_without(ties: [Tie], absent: Absences) -> List<Tie> {
  without_absent(Trip { ..everyone(), ties }, absent).ties
}

test "the absent are listed apart from those who came, students first and in order" {
  trip = without_absent(everyone(), absences([2, 0], [1]))
  expect trip.students.map(student => student.name) == ["S1", "S3"]
  expect trip.adults.map(adult => adult.name) == ["A0", "A2"]
  expect trip.absent == ["S0", "S2", "A1"]
}

test "a separation holds among those who came, so long as two did" {
  separations: List<Separation> = [
    Separation { students: [3, 0, 1] },
    Separation { students: [0, 2] },
    Separation { students: [2], adults: [0, 2] },
    Separation { students: [2], adults: [0] },
  ]
  expect without_absent(Trip { ..everyone(), separations }, absences([0], [0])).separations
    == [Separation { students: [2, 0] }, Separation { students: [1], adults: [1] }]
}

test "those who came stay together when a buddy or a parent is absent" {
  ties = [Tie { students: [3, 0, 1], adult: 0 }, Tie { students: [0, 2], adult: 2 }]
  expect ties_without(ties, absences([0], [0]))
    == [Tie { students: [2, 0] }, Tie { students: [1], adult: 1 }]
}

test "nobody is tied through someone who's absent" {
  expect ties_without([Tie { students: [0, 1] }, Tie { students: [1, 2] }], absences([1])) == []
  ties = [Tie { students: [0], adult: 1 }, Tie { students: [2], adult: 1 }]
  expect ties_without(ties, each(absences([], [1]), absences([0, 2]))) == []
}

test "an aide who came has nobody else, whichever of their students are absent" {
  tie = Tie { students: [0, 3], adult: 1, is_only: true }
  expect ties_without([tie], absences([0])) == [Tie { ..tie, students: [2] }]
  expect ties_without([tie], absences([0, 3])) == [Tie { ..tie, students: [] }]
  expect ties_without([tie], absences([0, 3], [1])) == []
}

test "an aide is missed just when one of their students came" {
  tie = Tie { students: [0, 3], adult: 1, is_only: true }
  expect lacks_aide(tie, absences([0], [1]))
  expect not lacks_aide(tie, each(absences([0, 3], [1]), absences([1], [0])))
  expect not lacks_aide(Tie { ..tie, is_only: false }, absences([], [1]))
}
