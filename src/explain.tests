import ./explanation { Remedy }
import ./lists { indexes }
import ./puzzle { Puzzle }
import ./samples {
  classes_trip, could_be_a_group, could_be_helped, has_grouping, idle_aide_trip, medication,
  plain_trip, set_of, small_trip, tied_trip,
}
import ./search
import ./trip { Ratio, Separation, Student, Tie }

fn has_only_demands_of(part: Trip, trip: Trip) -> Bool {
  part.adults == trip.adults
    and part.ratios.all(ratio => trip.ratios.has(ratio))
    and part.separations.all(separation => trip.separations.has(separation))
    and part.ties.all(tie => trip.ties.has(tie))
    and part.students.size == trip.students.size
    and every at, student in part.students {
      whole = trip.students[at]
      Student { ..student, needs: whole.needs } == whole
        and student.needs.all(need => whole.needs.has(need))
    }
}

// The trip without each one of its ratios, needs, separations and ties in turn.
fn each_without_one(trip: Trip) -> List<Trip> {
  var trips = List<Trip>()
  for at in 0..trip.ratios.size {
    trips.push(trip)
    _ = trips[trips.size - 1].ratios.remove(at)
  }

  for at in 0..trip.separations.size {
    trips.push(trip)
    _ = trips[trips.size - 1].separations.remove(at)
  }

  for at in 0..trip.ties.size {
    trips.push(trip)
    _ = trips[trips.size - 1].ties.remove(at)
  }

  for index, student in trip.students {
    for at in 0..student.needs.size {
      trips.push(trip)
      _ = trips[trips.size - 1].students[index].needs.remove(at)
    }
  }

  trips
}

// Whether no adult could take this student, even with nobody else in the group.
fn has_no_adult(trip: Trip, student: Size) -> Bool {
  separations = trip.separations
    .filter(separation => separation.students.has(student))
    .flat_map(separation => separation.adults.map(at => Separation { students: [0], adults: [at] }))
  ties =
    trip.ties.map(tie => Tie { ..tie, students: if tie.students.has(student) { [0] } else { [] } })
  not has_grouping(Trip { ..trip, students: [trip.students[student]], separations, ties })
}

// A student's own conflict keeps all that leaves them no adult, even if a part of that is
// impossible for another reason.
fn has_nothing_to_spare(conflict: Trip) -> Bool {
  easier = each_without_one(conflict)
  easier.all(each => has_grouping(each))
    or indexes(conflict.students.size).any(
      student => has_no_adult(conflict, student)
        and easier.all(each => not has_no_adult(each, student))
    )
}

test "a conflict is a part of the trip that's impossible, with nothing to spare" {
  for seed in 0..600 {
    trip = small_trip(u64(seed))
    if trip.adults.is_empty() or trip.students.size > 6 or has_grouping(trip) { continue }
    Explanation { conflicts, remedy: some(remedy) } = explain(trip) else panic("adults would help")
    expect not conflicts.is_empty()
    for conflict in conflicts {
      expect has_only_demands_of(conflict, trip) and not has_grouping(conflict)
      expect has_nothing_to_spare(conflict)
    }

    expect has_grouping(remedy.applied_to(trip))
    expect not has_grouping(Remedy { ..remedy, adults: remedy.adults - 1 }.applied_to(trip))
  }
}

fn without_ties(trip: Trip) -> Trip { Trip { ..trip, ties: [] } }

// A doomed set's conflict keeps all that shows that more adults wouldn't help.
fn just_dooms(conflict: Trip) -> Bool {
  not could_be_helped(conflict) and each_without_one(conflict).all(each => could_be_helped(each))
}

test "with ties, each conflict has nothing to spare, and what's said of more adults is true" {
  has_idle_aide = each(false, true)
  var helped = 0, beyond_help = 0
  for seed in 0..4000 {
    trip = if has_idle_aide { idle_aide_trip(u64(seed)) } else { tied_trip(u64(seed)) }
    if trip.adults.is_empty() or has_grouping(trip) { continue }
    Explanation { conflicts, remedy } = explain(trip)
    for conflict in conflicts {
      expect has_only_demands_of(conflict, trip) and not has_grouping(conflict)
      expect has_nothing_to_spare(conflict) or just_dooms(conflict)
    }

    for student in 0..trip.students.size {
      expect conflicts.any(each => has_no_adult(each, student)) == has_no_adult(trip, student)
      expect conflicts.any(each => has_no_adult(without_ties(each), student))
        == has_no_adult(without_ties(trip), student)

      set = set_of(trip, student)
      expect could_be_a_group(trip, set)
        or conflicts.any(each => set.any(one => not could_be_a_group(each, set_of(each, one))))
    }

    expect (remedy is not none) == could_be_helped(trip)
    if remedy is some(found) {
      expect has_grouping(found.applied_to(trip))
      expect not has_grouping(Remedy { ..found, adults: found.adults - 1 }.applied_to(trip))
      helped += 1
    } else {
      beyond_help += 1
    }
  }

  expect helped > 300 and beyond_help > 300  // Both have to be common, or this would show little.
}

test "a small trip whose ties are hard to fit still has nothing to spare" {
  ages = [5, 7, 7, 9, 9, 7, 9, 7, 9, 7, 5, 7, 9, 7, 9, 7, 7]
  var trip = plain_trip(ages.map(age => (age, 1)), 5)
  for at, limit in [3, 5, 4] { trip.ratios[at].limit = limit }
  for student in [4, 9] { trip.students[student].needs = [medication(0)] }
  for adult in [0, 2, 4] { trip.adults[adult].may_give = [medication(0)] }
  trip.separations = [Separation { students: [3, 10] }, Separation { students: [11, 16] }]
  trip.ties = [
    Tie { students: [15], adult: 1, is_only: true },
    Tie { students: [8], adult: 2 },
    Tie { students: [1], adult: 4 },
    Tie { students: [4, 14] },
    Tie { students: [12, 6] },
    Tie { students: [3, 13, 11] },
    Tie { students: [5, 7] },
    Tie { students: [2, 16] },
  ]

  [conflict] = explain(trip).conflicts else panic("there's one conflict")
  expect each_without_one(conflict).all(each => search.solve(Puzzle.of(each)) is :found(_))
}

test "one conflict is picked out of a large trip" {
  var trip = plain_trip([(10, 100)], 12)
  for pair in 0..50 {
    trip.separations.push(Separation { students: [2 * pair, 2 * pair + 1] })
  }

  for edit student in trip.students[39..44] { student.needs = [medication(0)] }
  trip.students[42].needs = []
  trip.adults[7].may_give = [medication(0)]

  explanation = explain(trip)
  [conflict] = explanation.conflicts else panic("there's one conflict")
  expect conflict.ratios.is_empty() and conflict.separations == [Separation { students: [40, 41] }]
  expect conflict.students.filter(each => each.needs.size > 0).map(each => each.name)
    == ["S40", "S41"]
  expect explanation.remedy == Remedy { adults: 1, may_give: [medication(0)] }
}

test "only the separations and ratios that make classes short of adults are blamed" {
  // Three of these classes already need 6 adults, and still would with 11 children each.
  var trip = classes_trip(List.filled(4, List.filled(12, 10)), 5)
  trip.separations += trip.separations.reversed() + [Separation { students: [46, 47] }]
  trip.ratios.push(Ratio { youngest: 0, oldest: none, limit: 20 })
  trip.students[47].needs = [medication(0)]
  trip.adults[0].may_give = [medication(0)]

  explanation = explain(trip)
  [conflict] = explanation.conflicts else panic("there's one conflict")
  expect conflict.ratios == [trip.ratios[2]] and conflict.students[47].needs.is_empty()
  expect conflict.separations.size == 3 * 11 * 11
  expect explanation.remedy == Remedy { adults: 3, may_give: [] }
}

test "a child who has to go alone anyway has no separation blamed" {
  var trip = classes_trip([[5, 5], List.filled(21, 10), List.filled(21, 10)], 7)
  trip.ratios[0].limit = 1

  [conflict] = explain(trip).conflicts else panic("there's one conflict")
  expect conflict.ratios == [trip.ratios[0], trip.ratios[2]]
  expect conflict.separations == trip.separations.filter(each => each.students[0] >= 2)
}

test "small classes get a conflict with nothing to spare, where a count would blame more" {
  // The 13 young children take 7 adults whoever they're with, so their separations don't matter.
  var trip = classes_trip([List.filled(7, 5), List.filled(6, 5), List.filled(5, 7), [7, 10]], 9)
  trip.ratios[0].limit = 2
  trip.ratios[1].limit = 3
  trip.separations.sort_by(each => each.students[0])

  [conflict] = explain(trip).conflicts else panic("there's one conflict")
  expect conflict.separations.all(each => each.students[0] >= 13)
  expect each_without_one(conflict).all(each => search.solve(Puzzle.of(each)) is :found(_))
}

test "small classes with too many parents from one get the shorter conflict that a search finds" {
  // The parents make the first class need 4 adults, and the others need 2, 3 and 2. Narrowing that
  // count leaves 191 separations.
  var trip = classes_trip([8, 8, 10, 8].map(size => List.filled(size, 5)), 10)
  trip.ties = indexes(4).map(at => Tie { students: [at], adult: at })

  [conflict] = explain(trip).conflicts else panic("there's one conflict")
  expect conflict.separations.size == 173
  expect each_without_one(conflict).all(each => search.solve(Puzzle.of(each)) is :found(_))
}
