import random
import ./samples { breaks_no_rule, small_trip, tied_trip }

const insulin = Medication { key: "insulin", name: "Insulin" }
const inhaler = Medication { key: "inhaler", name: "inhaler" }

fn trip_of(ages: [Age]) -> Trip {
  Trip {
    students: ages.map(age => Student { name: "child", age }),
    adults: [Adult { name: "nurse", may_give: [insulin] }, Adult { name: "parent" }],
    ratios: [
      Ratio { youngest: 4, oldest: 5, limit: 2 },
      Ratio { youngest: 5, oldest: none, limit: 3 },
    ],
  }
}

test "the strictest ratio that covers an age is its limit" {
  trip = trip_of([])
  expect trip.limit_for(3) is none
  expect trip.limit_for(4) == 2 and trip.limit_for(5) == 2
  expect trip.limit_for(6) == 3 and trip.limit_for(1000) == 3
}

test "every student needs an adult who is on the trip" {
  trip = trip_of([9, 9])
  expect trip.accepts([0, 1])
  expect not trip.accepts([0]) and not trip.accepts([0, 1, 1]) and not trip.accepts([0, 2])
}

test "one young child makes the whole group's ratio strict" {
  trip = trip_of([5, 9, 9, 9])
  expect trip.accepts([0, 1, 1, 1]) and trip.accepts([0, 0, 1, 1])
  expect not trip.accepts([0, 0, 0, 1])
}

test "the adult has to be qualified for every medication" {
  var trip = trip_of([9])
  trip.students[0].needs = [insulin]
  expect trip.accepts([0]) and not trip.accepts([1])

  trip.students[0].needs.push(inhaler)
  expect not trip.accepts([0])
}

test "a separation holds between students, and between a student and an adult" {
  var trip = trip_of([9, 9, 9])
  trip.separations = [Separation { students: [0, 1] }, Separation { students: [2], adults: [0] }]
  expect trip.accepts([0, 1, 1])
  expect not trip.accepts([1, 1, 1]) and not trip.accepts([0, 1, 0])
}

test "tied students share a group, which others may join" {
  var trip = trip_of([9, 9, 9])
  trip.ties = [Tie { students: [0, 1] }]
  expect trip.accepts([0, 0, 0]) and trip.accepts([1, 1, 0]) and not trip.accepts([0, 1, 1])

  trip.ties[0].adult = 1
  expect trip.accepts([1, 1, 1]) and not trip.accepts([0, 0, 1])
}

test "an adult with an only rule has exactly those students" {
  var trip = trip_of([9, 9, 9])
  trip.ties = [Tie { students: [0, 1], adult: 1, is_only: true }]
  expect trip.accepts([1, 1, 0])
  expect not trip.accepts([1, 1, 1]) and not trip.accepts([1, 0, 0]) and not trip.accepts([0, 0, 0])
}

test "the definition of a valid grouping agrees with the slow model" {
  has_ties = each(false, true)
  var rng = random.new(1), valid = 0
  for seed in 0..2000 {
    trip = if has_ties { tied_trip(u64(seed)) } else { small_trip(u64(seed)) }
    if trip.adults.is_empty() { continue }

    for _ in 0..if has_ties { 20 } else { 10 } {
      grouping: List<Size> = trip.students.map(_ => rng.below(trip.adults.size))
      expect trip.accepts(grouping) == breaks_no_rule(trip, grouping)
      valid += Int(trip.students.size > 2 and trip.accepts(grouping))
    }
  }

  expect valid > 500  // Valid groupings have to be common, or this would show little.
}
