import random
import ./samples { classes_trip, has_grouping, small_trip, tied_trip }
import ./trip { Separation, Student, Tie, Trip }

fn is_short(trip: Trip) -> Bool { find_short_of_adults(Puzzle.of(trip)) is not none }

test "classes are found to be short of adults just when they have no grouping" {
  var short = 0
  for seed in 0..500 {
    var rng = random.new(u64(seed))
    classes = List.filled_by(
      rng.between(2, 4),
      _ => List.filled_by(rng.between(1, 3), _ => 3 * rng.between(1, 3)),
    )
    var trip = classes_trip(classes, rng.between(2, 5))
    for edit ratio in trip.ratios { ratio.limit = rng.between(1, 3) }
    expect is_short(trip) == not has_grouping(trip)
    if is_short(trip) { short += 1 }
  }

  expect 100 < short < 400  // Both answers have to be common, or this would show little.
}

test "classes with aides and parents are short of adults just when they have no grouping" {
  var short = 0
  for seed in 0..500 {
    var rng = random.new(u64(seed))
    classes = List.filled_by(rng.between(2, 3), _ => List.filled(rng.between(2, 3), 5))
    var trip = classes_trip(classes, rng.between(3, 5)), children = indexes(trip.students.size)
    trip.ratios[0].limit = rng.between(1, 3)

    // Two adults are left untied. With fewer, the search sees the shortage without a count.
    rng.shuffle(edit children)
    for adult in 0..trip.adults.size - 2 {
      trip.ties.push(Tie { students: [children[adult]], adult, is_only: rng.chance(0.3) })
    }

    expect is_short(trip) == not has_grouping(trip)
    if is_short(trip) { short += 1 }
  }

  expect 100 < short < 400  // Both answers have to be common, or this would show little.
}

test "no proposal rules out a trip that has a grouping" (seed: u64) {
  var rng = random.new(seed)
  trip = if each(false, true) { tied_trip(seed) } else { small_trip(seed) }
  classes: List<Class> =
    List.filled_by(rng.below(7), _ => List.filled_by(rng.below(3), _ => rng.below(8)))
  expect not (rules_out(Puzzle.of(trip), classes) and has_grouping(trip))
}

test "a child who's proposed twice isn't counted twice" {
  puzzle = Puzzle.of(classes_trip([[5]], 1))
  expect not rules_out(puzzle, [[0, 0]]) and not rules_out(puzzle, [[0], [0]])
}

test "classes are found among other children and separations" {
  adult_count = each(7, 8)
  var trip = classes_trip([List.filled(31, 10), List.filled(31, 10)], adult_count)
  trip.separations.push(Separation { students: [0, 1] })
  if each(true, false) {
    trip.students.push(Student { name: "A visitor", age: 10 })
    trip.separations.push(Separation { students: [62, 2, 40] })
  }

  expect is_short(trip) == (adult_count == 7)
}
