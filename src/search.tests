import random
import ./files { school_trip }
import ./samples {
  add_ties, breaks_no_rule, has_grouping, medication, plain_trip, small_trip, tied_trip,
}
import ./trip { Separation, Trip }

test "finds a grouping just when trying every one does" {
  is_exhaustive_only = each(true, false)  // The quick search would hide the other's mistakes.
  has_ties = each(false, true)
  var possible = 0
  for seed in 0..3000 {
    trip = if has_ties { tied_trip(u64(seed)) } else { small_trip(u64(seed)) }
    puzzle = Puzzle.of(trip)
    var search = Search.of(puzzle)
    match if is_exhaustive_only { search.run(puzzle, 100_000) } else { solve(puzzle) } {
      :found(grouping) => {
        expect grouping.size == trip.students.size and breaks_no_rule(trip, grouping)
        possible += 1
      }
      :impossible => expect not has_grouping(trip)
      :undecided => panic("a small trip is decided")
    }
  }

  expect 1000 < possible < 2000  // Both answers have to be common, or this would show little.
}

fn is_possible(trip: Trip) -> Bool {
  :found(grouping) = solve(Puzzle.of(trip)) else return false
  if not breaks_no_rule(trip, grouping) { panic("the grouping breaks a rule") }
  true
}

// Trying every grouping of any of the trips below would take years.
test "a large trip can need every seat" {
  expect is_possible(plain_trip([(5, 41), (7, 63), (10, 100)], 31))
  expect not is_possible(plain_trip([(5, 41), (7, 64), (10, 100)], 31))
}

test "rivals need an adult each" {
  var trip = plain_trip([(10, 60)], 20)
  trip.separations = [Separation { students: indexes(20) }]
  expect is_possible(trip)

  trip.separations = [Separation { students: indexes(21) }]
  expect not is_possible(trip)
}

test "young rivals make more groups strict" {
  var trip = plain_trip([(5, 8), (10, 250)], 30)

  // 7 groups of 4 and 23 of 10 seat all 258.
  trip.separations = [Separation { students: indexes(7) }]
  expect is_possible(trip)

  trip.separations = [Separation { students: indexes(8) }]
  expect not is_possible(trip)
}

test "children who need one medication share the adults who may give it" {
  var trip = plain_trip([(5, 30), (10, 100)], 40)
  for edit student in trip.students[..93] { student.needs = [medication(0)] }
  for edit adult in trip.adults[..15] { adult.may_give = [medication(0)] }
  expect is_possible(trip)

  trip.adults[0].may_give = []
  expect not is_possible(trip)
}

test "a ring of five rivals is found to need three adults, among many other rivals" {
  var trip = plain_trip([(10, 200)], 25)
  for pair in 0..90 {
    trip.separations.push(Separation { students: [2 * pair, 2 * pair + 1] })
  }

  for at in 0..5 {
    trip.students[190 + at].needs = [medication(0)]
    trip.separations.push(Separation { students: [190 + at, 190 + (at + 1) % 5] })
  }

  for edit adult in trip.adults[..3] { adult.may_give = [medication(0)] }
  expect is_possible(trip)

  trip.adults[0].may_give = []
  expect not is_possible(trip)
}

test "adults who are alike aren't tried in every order" {
  // Twelve children are kept from each other and from a ring of five, which takes fifteen adults.
  var trip = plain_trip([(10, 17)], 14)
  for at in 0..5 {
    trip.separations.push(Separation { students: indexes(12) + [12 + at, 12 + (at + 1) % 5] })
  }

  expect not is_possible(trip)
}

test "older rivals can't hide in groups that young children fill" {
  var trip = plain_trip([(5, 79), (10, 41)], 24)
  for number in 0..24 {
    trip.separations.push(Separation { students: [number], adults: [number] })
  }

  // Twenty groups are strict, with one seat to spare, so only five of the older rivals fit.
  trip.separations.push(Separation { students: [100, 101, 102, 103, 104] })
  expect is_possible(trip)

  trip.separations.push(Separation { students: [100, 101, 102, 103, 104, 105] })
  expect not is_possible(trip)
}

fn has_grouping_by_plain_steps(take puzzle: Puzzle) -> Bool {
  puzzle.tighten()
  match plain_step(puzzle) {
    :dead_end => false
    :solved(_) => true
    :choose(_, choice) => {
      var narrowed = puzzle
      narrowed.assume(choice)
      if has_grouping_by_plain_steps(narrowed) { return true }
      puzzle.exclude(choice)
      has_grouping_by_plain_steps(puzzle)
    }
  }
}

test "plain steps alone reach the right answer" {
  has_ties = each(false, true)
  for seed in 0..500 {
    trip = if has_ties { tied_trip(u64(seed)) } else { small_trip(u64(seed)) }
    expect has_grouping_by_plain_steps(Puzzle.of(trip)) == has_grouping(trip)
  }
}

// The search would get by without, but so slowly that it's a bug.
test "a seating guides every step that a shortage doesn't end" (seed: u64) {
  var rng = random.new(seed)
  var trip = school_trip(edit rng, max_students: 30, max_adults: 12)
  if each(false, true) { add_ties(edit rng, edit trip, 8) }
  var puzzle = Puzzle.of(trip)
  search = Search.of(puzzle)
  loop {
    puzzle.tighten()
    step = search.examine(puzzle)
    options = List.filled_by(puzzle.children.size, child => puzzle.options(child))
    floors = List.filled_by(puzzle.groups.size, adult => next_floor(puzzle, adult))
    if search.bottlenecks.rules_out(puzzle, options, floors.map(floor => floor is not none)) {
      break
    }

    expect search.guided_step(puzzle, options, floors) == step

    :choose(_, choice) = step else break
    if rng.chance(0.5) { puzzle.assume(choice) } else { puzzle.exclude(choice) }
  }
}
