import random
import ./samples { breaks_no_rule, has_grouping, plain_trip }
import ./trip { Tie }

test "a trip with parents gets a grouping if it has one, and is ruled out if not" {
  var short = 0
  for seed in 0..1000 {
    var rng = random.new(u64(seed))
    ages = List.filled_by(rng.between(5, 10), _ => (3 * rng.between(1, 3), 1))
    var trip = plain_trip(ages, rng.between(2, 4))
    for edit ratio in trip.ratios { ratio.limit = rng.between(1, 5) }
    trip.ties =
      indexes(rng.between(1, trip.adults.size)).map(at => Tie { students: [at], adult: at })

    puzzle = Puzzle.of(trip)
    if propose(puzzle) is some(grouping) {
      expect grouping.size == ages.size and breaks_no_rule(trip, grouping)
    } else {
      expect rules_out(puzzle) and not has_grouping(trip)
      short += 1
    }
  }

  expect 200 < short < 800  // Both answers have to be common, or this would show little.
}
