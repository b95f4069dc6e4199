import random
import ./samples { has_grouping, plain_trip, tied_trip }
import ./trip { Tie, Trip }

fn is_ruled_out(trip: Trip) -> Bool {
  var puzzle = Puzzle.of(trip)
  puzzle.tighten()
  rules_out(puzzle, List.filled_by(trip.students.size, child => puzzle.options(child)))
}

// Ties the first students into this many sets of one size.
fn with_sets(take trip: Trip, count: Size, size: Size) -> Trip {
  trip.ties = indexes(count * size).chunks(size).map(students => Tie { students })
  trip
}

test "pairs and single children are ruled out just when they have no grouping" {
  var short = 0
  for seed in 0..1000 {
    var rng = random.new(u64(seed))
    ages = List.filled_by(rng.between(2, 10), _ => (3 * rng.between(1, 3), 1))
    var trip = with_sets(plain_trip(ages, rng.between(2, 3)), rng.between(1, ages.size / 2), 2)
    for edit ratio in trip.ratios { ratio.limit = rng.between(2, 5) }
    expect is_ruled_out(trip) == not has_grouping(trip)
    if is_ruled_out(trip) { short += 1 }
  }

  expect 200 < short < 800  // Both answers have to be common, or this would show little.
}

test "sets of three waste seats too" {
  adult_count = each(13, 14)
  expect is_ruled_out(with_sets(plain_trip([(10, 120)], adult_count), 40, 3)) == (adult_count == 13)
}

test "under a ratio of 4, a parent with a child of their own takes just one pair" {
  pairs = each(20, 21)
  var trip = with_sets(plain_trip([(5, 2 * pairs + 20)], 20), pairs, 2)
  for adult in 0..20 { trip.ties.push(Tie { students: [2 * pairs + adult], adult }) }
  expect is_ruled_out(trip) == (pairs == 21)
}

test "no proposal rules out a trip that has a grouping" (seed: u64) {
  var rng = random.new(seed)
  trip = tied_trip(seed)
  block_size = rng.below(3)
  packing = Packing {
    block_size,
    blocks: List.filled_by(rng.below(3), _ => List.filled_by(block_size, _ => rng.below(8))),
    anchors: List.filled_by(rng.below(3), _ => rng.below(8)),
    loose: List.filled_by(rng.below(3), _ => rng.below(8)),
  }

  expect not (packing.rules_out(Puzzle.of(trip)) and has_grouping(trip))
}
