// Narrows a conflict, by dropping the demands that it's impossible without. The limits here were
// tuned on drawn trips, to keep README.md's times. Changing one changes what some trips print.
import ./classes
import ./demands { Conflict, Demand, needed_medications, with_only }
import ./explanation { is_conflict_in }
import ./puzzle { Puzzle }
import ./trials { Effort, try_demands }
import ./trip { Trip }

// An undecided trial is the slowest kind and drops nothing. A few are worth passing over, as later
// trials may still drop something, but this many mean that the trip is too hard to narrow.
const max_undecided_trials = 10

// The most effort that one narrowing may take, which `budget_for` picks. Classes who are kept apart
// can have thousands of separations, which is too many to try one by one.
// - 60,000 of work is enough to finish a conflict of about 150 demands, and 300,000 one of about
//   350, which is what four classes with 30 children between them have.
// - 5,000,000 of searching takes about two seconds, and a trip with classes is promised ten.
table Budget    | work: Int? | searching: Int? {
  unlimited     | none       | none
  short_classes | none       | 5_000_000
  count         | 60_000     | 5_000_000
  tied_count    | 300_000    | 5_000_000
}

fn Budget.is_used_up_by(self, effort: Effort) -> Bool {
  (@work is some(most) and effort.work >= most)
    or (@searching is some(most) and effort.searching >= most)
}

// `counted` is the conflict that counting classes gave, if there's one to fall back on.
fn budget_for(trip: Trip, counted: Conflict?) -> Budget {
  match counted {
    // A count that rests on ties often blames more than a search would, so the search gets longer.
    some(conflict) if conflict.demands.any(demand => demand is :tie(_)) => :tied_count
    some(_) => :count
    // With nothing to fall back on, every trial that's quick is made. But if the trip's classes are
    // short of adults, its answer mustn't wait for many slow ones.
    none if classes.find_short_of_adults(Puzzle.of(trip)) is not none => :short_classes
    none => :unlimited
  }
}

// A search that finishes leaves nothing to spare. Counting classes is quicker, but may leave some.
pub fn narrow(trip: Trip, conflict: Conflict) -> Conflict {
  proved require is_conflict_in(conflict.part, trip)
  claim is_conflict_in(result.part, trip)

  var searched = of_one_kind(trip, conflict.demands) else conflict
  fallback = between_classes(trip, searched.demands)
  if drop_spares(edit searched, trip, budget_for(trip, fallback)) { return searched }

  // The count has already dropped most of what it can, so it gets the smallest budget.
  var counted = fallback else return searched
  _ = drop_spares(edit counted, trip, :count)
  if searched.demands.size < counted.demands.size { searched } else { counted }
}

// Drops every demand that the others are impossible without: large runs first, and then single
// ones. Returns whether it's sure to have dropped them all.
fn drop_spares(edit conflict: Conflict, trip: Trip, budget: Budget) -> Bool {
  proved require is_conflict_in(conflict.part, trip)
  claim is_conflict_in(conflict.part, trip)

  var run = conflict.demands.size, undecided = 0, effort = Effort {}
  while run > 0 {
    var at: Size = 0
    while at < conflict.demands.size {
      if undecided >= max_undecided_trials or budget.is_used_up_by(effort) { return false }
      end = min(at + run, conflict.demands.size)
      others = conflict.demands[..at] + conflict.demands[end..]
      trial = try_demands(trip, others)
      effort.add(trial.effort)
      if trial.finding is :undecided { undecided += 1 }
      if trial.finding is :conflict(smaller) { conflict = smaller } else { at = end }
    }

    run /= 2
  }

  undecided == 0
}

// A conflict is easier to follow, and quicker to narrow, if it's about one kind of thing: the
// ratios, everything but the ratios, the ratios and ties, or the ratios and a single medication.
fn of_one_kind(trip: Trip, demands: [Demand]) -> Conflict? {
  claim if result is some(found) { is_conflict_in(found.part, trip) }

  ratios = demands.filter(demand => demand is :ratio(_))
  var kinds: List<List<Demand>> = [ratios, demands.filter(demand => demand is not :ratio(_))]
  ties = demands.filter(demand => demand is :tie(_))
  if not ties.is_empty() { kinds.push(ratios + ties) }
  for key, _ in needed_medications(trip) {
    needs = demands.filter(
      demand => demand is :need(student, index) and trip.students[student].needs[index].key == key
    )
    if not needs.is_empty() { kinds.push(ratios + needs) }
  }

  for kind in kinds {
    if try_demands(trip, kind).finding is :conflict(found) { return found }
  }

  none
}

// Just the ratios, ties and separations that it takes to count more adults for some classes than
// there are.
fn between_classes(trip: Trip, demands: [Demand]) -> Conflict? {
  claim if result is some(found) { is_conflict_in(found.part, trip) }

  var counted = demands.filter(demand => demand is not :need(_, _))
  var pairs = try pairs_that_count(trip, counted)
  for spare in demands.filter(demand => demand is :ratio(_) | :tie(_)) {
    fewer = counted.filter(demand => demand != spare)
    pairs = pairs_that_count(trip, fewer) else continue
    counted = fewer
  }

  // A separation is kept if it parts one of the pairs, and no earlier one has.
  var kept = counted.filter(demand => demand is :ratio(_) | :tie(_))
  for demand in counted {
    :separation(index) = demand else continue
    unparted = pairs.size
    for one in trip.separations[index].students {
      for other in trip.separations[index].students { _ = pairs.swap_remove((one, other)) }
    }

    if pairs.size < unparted { kept.push(demand) }
  }

  :conflict(found) = try_demands(trip, kept).finding else return none
  found
}

fn pairs_that_count(trip: Trip, demands: [Demand]) -> Set<(Size, Size)>? {
  classes.pairs_to_blame(Puzzle.of(with_only(trip, demands)))
}
