// Tries a trip with just some of its demands, by a short search, and says what that cost. Costs are
// counted and not timed, so that the same files always give the same explanation.
import ./demands { Conflict, Demand, with_only }
import ./explanation { is_conflict_in }
import ./puzzle { Puzzle }
import ./search
import ./trip { Trip }

// An explanation takes many trials, and each turn takes twice as long as the last, so a trial gets
// few. One that stays undecided only makes the explanation longer or less precise.
const turns_per_trial = 2

// With tied sets, that's too few even for a trip the size of one class, and its conflict would keep
// lines to spare. Turns are cheap on so small a trip, so it gets about 20 times the steps.
const small_trip_size = 30
const turns_per_small_tied_trial = 6

// A trial that's decided at once does little but build its puzzle. One that stays undecided also
// runs every search for all of its turns, which is hundreds of steps at least.
const undecided_work_factor = 100

pub type Finding = conflict(Conflict) | possible | undecided

// What some trials have cost.
pub data Effort {
  // each trial's students and demands, and many times that if it stayed undecided
  work: Int = 0,
  // the students times the adults, for each step of a turn that decided nothing
  searching: Int = 0,
}

pub data Trial { finding: Finding, effort: Effort }

pub fn Effort.add(edit self, other: Effort) {
  @work += other.work
  @searching += other.searching
}

pub fn turns_for(trip: Trip) -> Int {
  if trip.ties.is_empty() or trip.students.size > small_trip_size { return turns_per_trial }
  turns_per_small_tied_trial
}

pub fn try_demands(trip: Trip, demands: [Demand]) -> Trial {
  claim if result.finding is :conflict(found) { is_conflict_in(found.part, trip) }

  part = with_only(trip, demands)
  var effort = Effort { work: trip.students.size + demands.size }
  outcome = search.take_turns(Puzzle.of(part), turns_for(trip), on_wasted_turn: steps => {
    effort.searching += steps * trip.students.size * trip.adults.size
  })

  if outcome is :undecided { effort.work *= undecided_work_factor }
  finding: Finding = match outcome {
    :impossible => :conflict(Conflict { demands, part })
    :found(_) => :possible
    :undecided => :undecided
  }

  Trial { finding, effort }
}
