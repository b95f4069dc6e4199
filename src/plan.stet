// Decides a trip: either a grouping that keeps every rule, or that there is none.
import ./balance
import ./puzzle { Puzzle }
import ./search
import ./trip { Trip, is_impossible, is_valid }

pub type Plan = grouped(List<Size>) | impossible

// Nearly every trip is decided in this many turns of the search.
const usual_turns = 4

// Searches for as long as it takes, and calls `on_slow` if that's over `patience` turns. It uses no
// clock or outside randomness, so the same files always give the same rosters.
pub fn plan(trip: Trip, on_slow: fn(), patience: Int = usual_turns) -> Plan uses nothing {
  claim if result is :grouped(grouping) { is_valid(trip, grouping) }
  claim if result is :impossible { is_impossible(trip) }

  puzzle = Puzzle.of(trip)
  var outcome = search.solve(puzzle, max_turns: patience)
  if outcome is :undecided {
    on_slow()
    outcome = search.solve(puzzle)
  }

  // The first panic below is never reached.
  prove outcome is not :undecided
  grouping = match outcome {
    :found(found) => balance.even_out(puzzle, found)
    :impossible => return :impossible
    :undecided => panic("a search with no limit decides")
  }

  // The search and the evening out are proved to pass the check below, so keep this step. The check
  // stays as a second line of defense.
  prove is_valid(trip, grouping)
  if not trip.accepts(grouping) { panic("the search's grouping breaks a rule") }
  :grouped(grouping)
}
