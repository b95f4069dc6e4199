// Decides a trip: either a grouping that keeps every rule, or that there is none.
import ./balance
import ./puzzle { Puzzle }
import ./search
import ./trip { Trip, is_valid }

pub type Plan = grouped(List<Size>) | impossible

pub fn plan(trip: Trip) -> Plan {
  claim if result is :grouped(grouping) { is_valid(trip, grouping) }

  puzzle = Puzzle.of(trip)
  grouping = match search.solve(puzzle) {
    :found(found) => balance.even_out(puzzle, found)
    :impossible => return :impossible
    :undecided => panic("a search with no limit decides")
  }

  if not trip.accepts(grouping) { panic("the search's grouping breaks a rule") }
  :grouped(grouping)
}
