// Says why a trip is impossible, by finding a few of its demands that already can't be met
// together, and what would help. Both come from trying variations of the trip.
import ./conflicts { find_conflicts }
import ./explanation { Explanation, explains_the_stranded, has_no_idle_ratio, is_conflict_in }
import ./remedy { find_remedy }
import ./ties { doomed_sets }
import ./trip { Trip, has_more_adults, is_beyond_help, is_impossible }

pub fn explain(trip: Trip) -> Explanation uses nothing {
  proved require is_impossible(trip)
  claim result.conflicts.size > 0
  claim every conflict in result.conflicts { is_conflict_in(conflict, trip) }
  claim every conflict in result.conflicts { has_no_idle_ratio(conflict) }
  claim every with_ties: Bool { explains_the_stranded(result.conflicts, trip, with_ties) }
  claim if result.remedy is some(remedy) {
    remedy.is_enough_for(trip)
  } else {
    is_beyond_help(trip)
  }

  claim result.remedy is not none or any conflict in result.conflicts { is_beyond_help(conflict) }

  doomed = doomed_sets(trip)
  var conflicts = find_conflicts(trip, doomed)
  for edit conflict in conflicts { drop_idle_ratios(edit conflict) }
  Explanation { conflicts, remedy: if doomed.is_empty() { find_remedy(trip) } else { none } }
}

// Narrowing drops these too, but on a hard trip it may give up first.
fn drop_idle_ratios(edit conflict: Trip) {
  claim has_no_idle_ratio(conflict)
  claim conflict == Trip { ..old conflict, ratios: conflict.ratios }
  claim every ratio in conflict.ratios { (old conflict).ratios.has(ratio) }
  claim if is_impossible(old conflict) { is_impossible(conflict) }
  claim if is_beyond_help(old conflict) { is_beyond_help(conflict) } by {
    idle_ratios_dont_doom(old conflict, conflict)
  }

  conflict.ratios =
    conflict.ratios.filter(ratio => conflict.students.any(student => ratio.covers(student.age)))
}

proof fn idle_ratios_dont_doom(trip: Trip, trimmed: Trip) {
  require trimmed == Trip { ..trip, ratios: trimmed.ratios }, is_beyond_help(trip)
  require every ratio in trip.ratios {
    if any student in trip.students { ratio.covers(student.age) } { trimmed.ratios.has(ratio) }
  }

  claim is_beyond_help(trimmed)

  prove every helped: Trip {
    if has_more_adults(helped, trimmed) { is_impossible(helped) }
  } by {
    spec untrimmed = Trip { ..helped, ratios: trip.ratios }
    prove has_more_adults(untrimmed, trip) and is_impossible(untrimmed)
  }
}
