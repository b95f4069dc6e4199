// Finds new adults who would make a trip possible: as few as it can, who may give as little as will
// do.
import ./demands { needed_medications }
import ./explanation { Remedy }
import ./puzzle { Puzzle }
import ./search
import ./trials { turns_for }
import ./trip { Trip }

pub fn find_remedy(trip: Trip) -> Remedy {
  claim result.is_enough_for(trip)

  needed = needed_medications(trip)

  // The doubling ends, since if no set is doomed, the quick search can't fail with a new adult for
  // each student.
  var remedy = Remedy { adults: 1, may_give: needed.values() }, too_few = 0
  while not works(remedy, trip) {
    too_few = remedy.adults
    remedy.adults *= 2
  }

  while too_few + 1 < remedy.adults {
    fewer = Remedy { ..remedy, adults: (too_few + remedy.adults) / 2 }
    if works(fewer, trip) { remedy = fewer } else { too_few = fewer.adults }
  }

  for key, _ in needed {
    simpler = Remedy { ..remedy, may_give: remedy.may_give.filter(each => each.key != key) }
    if works(simpler, trip) { remedy = simpler }
  }

  remedy
}

// A remedy only counts if a short search finds a grouping with it.
fn works(remedy: Remedy, trip: Trip) -> Bool {
  claim if result { remedy.is_enough_for(trip) }

  helped = remedy.applied_to(trip)
  outcome = search.solve(Puzzle.of(helped), max_turns: turns_for(trip))
  outcome is :found(grouping) and helped.accepts(grouping)
}
