// An explanation of why a trip is impossible, and what it means for one to be true.
import ./trip { Adult, Medication, Trip, is_impossible }

// Each conflict is the trip with the same people, but only some of its ratios, needs, separations
// and ties. There's no remedy if more adults wouldn't help.
pub data Explanation { conflicts: List<Trip>, remedy: Remedy? }

// With this many more adults, who may each give these medications, the trip is possible.
pub data Remedy { adults: Size, may_give: List<Medication> }

// Whether `part` has the trip's own people, and asks for nothing that the trip doesn't.
pub spec fn is_part_of(part: Trip, trip: Trip) -> Bool {
  part.adults == trip.adults
    and (every ratio in part.ratios { trip.ratios.has(ratio) })
    and (every separation in part.separations { trip.separations.has(separation) })
    and (every tie in part.ties { trip.ties.has(tie) })
    and part.students.size == trip.students.size
    and every at, student in part.students {
      student.name == trip.students[at].name
        and student.age == trip.students[at].age
        and every need in student.needs { trip.students[at].needs.has(need) }
    }
}

pub spec fn is_conflict_in(part: Trip, trip: Trip) -> Bool {
  is_part_of(part, trip) and is_impossible(part)
}

pub spec fn has_no_idle_ratio(trip: Trip) -> Bool {
  every ratio in trip.ratios {
    any student in trip.students { ratio.covers(student.age) }
  }
}

// Whether each adult is kept apart from this student, or may not give something that they need. If
// it's `with_ties`, an adult may also be ruled out by a tie.
pub spec fn is_stranded(trip: Trip, student: Size, with_ties: Bool) -> Bool {
  student < trip.students.size and every at, adult in trip.adults {
    (any needed in trip.students[student].needs { not adult.is_qualified(needed) })
      or (any separation in trip.separations {
        separation.students.has(student) and separation.adults.has(at)
      })
      or (with_ties and any tie in trip.ties { not tie.allows(student, at) })
  }
}

// Whether each student whom no adult can take has a conflict that shows why.
pub spec fn explains_the_stranded(conflicts: [Trip], trip: Trip, with_ties: Bool) -> Bool {
  every student in 0..trip.students.size {
    if is_stranded(trip, student, with_ties) {
      any conflict in conflicts { is_stranded(conflict, student, with_ties) }
    }
  }
}

// Whether `helped` is the trip with the remedy's adults added, and no other change.
pub spec fn Remedy.is_only_change(self, trip: Trip, helped: Trip) -> Bool {
  helped.students == trip.students
    and helped.ratios == trip.ratios
    and helped.separations == trip.separations
    and helped.ties == trip.ties
    and helped.adults.size == trip.adults.size + @adults
    and every at, adult in helped.adults {
      if at < trip.adults.size { adult == trip.adults[at] } else { adult.may_give == @may_give }
    }
}

pub spec fn Remedy.is_enough_for(self, trip: Trip) -> Bool {
  any helped: Trip { @is_only_change(trip, helped) and not is_impossible(helped) }
}

pub fn Remedy.applied_to(self, trip: Trip) -> Trip {
  claim @is_only_change(trip, result)

  helpers = List.filled(@adults, Adult { name: "a new adult", may_give: @may_give })
  Trip { ..trip, adults: trip.adults + helpers }
}
