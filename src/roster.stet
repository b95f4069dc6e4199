// A grouping as the coordinator sees it: who is with each adult, and under what ratio.
import ./lists { indexes }
import ./trip { GroupLimit, Ratio, Tie, Trip, group_size, has_ratios, is_valid }

part proofs/roster

// The students are positions in the trip's list. With no students, there's no limit.
pub data Roster { adult: Size, students: List<Size>, limit: GroupLimit? }

// Each adult has one roster, and each student is listed once in all of them.
pub spec fn lists_everyone_once(trip: Trip, rosters: [Roster]) -> Bool {
  rosters.size == trip.adults.size
    and (every at, roster in rosters { roster.adult == at })
    and every student in 0..trip.students.size {
      rosters.sum(roster => roster.students.count_of(student)) == 1
    }
}

// Whether an adult could take just the students on this roster, and break none of the rules.
pub spec fn Roster.keeps_rules(self, trip: Trip) -> Bool {
  @adult < trip.adults.size and every student in @students {
    student < trip.students.size
      and (every ratio in trip.ratios {
        if ratio.covers(trip.students[student].age) { @students.size <= ratio.limit }
      })
      and (every needed in trip.students[student].needs {
        trip.adults[@adult].is_qualified(needed)
      })
      and every separation in trip.separations {
        if separation.students.has(student) {
          not separation.adults.has(@adult)
            and every other in @students { other == student or not separation.students.has(other) }
        }
      }
  }
}

// Whether a roster with anyone from the tie, or its adult, has all of them. Under an `only` rule it
// has nobody else.
pub spec fn Roster.keeps_tie(self, trip: Trip, tie: Tie) -> Bool {
  is_involved = tie.adult == @adult or any student in @students { tie.students.has(student) }
  has_all = (tie.adult is none or tie.adult == @adult)
    and every student in tie.students { student >= trip.students.size or @students.has(student) }
  has_others = any student in @students { not tie.students.has(student) }
  not is_involved or (has_all and not (tie.is_only and tie.adult == @adult and has_others))
}

pub spec fn Roster.falls_under(self, trip: Trip, ratio: Ratio) -> Bool {
  any student in @students {
    student < trip.students.size and ratio.covers(trip.students[student].age)
  }
}

// The limit is that of the strictest ratio that applies to anyone on the roster.
pub spec fn Roster.has_right_limit(self, trip: Trip) -> Bool {
  limit = @limit else return @students.size == 0
  (every ratio in trip.ratios {
    if @falls_under(trip, ratio) { limit <= ratio.limit }
  }) and any ratio in trip.ratios { @falls_under(trip, ratio) and ratio.limit == limit }
}

pub spec fn are_sound(trip: Trip, rosters: [Roster]) -> Bool {
  lists_everyone_once(trip, rosters) and every roster in rosters {
    roster.keeps_rules(trip)
      and roster.has_right_limit(trip)
      and every tie in trip.ties { roster.keeps_tie(trip, tie) }
  }
}

pub fn rosters_of(trip: Trip, grouping: [Size]) -> List<Roster> {
  proved require has_ratios(trip) and is_valid(trip, grouping)
  claim are_sound(trip, result)

  rosters = List.filled_by(trip.adults.size, adult => roster_of(trip, grouping, adult))
  prove every student in 0..grouping.size {
    rosters.sum(roster => roster.students.count_of(student)) == 1
  } by {
    listed_once(rosters, student, grouping[student])
  }

  rosters
}

fn roster_of(trip: Trip, grouping: [Size], adult: Size) -> Roster {
  proved require has_ratios(trip) and is_valid(trip, grouping) and adult < trip.adults.size
  claim result.adult == adult and result.keeps_rules(trip) and result.has_right_limit(trip)
  claim every tie in trip.ties { result.keeps_tie(trip, tie) }
  claim every student in 0..grouping.size {
    result.students.count_of(student) == Int(grouping[student] == adult)
  }

  students = indexes(grouping.size).filter(student => grouping[student] == adult)
  proof counts_members(grouping, adult)
  prove every student in 0..grouping.size {
    students.count_of(student) == Int(grouping[student] == adult)
  } by {
    member_once(grouping, adult, grouping.size, student)
  }

  limit = students.filter_map(student => trip.limit_for(trip.students[student].age)).min()
  Roster { adult, students, limit }
}
