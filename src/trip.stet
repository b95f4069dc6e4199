// A trip, and what it means for a grouping of its students to be valid.
//
// Students and adults are known by their positions in the trip's lists. A grouping is a list that
// gives each student's adult, so a group is all the students who have the same one.

// Any higher age is a slip, which would get the ratio of the oldest children.
pub const max_student_age = 25

pub type Age = Int where 0 <= it
pub type StudentAge = Int where 0 <= it <= max_student_age
pub type GroupLimit = Int where 1 <= it

// Two spellings of one medication have the same key.
pub data Medication { key: Text, name: Text }

pub data Student { name: Text, age: StudentAge, needs: List<Medication> = [] }
pub data Adult { name: Text, may_give: List<Medication> = [] }

// One adult may supervise `limit` children of these ages. With no `oldest`, there's no upper age.
pub data Ratio { youngest: Age, oldest: Age?, limit: GroupLimit }

// No two of these people may share a group.
pub data Separation { students: List<Size>, adults: List<Size> = [] }

// These students share a group, which is this adult's if there is one. If the tie `is_only`, that
// adult has nobody else, even if the students are all absent and none is left here.
pub data Tie { students: List<Size>, adult: Size? = none, is_only: Bool = false }

pub data Trip {
  students: List<Student>,
  adults: List<Adult>,
  ratios: List<Ratio>,
  separations: List<Separation> = [],
  ties: List<Tie> = [],
  // the names of those who didn't come, and are in none of the other lists
  absent: List<Text> = [],
}

pub fn Ratio.covers(self, age: Age) -> Bool {
  claim result == (@youngest <= age and not (@oldest is some(oldest) and oldest < age))

  @youngest <= age <= (@oldest else age)
}

pub fn Adult.is_qualified(self, needed: Medication) -> Bool {
  claim result == any known in @may_give { known.key == needed.key }

  @may_give.any(known => known.key == needed.key)
}

// Whether the student may go with this adult, as far as this tie is concerned.
pub fn Tie.allows(self, student: Size, adult: Size) -> Bool {
  if @students.has(student) { return @adult is none or @adult == adult }
  not (@is_only and @adult == adult)
}

// The most children that a group with a student of this age may have, if any ratio covers it.
pub fn Trip.limit_for(self, age: Age) -> GroupLimit? {
  claim every ratio in @ratios {
    if ratio.covers(age) { result is some(limit) and limit <= ratio.limit }
  }

  claim if result is some(limit) {
    any ratio in @ratios { ratio.covers(age) and ratio.limit == limit }
  }

  var strictest: GroupLimit? = none
  for ratio in @ratios {
    if ratio.covers(age) { strictest = min(ratio.limit, strictest else ratio.limit) }
  }

  strictest
}

// A valid grouping puts no limit on a student whom no ratio covers, so such a trip is refused.
pub spec fn has_ratios(trip: Trip) -> Bool {
  every student in trip.students {
    any ratio in trip.ratios { ratio.covers(student.age) }
  }
}

pub spec fn group_size(grouping: [Size], adult: Int) -> Int {
  grouping.count(each => each == adult)
}

pub spec fn places_everyone(trip: Trip, grouping: [Size]) -> Bool {
  grouping.size == trip.students.size and every adult in grouping { adult < trip.adults.size }
}

pub spec fn Tie.is_kept_for(self, grouping: [Size], student: Size) -> Bool {
  if student >= grouping.size { return false }
  adult = grouping[student]
  if not @students.has(student) { return not (@is_only and @adult == adult) }
  (@adult is none or @adult == adult) and every other in @students {
    if other < grouping.size { grouping[other] == adult }
  }
}

// Whether all of the school's rules are kept for one student.
pub spec fn is_safe(trip: Trip, grouping: [Size], student: Size) -> Bool {
  if not places_everyone(trip, grouping) or student >= grouping.size { return false }
  adult = grouping[student]
  meets_ratios = every ratio in trip.ratios {
    if ratio.covers(trip.students[student].age) { group_size(grouping, adult) <= ratio.limit }
  }

  gets_medication = every needed in trip.students[student].needs {
    trip.adults[adult].is_qualified(needed)
  }

  is_kept_apart = every separation in trip.separations {
    if separation.students.has(student) {
      not separation.adults.has(adult) and every other in separation.students {
        if other != student and other < grouping.size { grouping[other] != adult }
      }
    }
  }

  keeps_ties = every tie in trip.ties { tie.is_kept_for(grouping, student) }
  meets_ratios and gets_medication and is_kept_apart and keeps_ties
}

pub spec fn is_valid(trip: Trip, grouping: [Size]) -> Bool {
  places_everyone(trip, grouping)
    and every student in 0..grouping.size { is_safe(trip, grouping, student) }
}

pub spec fn is_impossible(trip: Trip) -> Bool {
  every grouping: List<Size> { not is_valid(trip, grouping) }
}

// Whether `helped` is the trip with any number of new adults, and no other change.
pub spec fn has_more_adults(helped: Trip, trip: Trip) -> Bool {
  helped.students == trip.students
    and helped.ratios == trip.ratios
    and helped.separations == trip.separations
    and helped.ties == trip.ties
    and helped.adults.size >= trip.adults.size
    and every at, adult in trip.adults { helped.adults[at] == adult }
}

pub spec fn is_beyond_help(trip: Trip) -> Bool {
  every helped: Trip {
    if has_more_adults(helped, trip) { is_impossible(helped) }
  }
}

// Whether the adult may give all that the student needs, and isn't kept apart from them.
pub fn Trip.may_take(self, adult: Size, student: Size) -> Bool {
  @students[student].needs.all(needed => @adults[adult].is_qualified(needed))
    and not @separations.any(each => each.adults.has(adult) and each.students.has(student))
}

// Checks a grouping against the trip itself, whatever made it.
pub fn Trip.accepts(self, grouping: [Size]) -> Bool {
  claim result == is_valid(self, grouping)

  if grouping.size != @students.size or grouping.any(adult => adult >= @adults.size) {
    return false
  }

  for student in 0..grouping.size {
    if not @protects(grouping, student) { return false }
  }

  true
}

fn Trip.protects(self, grouping: [Size], student: Size) -> Bool {
  proved require places_everyone(self, grouping) and student < grouping.size
  claim result == is_safe(self, grouping, student)

  adult = grouping[student]
  size = grouping.count(each => each == adult)
  if @limit_for(@students[student].age) is some(limit) and size > limit { return false }
  if not @students[student].needs.all(needed => @adults[adult].is_qualified(needed)) {
    return false
  }

  for tie in @ties {
    is_split = tie.students.has(student)
      and tie.students.any(other => other < grouping.size and grouping[other] != adult)
    if is_split or not tie.allows(student, adult) { return false }
  }

  @separations.all(
    separation => not separation.students.has(student)
      or (not separation.adults.has(adult)
        and separation.students.all(other => other == student or grouping.get(other) != adult))
  )
}
