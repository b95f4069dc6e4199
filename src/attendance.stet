// Takes whoever is absent off a trip, so that planning and explaining only see those who came.
import ./trip { Separation, Tie, Trip, has_ratios, is_valid }

part proofs/attendance

// Positions in the lists of the trip that has everyone.
pub data Absences { students: Set<Size> = Set(), adults: Set<Size> = Set() }

// Who came from one of the trip's lists and who didn't, and the new position of each who came.
type Turnout { came: List<Size>, absent: List<Size>, positions: Map<Size, Size> }
  claim every at, person in @came { @positions.get(person) == at }
  claim every person, at in @positions { at < @came.size and @came[at] == person }

// Whether this is an `only` rule whose adult is absent, though some of its students came.
pub fn lacks_aide(tie: Tie, absent: Absences) -> Bool {
  tie.is_only
    and tie.adult is some(adult)
    and absent.adults.has(adult)
    and tie.students.any(student => not absent.students.has(student))
}

// The trip of those who came. Each rule holds among whoever is left on its line.
pub fn without_absent(trip: Trip, absent: Absences) -> Trip {
  // A child who came is never sent off without their aide.
  proved require every tie in trip.ties {
    if tie.is_only and tie.adult is some(aide) and absent.adults.has(aide) {
      every student in tie.students { absent.students.has(student) }
    }
  }

  spec students_here = who_came(trip.students.size, absent.students)
  spec adults_here = who_came(trip.adults.size, absent.adults)
  claim result.students == students_here.map(student => trip.students[student])
  claim result.adults == adults_here.map(adult => trip.adults[adult])
  claim result.ratios == trip.ratios and if has_ratios(trip) { has_ratios(result) }
  claim result.absent
    == who_stayed_home(trip.students.size, absent.students).map(at => trip.students[at].name)
      + who_stayed_home(trip.adults.size, absent.adults).map(at => trip.adults[at].name)

  // No separation or tie between those who came is lost, and none is made up.
  claim every grouping: List<Size> {
    is_valid(result, grouping)
      == (is_valid(Trip { ..result, separations: [], ties: [] }, grouping)
        and (every line in trip.separations {
          is_apart_among(line, grouping, students_here, adults_here)
        })
        and every line in trip.ties { is_tied_among(line, grouping, students_here, adults_here) })
  }

  // Nobody is lost, and nobody is both counted and listed as absent.
  claim every name: Text {
    times_counted(result, name) + result.absent.count_of(name) == times_counted(trip, name)
  } by {
    came_or_stayed(
      trip.students,
      student => student.name,
      absent.students,
      trip.students.size,
      name,
    )
    came_or_stayed(trip.adults, adult => adult.name, absent.adults, trip.adults.size, name)
  }

  students = Turnout.of(trip.students.size, absent.students)
  adults = Turnout.of(trip.adults.size, absent.adults)
  Trip {
    students: students.came.map(student => trip.students[student]),
    adults: adults.came.map(adult => trip.adults[adult]),
    ratios: trip.ratios,
    separations: trip.separations.filter_map(each => rest_of_separation(each, students, adults)),
    ties: trip.ties.filter_map(tie => rest_of_tie(tie, students, adults)),
    absent: students.absent.map(student => trip.students[student].name)
      + adults.absent.map(adult => trip.adults[adult].name),
  }
}

fn Turnout.of(count: Size, absent: Set<Size>) -> Turnout {
  claim result.came == who_came(count, absent) and result.absent == who_stayed_home(count, absent)

  var turnout = Turnout { came: [], absent: [], positions: Map() }
  for person in 0..count {
    invariant turnout.came == who_came(person, absent)
    invariant turnout.absent == who_stayed_home(person, absent)

    if absent.has(person) {
      turnout.absent.push(person)
    } else {
      turnout.positions[person] = turnout.came.size
      turnout.came.push(person)
    }
  }

  turnout
}

// The new positions of those of these people who came.
fn Turnout.among(self, people: [Size]) -> List<Size> {
  claim is_rest_of(result, people, @came)

  people.filter_map(person => @positions.get(person))
}

fn rest_of_separation(separation: Separation, students: Turnout, adults: Turnout) -> Separation? {
  claim every grouping: List<Size> {
    if is_for(grouping, students.came, adults.came) {
      is_apart_among(separation, grouping, students.came, adults.came)
        == if result is some(left) { is_apart(left, grouping) } else { true }
    }
  }

  rest = Separation {
    students: students.among(separation.students),
    adults: adults.among(separation.adults),
  }

  if rest.students.size + rest.adults.size >= 2 { rest } else { none }
}

fn rest_of_tie(tie: Tie, students: Turnout, adults: Turnout) -> Tie? {
  claim every grouping: List<Size> {
    if is_for(grouping, students.came, adults.came) {
      is_tied_among(tie, grouping, students.came, adults.came)
        == if result is some(left) { is_tied(left, grouping) } else { true }
    }
  }

  adult: Size? = if tie.adult is some(named) { adults.positions.get(named) } else { none }
  rest = Tie { ..tie, students: students.among(tie.students), adult }

  // An aide who came has nobody else, even if their own students are all absent.
  fewest_students = if adult is none { 2 } else if tie.is_only { 0 } else { 1 }
  if rest.students.size >= fewest_students { rest } else { none }
}
