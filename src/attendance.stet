// Takes whoever is absent off a trip, so that planning and explaining only see those who came.
import ./puzzle { indexes }
import ./trip { Separation, Tie, Trip }

// Positions in the lists of the trip that has everyone.
pub data Absences { students: Set<Size> = Set(), adults: Set<Size> = Set() }

// Who came from one of the trip's lists and who didn't, and the new position of each who came.
type Turnout { came: List<Size>, absent: List<Size>, positions: Map<Size, Size> }

// Whether this is an `only` rule whose adult is absent, though some of its students came.
pub fn lacks_aide(tie: Tie, absent: Absences) -> Bool {
  tie.is_only
    and tie.adult is some(adult)
    and absent.adults.has(adult)
    and tie.students.any(student => not absent.students.has(student))
}

// The trip of those who came. Each rule holds among whoever is left on its line.
pub fn without_absent(trip: Trip, absent: Absences) -> Trip {
  students = Turnout.of(trip.students.size, absent.students)
  adults = Turnout.of(trip.adults.size, absent.adults)
  Trip {
    students: students.came.map(student => trip.students[student]),
    adults: adults.came.map(adult => trip.adults[adult]),
    ratios: trip.ratios,
    separations: trip.separations.filter_map(each => rest_of_separation(each, students, adults)),
    ties: trip.ties.filter_map(tie => rest_of_tie(tie, students, adults)),
    absent: students.absent.map(student => trip.students[student].name)
      + adults.absent.map(adult => trip.adults[adult].name),
  }
}

fn Turnout.of(count: Size, absent: Set<Size>) -> Turnout {
  came = indexes(count).filter(person => not absent.has(person))
  Turnout {
    came,
    absent: indexes(count).filter(person => absent.has(person)),
    positions: Map.of(indexes(came.size), at => (came[at], at)),
  }
}

// The new positions of those of these people who came.
fn Turnout.among(self, people: [Size]) -> List<Size> {
  people.filter_map(person => @positions.get(person))
}

fn rest_of_separation(separation: Separation, students: Turnout, adults: Turnout) -> Separation? {
  rest = Separation {
    students: students.among(separation.students),
    adults: adults.among(separation.adults),
  }

  if rest.students.size + rest.adults.size >= 2 { rest } else { none }
}

fn rest_of_tie(tie: Tie, students: Turnout, adults: Turnout) -> Tie? {
  adult: Size? = if tie.adult is some(named) { adults.positions.get(named) } else { none }
  rest = Tie { ..tie, students: students.among(tie.students), adult }

  // An aide who came has nobody else, even if their own students are all absent.
  fewest_students = if adult is none { 2 } else if tie.is_only { 0 } else { 1 }
  if rest.students.size >= fewest_students { rest } else { none }
}
