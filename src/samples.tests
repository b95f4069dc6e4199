// Random trips, and a slow model of SPEC.md that calls none of the program's code.
import random
import ./trip { Adult, Medication, Ratio, Separation, Student, Tie, Trip }

pub fn medication(number: Int) -> Medication {
  Medication { key: "drug {number}", name: "Drug {number}" }
}

// Each of this many kinds has the same chance of being chosen.
pub fn some_medications(edit rng: random.Rng, kinds: Int, percent: Int) -> List<Medication> {
  var chosen = List<Medication>()
  for number in 0..kinds {
    if rng.below(100) < percent { chosen.push(medication(number)) }
  }

  chosen
}

// A trip that's small enough for the model. Its ratios may overlap, and needn't rise with age.
pub fn small_trip(seed: u64) -> Trip {
  var rng = random.new(seed), trip = Trip { students: [], adults: [], ratios: [] }
  need_percent = 20 * rng.below(3)
  for number in 0..rng.below(10) {
    needs = some_medications(edit rng, 2, need_percent)
    trip.students.push(Student { name: "S{number}", age: rng.below(3), needs })
  }

  for number in 0..rng.below(6) {
    trip.adults.push(Adult { name: "A{number}", may_give: some_medications(edit rng, 2, 65) })
  }

  for age in 0..3 {
    oldest = age + rng.below(4) / 3
    trip.ratios.push(Ratio { youngest: age, oldest, limit: 1 + rng.below(5) })
  }

  for _ in 0..rng.below(8) {
    var separation = Separation { students: [] }
    for _ in 0..2 + rng.below(2) {
      if trip.adults.size > 0 and rng.below(8) == 0 {
        separation.adults.push_unique(rng.below(trip.adults.size))
      } else if trip.students.size > 0 {
        separation.students.push_unique(rng.below(trip.students.size))
      }
    }

    trip.separations.push(separation)
  }

  trip
}

// Adds up to this many ties, each of which a line of the rules could give.
pub fn add_ties(edit rng: random.Rng, edit trip: Trip, most: Int) {
  if trip.students.is_empty() { return }
  for _ in 0..rng.between(1, most) {
    var tie = Tie { students: [] }
    if trip.adults.size > 0 and rng.chance(0.4) {
      tie.adult = rng.below(trip.adults.size)
      tie.is_only = rng.chance(0.3)
    }

    fewest = if tie.adult is none { 2 } else { 1 }
    for _ in 0..fewest + rng.below(4) / 3 {
      tie.students.push_unique(rng.below(trip.students.size))
    }

    if tie.students.size >= fewest { trip.ties.push(tie) }
  }
}

// A small trip with ties. It's eased in other ways, or few would be possible.
pub fn tied_trip(seed: u64) -> Trip {
  var rng = random.new(~seed), trip = small_trip(seed)
  trip.separations.truncate(rng.below(4))
  for edit ratio in trip.ratios { ratio.limit += rng.below(3) }
  add_ties(edit rng, edit trip, 4)
  trip
}

// A tied trip with an aide whose own students are all absent.
pub fn idle_aide_trip(seed: u64) -> Trip {
  var rng = random.new(seed), trip = tied_trip(seed)
  if trip.adults.is_empty() { return trip }
  tie = Tie { students: [], adult: rng.below(trip.adults.size), is_only: true }
  trip.ties.insert(rng.between(0, trip.ties.size), tie)
  trip
}

// The names of some of the trip's people, in the files' order.
pub fn some_absent(edit rng: random.Rng, trip: Trip) -> List<Text> {
  percent = 15 * rng.between(1, 3)
  names = trip.students.map(student => student.name) + trip.adults.map(adult => adult.name)
  var absent = List<Text>()
  for name in names {
    if rng.below(100) < percent { absent.push(name) }
  }

  absent
}

// The adult of the first `only` line who is absent, though one of its students came.
pub fn missing_aide(trip: Trip, absent: [Text]) -> Text? {
  for tie in trip.ties {
    aide = tie.adult.map(at => trip.adults[at].name) else continue
    came = tie.students.filter(at => not absent.has(trip.students[at].name))
    if tie.is_only and absent.has(aide) and came.size > 0 { return aide }
  }

  none
}

// Takes the absent off the trip and its lines. Every line stays, even if it's left saying nothing.
pub fn those_who_came(trip: Trip, absent: [Text]) -> Trip {
  students = trip.students.filter(student => not absent.has(student.name))
  adults = trip.adults.filter(adult => not absent.has(adult.name))
  Trip {
    students,
    adults,
    ratios: trip.ratios,
    separations: trip.separations.map(separation => Separation {
      students: separation.students.filter_map(at => students.find(trip.students[at])),
      adults: separation.adults.filter_map(at => adults.find(trip.adults[at])),
    }),
    ties: trip.ties.map(tie => Tie {
      students: tie.students.filter_map(at => students.find(trip.students[at])),
      adult: if tie.adult is some(at) { adults.find(trip.adults[at]) } else { none },
      is_only: tie.is_only,
    }),
    absent: copy absent,
  }
}

// Whether the students who have been given adults so far break no rule.
pub fn breaks_no_rule(trip: Trip, adult_of: [Size]) -> Bool {
  for student, adult in adult_of {
    Student { age, needs, .. } = trip.students[student]
    for ratio in trip.ratios {
      applies = ratio.youngest <= age and (ratio.oldest is none or age <= (ratio.oldest else 0))
      if applies and adult_of.count(each => each == adult) > ratio.limit { return false }
    }

    if not needs.all(need => trip.adults[adult].may_give.has(need)) { return false }
  }

  for tie in trip.ties {
    var groups = Set.of(tie.students.filter_map(student => adult_of.get(student)))
    if tie.adult is some(adult) { groups.add(adult) }
    if groups.size > 1 { return false }
    for student, adult in adult_of {
      if tie.is_only and tie.adult == adult and not tie.students.has(student) { return false }
    }
  }

  trip.separations.all(separation => {
    groups = separation.students.filter_map(student => adult_of.get(student)) + separation.adults
    Set.of(groups).size == groups.size
  })
}

// The students of this one's tied set.
pub fn set_of(trip: Trip, student: Size) -> List<Size> {
  var students = Set.of([student]), adults = Set<Size>()
  for _ in trip.ties {
    for tie in trip.ties {
      has_adult = tie.adult is some(adult) and adults.has(adult)
      if not has_adult and not tie.students.any(each => students.has(each)) { continue }
      students.extend(tie.students)
      if tie.adult is some(adult) { adults.add(adult) }
    }
  }

  students.keys().sorted()
}

pub fn has_grouping(trip: Trip, so_far: [Size] = []) -> Bool {
  if not breaks_no_rule(trip, so_far) { return false }
  if so_far.size == trip.students.size { return true }
  for adult in 0..trip.adults.size {
    var next: List<Size> = copy so_far
    next.push(adult)
    if has_grouping(trip, next) { return true }
  }

  false
}

// Students of these ages who need nothing. Up to 5 the ratio is 1:4, up to 8 it's 1:6, and then
// 1:10.
pub fn plain_trip(ages: [(Int, Int)], adult_count: Int) -> Trip {
  var students = List<Student>()
  for (age, count) in ages {
    for _ in 0..count { students.push(Student { name: "S{students.size}", age }) }
  }

  Trip {
    students,
    adults: List.filled_by(adult_count, number => Adult { name: "A{number}" }),
    ratios: [
      Ratio { youngest: 0, oldest: 5, limit: 4 },
      Ratio { youngest: 6, oldest: 8, limit: 6 },
      Ratio { youngest: 9, oldest: none, limit: 10 },
    ],
  }
}

// A plain trip of classes with these ages, and a separation for each pair from different classes.
pub fn classes_trip(classes: [List<Int>], adult_count: Int) -> Trip {
  var trip = plain_trip([], adult_count)
  for ages in classes {
    earlier = trip.students.size
    for age in ages {
      student = trip.students.size
      trip.students.push(Student { name: "S{student}", age })
      for other in 0..earlier {
        trip.separations.push(Separation { students: [other, student] })
      }
    }
  }

  trip
}

// Whether this tied set could be a group, with one of the trip's adults or a new one who may give
// anything. It tries the set alone, with the rules that are about its students.
pub fn could_be_a_group(trip: Trip, set: [Size]) -> Bool {
  nurse = Adult { name: "new", may_give: trip.students.flat_map(student => student.needs) }
  has_grouping(Trip {
    students: set.map(student => trip.students[student]),
    adults: trip.adults + [nurse],
    ratios: trip.ratios,
    separations: trip.separations
      .filter(each => each.students.any(student => set.has(student)))
      .map(each => Separation { ..each, students: each.students.filter_map(one => set.find(one)) }),
    ties: trip.ties.map(tie => Tie {
      ..tie,
      students: tie.students.filter_map(one => set.find(one)),
    }),
  })
}

// Nothing helps more than a new adult for each tied set.
pub fn could_be_helped(trip: Trip) -> Bool {
  every student in 0..trip.students.size { could_be_a_group(trip, set_of(trip, student)) }
}
