// What the lines of the rules ask of those who came. Here a grouping has their new positions, and
// `students` and `adults` give the position that each had before.
part of attendance

spec fn who_came(count: Int, absent: Set<Size>) -> [Int] {
  range_list(0, count).filter(person => not absent.has(person))
}

spec fn who_stayed_home(count: Int, absent: Set<Size>) -> [Int] {
  range_list(0, count).filter(person => absent.has(person))
}

// How many of the people in the head count have this name.
pub spec fn times_counted(trip: Trip, name: Text) -> Int {
  trip.students.count(student => student.name == name)
    + trip.adults.count(adult => adult.name == name)
}

spec fn is_rest_of(rest: [Size], people: [Size], came: [Size]) -> Bool {
  (every at in rest { at < came.size })
    and every at, person in came { rest.has(at) == people.has(person) }
}

spec fn is_for(grouping: [Size], students: [Size], adults: [Size]) -> Bool {
  grouping.size == students.size and every adult in grouping { adult < adults.size }
}

spec fn is_apart_among(
  line: Separation,
  grouping: [Size],
  students: [Size],
  adults: [Size],
) -> Bool {
  is_for(grouping, students, adults) and every at, student in students {
    if line.students.has(student) {
      not line.adults.has(adults[grouping[at]]) and every other_at, other in students {
        if other_at != at and line.students.has(other) { grouping[other_at] != grouping[at] }
      }
    }
  }
}

spec fn is_tied_among(line: Tie, grouping: [Size], students: [Size], adults: [Size]) -> Bool {
  is_for(grouping, students, adults) and every at, student in students {
    adult = adults[grouping[at]]
    if line.students.has(student) {
      (if line.adult is some(named) and adults.has(named) { adult == named })
        and every other_at, other in students {
          if line.students.has(other) { grouping[other_at] == grouping[at] }
        }
    } else {
      not (line.is_only and line.adult == adult)
    }
  }
}

spec fn is_apart(separation: Separation, grouping: [Size]) -> Bool {
  every student, adult in grouping {
    if separation.students.has(student) {
      not separation.adults.has(adult) and every other in separation.students {
        if other != student and other < grouping.size { grouping[other] != adult }
      }
    }
  }
}

spec fn is_tied(tie: Tie, grouping: [Size]) -> Bool {
  every student in 0..grouping.size { tie.is_kept_for(grouping, student) }
}

proof fn came_or_stayed<T: Exact>(
  people: [T],
  name_of: fn(T) -> Text,
  absent: Set<Size>,
  end: Int,
  name: Text,
) {
  require 0 <= end <= people.size
  claim who_came(end, absent).map(at => people[at]).count(person => name_of(person) == name)
      + who_stayed_home(end, absent).map(at => name_of(people[at])).count_of(name)
    == people[..end].count(person => name_of(person) == name)

  if end > 0 { came_or_stayed(people, name_of, absent, end - 1, name) }
}
