// Works out a trip's tied sets. Each is everyone whom the ties join, directly or through someone
// else, who may be an adult. A student with no tie is a set of one.
import ./puzzle { indexes }
import ./trip { Tie, Trip, is_beyond_help }

// Gives each student a label that just their tied set has, and that's one of its students.
pub fn label_sets(trip: Trip) -> List<Size> {
  var labels = indexes(trip.students.size)
  for tie in trip.ties {
    joined = joined_by(trip, tie).map(student => labels[student])
    for label in joined { relabel(edit labels, label, joined[0]) }
  }

  labels
}

// The tie's own students, and any others who are tied to its adult.
fn joined_by(trip: Trip, tie: Tie) -> List<Size> {
  if tie.adult is none { return tie.students }
  trip.ties.filter(other => other.adult == tie.adult).flat_map(other => other.students)
}

fn relabel(edit labels: List<Size>, from: Size, to: Size) {
  if from == to { return }
  for edit label in labels {
    if label == from { label = to }
  }
}

pub fn set_with(labels: [Size], label: Size) -> List<Size> {
  indexes(labels.size).filter(student => labels[student] == label)
}

// The tied sets that can't be a group, whatever adults are added. With no such set, a new adult for
// each of the others would do.
pub fn doomed_sets(trip: Trip) -> List<List<Size>> {
  claim if not result.is_empty() { is_beyond_help(trip) }

  labels = label_sets(trip)
  var doomed = List<List<Size>>()
  for label in Set.of(trip.ties.flat_map(tie => tie.students).map(student => labels[student])) {
    set = set_with(labels, label)
    if is_too_large(trip, set) or has_rivals(trip, set) or has_wrong_adult(trip, set) {
      doomed.push(set)
    }
  }

  doomed
}

fn is_too_large(trip: Trip, set: [Size]) -> Bool {
  set.any(student => trip.limit_for(trip.students[student].age) is some(limit) and limit < set.size)
}

fn has_rivals(trip: Trip, set: [Size]) -> Bool {
  trip.separations.any(separation => {
    inside = separation.students.filter(student => set.has(student))
    inside.any(student => student != inside[0])
  })
}

// Whether the set is tied to an adult who can't take one of its students. That covers a second
// adult, and an `only` rule that leaves someone out.
fn has_wrong_adult(trip: Trip, set: [Size]) -> Bool {
  for tie in trip.ties {
    adult = tie.adult else continue
    if not tie.students.any(student => set.has(student)) { continue }
    for student in set {
      if not trip.may_take(adult, student)
          or trip.ties.any(each => not each.allows(student, adult)) {
        return true
      }
    }
  }

  false
}
