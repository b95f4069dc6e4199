// Works out a trip's tied sets. Each is everyone whom the ties join, directly or through someone
// else, who may be an adult. A student with no tie is a set of one.
import ./puzzle { indexes }
import ./trip { Tie, Trip }

// Gives each student a label that just their tied set has, and that's one of its students.
pub fn label_sets(trip: Trip) -> List<Size> {
  var labels = indexes(trip.students.size)
  for tie in trip.ties {
    joined = joined_by(trip, tie).map(student => labels[student])
    for label in joined { relabel(edit labels, label, joined[0]) }
  }

  labels
}

// The tie's own students, and any others who are tied to its adult.
fn joined_by(trip: Trip, tie: Tie) -> List<Size> {
  if tie.adult is none { return tie.students }
  trip.ties.filter(other => other.adult == tie.adult).flat_map(other => other.students)
}

fn relabel(edit labels: List<Size>, from: Size, to: Size) {
  if from == to { return }
  for edit label in labels {
    if label == from { label = to }
  }
}

pub fn set_with(labels: [Size], label: Size) -> List<Size> {
  indexes(labels.size).filter(student => labels[student] == label)
}
