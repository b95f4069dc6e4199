// Works out a trip's tied sets. Each is everyone whom the ties join, directly or through someone
// else, who may be an adult. A student with no tie is a set of one.
import ./lists { indexes }
import ./tally { taken_fit_in_group }
import ./trip { Tie, Trip, group_size, is_beyond_help }

part proofs/ties

// Gives each student a label that just their tied set has, and that's one of its students.
pub fn label_sets(trip: Trip) -> List<Size> {
  claim joins_only_the_tied(result, trip)
  claim every tie in trip.ties { have_one_label(result, tie.students) }

  var labels = indexes(trip.students.size)
  for at, tie in trip.ties {
    invariant every earlier in trip.ties[..at] { have_one_label(labels, earlier.students) }

    join(edit labels, joined_by(trip, tie))
  }

  labels
}

// The tie's own students, and any others who are tied to its adult.
fn joined_by(trip: Trip, tie: Tie) -> List<Size> {
  proved require trip.ties.has(tie)
  claim every student in tie.students { result.has(student) }
  claim every grouping: List<Size> {
    if keeps_ties(trip, grouping) { are_together(grouping, result) }
  }

  if tie.adult is none { return tie.students }
  trip.ties.filter(other => other.adult == tie.adult).flat_map(other => other.students)
}

// Gives the first student's label to everyone who has the label of one of these.
fn join(edit labels: List<Size>, students: [Size]) {
  claim every student in students { student < labels.size }
  claim labels.size == (old labels).size
  claim every at, label in old labels {
    labels[at]
      == if any student in students { (old labels)[student] == label } {
        (old labels)[students[0]]
      } else {
        label
      }
  }

  joined = students.map(student => labels[student])
  for from in joined {
    if from != joined[0] {
      labels = labels.map(label => if label == from { joined[0] } else { label })
    }
  }
}

pub fn set_with(labels: [Size], label: Size) -> List<Size> {
  claim result.all_distinct(student => student)
  claim every student in result { student < labels.size and labels[student] == label }
  claim every student, each in labels {
    if each == label { result.has(student) }
  }

  indexes(labels.size).filter(student => labels[student] == label)
}

// The tied sets that can't be a group, whatever adults are added. With no such set, a new adult for
// each of the others would do.
pub fn doomed_sets(trip: Trip) -> List<List<Size>> {
  claim if not result.is_empty() { is_beyond_help(trip) }

  labels = label_sets(trip)
  var doomed = List<List<Size>>()
  for label in Set.of(trip.ties.flat_map(tie => tie.students).map(student => labels[student])) {
    set = set_with(labels, label)
    if is_too_large(trip, set) or has_rivals(trip, set) or has_wrong_adult(trip, set) {
      doomed.push(set)
    }
  }

  doomed
}

fn is_too_large(trip: Trip, set: [Size]) -> Bool {
  proved require is_tied_set(trip, set)
  claim if result { is_beyond_help(trip) }

  proof fits_in_its_group(set)
  set.any(student => trip.limit_for(trip.students[student].age) is some(limit) and limit < set.size)
}

fn has_rivals(trip: Trip, set: [Size]) -> Bool {
  proved require is_tied_set(trip, set)
  claim if result { is_beyond_help(trip) }

  trip.separations.any(separation => {
    inside = separation.students.filter(student => set.has(student))
    inside.any(student => student != inside[0])
  })
}

// Whether the set is tied to an adult who can't take one of its students. That covers a second
// adult, and an `only` rule that leaves someone out.
fn has_wrong_adult(trip: Trip, set: [Size]) -> Bool {
  proved require is_tied_set(trip, set)
  claim if result { is_beyond_help(trip) }

  for tie in trip.ties {
    adult = tie.adult else continue
    if not tie.students.any(student => set.has(student)) { continue }
    for student in set {
      if not trip.may_take(adult, student)
          or trip.ties.any(each => not each.allows(student, adult)) {
        return true
      }
    }
  }

  false
}
