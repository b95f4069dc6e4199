// What the labels say about every grouping that keeps the ties, however many adults it has.
part of ties

pub spec fn keeps_ties(trip: Trip, grouping: [Size]) -> Bool {
  grouping.size == trip.students.size and every student in 0..grouping.size {
    every tie in trip.ties { tie.is_kept_for(grouping, student) }
  }
}

pub spec fn are_together(grouping: [Size], students: [Size]) -> Bool {
  every one in students {
    every other in students {
      if one < grouping.size and other < grouping.size { grouping[one] == grouping[other] }
    }
  }
}

pub spec fn have_one_label(labels: [Size], students: [Size]) -> Bool {
  (every student in students { student < labels.size }) and are_together(labels, students)
}

// Whether each student's label is a student who has to be in the same group.
pub spec fn joins_only_the_tied(labels: [Size], trip: Trip) -> Bool {
  labels.size == trip.students.size
    and (every label in labels { label < labels.size })
    and every grouping: List<Size> {
      if keeps_ties(trip, grouping) {
        every student, label in labels { grouping[label] == grouping[student] }
      }
    }
}

spec fn is_tied_set(trip: Trip, set: [Size]) -> Bool {
  set.all_distinct(student => student)
    and (every student in set { student < trip.students.size })
    and every grouping: List<Size> {
      if keeps_ties(trip, grouping) { are_together(grouping, set) }
    }
}

pub proof fn fits_in_its_group(set: [Size]) {
  require set.all_distinct(student => student)
  claim every grouping: List<Size> {
    every student in set {
      if (every each in set { each < grouping.size }) and are_together(grouping, set) {
        set.size <= group_size(grouping, grouping[student])
      }
    }
  } by {
    taken_fit_in_group(set, grouping, grouping[student])
  }
}
