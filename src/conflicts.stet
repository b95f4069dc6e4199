// Finds the conflicts of an impossible trip. A tied set that can't be a group and a student whom no
// adult can take are seen without a search, and any other conflict comes from narrowing.
import ./demands { Conflict, Demand, demands_of, with_only }
import ./explanation { explains_the_stranded, is_conflict_in, is_part_of, is_stranded }
import ./lists { indexes }
import ./narrowing { narrow }
import ./ties { doomed_sets }
import ./trials { try_demands }
import ./trip { Trip, is_beyond_help, is_impossible }

// Gives a conflict for each doomed set and each student whom no adult can take, and one more if
// that isn't all.
pub fn find_conflicts(trip: Trip, doomed: [List<Size>]) -> List<Trip> {
  proved require is_impossible(trip)
  claim result.size > 0 and every conflict in result { is_conflict_in(conflict, trip) }
  claim every with_ties: Bool { explains_the_stranded(result, trip, with_ties) }
  claim result.size >= doomed.size and every at in 0..doomed.size { is_beyond_help(result[at]) }

  var known = doomed.map(set => why_doomed(trip, set))
  if trip.adults.is_empty() {
    return known.map(each => each.part) + [Trip { ..trip, ties: [] }]
  }

  // A tie mustn't hide that a student would have no adult anyway.
  add_stranded(edit known, trip, with_ties: false)
  if not trip.ties.is_empty() { add_stranded(edit known, trip, with_ties: true) }

  blamed = Set.of(known.flat_map(each => each.demands))
  rest = demands_of(trip).filter(demand => not blamed.has(demand))
  var conflicts = known.map(each => each.part)
  if conflicts.is_empty() {
    conflicts.push(narrow(trip, Conflict { demands: rest, part: trip }).part)
  } else if try_demands(trip, rest).finding is :conflict(found) {
    conflicts.push(narrow(trip, found).part)
  }

  conflicts
}

// Some of the demands on a doomed set, which still doom it and have none to spare.
fn why_doomed(trip: Trip, set: [Size]) -> Conflict {
  claim is_conflict_in(result.part, trip) and is_beyond_help(result.part)

  var kept = demands_of(trip).filter(demand => match demand {
    :ratio(_) => true
    :need(student, _) => set.has(student)
    :separation(at) => trip.separations[at].students.any(student => set.has(student))
    // An `only` rule whose students are all absent is in no set, but may reserve this one's adult.
    :tie(at) =>
      trip.ties[at].students.is_empty() or trip.ties[at].students.any(student => set.has(student))
  })

  for spare in copy kept {
    demands = kept.filter(demand => demand != spare)
    if not doomed_sets(with_only(trip, demands)).is_empty() { kept = demands }
  }

  part = with_only(trip, kept)
  if doomed_sets(part).is_empty() { panic("a set is doomed by the demands on its own students") }
  Conflict { demands: kept, part }
}

fn add_stranded(edit known: List<Conflict>, trip: Trip, with_ties: Bool) {
  proved require every conflict in known { is_conflict_in(conflict.part, trip) }
  claim every conflict in known { is_conflict_in(conflict.part, trip) }
  claim known.size >= (old known).size and every at, conflict in old known { known[at] == conflict }
  claim every student in 0..trip.students.size {
    if is_stranded(trip, student, with_ties) {
      any conflict in known { is_stranded(conflict.part, student, with_ties) }
    }
  }

  for student in 0..trip.students.size {
    if strands(trip, student, with_ties)
        and not known.any(conflict => strands(conflict.part, student, with_ties)) {
      known.push(why_stranded(trip, student, with_ties))
    }
  }
}

fn strands(trip: Trip, student: Size, with_ties: Bool) -> Bool {
  claim result == is_stranded(trip, student, with_ties)

  if student >= trip.students.size { return false }
  for adult in 0..trip.adults.size {
    if trip.may_take(adult, student)
        and not (with_ties and trip.ties.any(tie => not tie.allows(student, adult))) {
      return false
    }
  }

  true
}

// Some of the student's own needs and separations, and of the ties, which leave them no adult and
// have none to spare. It doesn't search, since a whole school may be stranded.
fn why_stranded(trip: Trip, student: Size, with_ties: Bool) -> Conflict {
  proved require is_stranded(trip, student, with_ties)
  claim is_stranded(result.part, student, with_ties) and is_conflict_in(result.part, trip)

  own = demands_on(trip, student, with_ties)
  var kept = Conflict { demands: own, part: with_only(trip, own) }
  for spare in own {
    invariant is_stranded(kept.part, student, with_ties) and is_part_of(kept.part, trip)

    demands = kept.demands.filter(demand => demand != spare)
    part = with_only(trip, demands)
    if strands(part, student, with_ties) { kept = Conflict { demands, part } }
  }

  proof stranded_is_impossible(kept.part, student, with_ties)
  kept
}

fn demands_on(trip: Trip, student: Size, with_ties: Bool) -> List<Demand> {
  claim every at in 0..trip.students[student].needs.size { result.has(:need(student, at)) }
  claim every at, separation in trip.separations {
    if separation.students.has(student) { result.has(:separation(at)) }
  }

  claim every at, tie in trip.ties {
    if with_ties and (tie.is_only or tie.students.has(student)) { result.has(:tie(at)) }
  }

  indexes(trip.students[student].needs.size).map(at => Demand.need(student, at))
    + indexes(trip.separations.size)
      .filter(at => trip.separations[at].students.has(student))
      .map(at => Demand.separation(at))
    + indexes(trip.ties.size)
      .filter(at => with_ties and (trip.ties[at].is_only or trip.ties[at].students.has(student)))
      .map(at => Demand.tie(at))
}

proof fn stranded_is_impossible(trip: Trip, student: Size, with_ties: Bool) {
  require is_stranded(trip, student, with_ties)
  claim is_impossible(trip)
}
