// Takes a trip apart into its demands, so that an explanation can try it with just some of them.
import ./explanation { is_part_of }
import ./lists { indexes }
import ./trip { Medication, Student, Trip }

// Each is a position in one of the trip's lists.
pub type Demand = ratio(Size) | need(student: Size, medication: Size) | separation(Size) | tie(Size)

// Some demands, and the trip that has only those.
pub data Conflict { demands: List<Demand>, part: Trip }

pub fn demands_of(trip: Trip) -> List<Demand> {
  var demands = indexes(trip.ratios.size).map(ratio => Demand.ratio(ratio))
  for index, student in trip.students {
    for medication in 0..student.needs.size { demands.push(:need(index, medication)) }
  }

  demands
    + indexes(trip.separations.size).map(separation => Demand.separation(separation))
    + indexes(trip.ties.size).map(tie => Demand.tie(tie))
}

// The trip with the same people, but just these of its demands.
pub fn with_only(trip: Trip, demands: [Demand]) -> Trip {
  claim is_part_of(result, trip)
  claim every demand in demands {
    match demand {
      :ratio(index) => trip.ratios.get(index) is some(ratio) and result.ratios.has(ratio)
      :need(student, index) => trip.students.get(student)?.needs.get(index) is some(need)
        and result.students[student].needs.has(need)
      :separation(index) =>
        trip.separations.get(index) is some(separation) and result.separations.has(separation)
      :tie(index) => trip.ties.get(index) is some(tie) and result.ties.has(tie)
    }
  }

  students = trip.students.map(student => Student { name: student.name, age: student.age })
  var part = Trip { students, adults: trip.adults, ratios: [] }
  for demand in demands {
    match demand {
      :ratio(index) => part.ratios.push(trip.ratios[index])
      :need(student, index) =>
        part.students[student].needs.push(trip.students[student].needs[index])
      :separation(index) => part.separations.push(trip.separations[index])
      :tie(index) => part.ties.push(trip.ties[index])
    }
  }

  part
}

pub fn needed_medications(trip: Trip) -> Map<Text, Medication> {
  Map.of(trip.students.flat_map(student => student.needs), need => (need.key, need))
}
