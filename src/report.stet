// The words that the coordinator reads.
import printf
import unicode
import ./puzzle { indexes }
import ./trip { Medication, Trip, is_valid }

// A roster for each adult, in the order of the files.
pub fn rosters(trip: Trip, grouping: [Size]) -> Text {
  proved require is_valid(trip, grouping)

  var text = "{count_students(trip.students.size)}, {count_adults(trip.adults.size)}\n"
  for adult, chaperone in trip.adults {
    members = indexes(grouping.size).filter(student => grouping[student] == adult)
    text.add("\n{printf.replace_control_chars(chaperone.name)}: {roster(trip, members)}")
  }

  text
}

fn roster(trip: Trip, members: [Size]) -> Text {
  students = members.map(member => trip.students[member])
  limit =
    students.filter_map(student => trip.limit_for(student.age)).min() else return "no students\n"
  rows: List<List<Text>> = students.map(student => {
    var cells: List<Text> = ["  {student.name}", "age {student.age}"]
    if not student.needs.is_empty() { cells.push("needs {list_medications(student.needs)}") }
    cells
  })

  "{count_students(students.size)} (ratio 1:{limit})\n{unicode.format_table(rows, [])}"
}

fn count_students(count: Int) -> Text { count.with_noun("student", "students") }
fn count_adults(count: Int) -> Text { count.with_noun("adult", "adults") }

fn list_medications(medications: [Medication]) -> Text {
  list_words(medications.map(medication => medication.name))
}

// Joins words as in "a, b and c".
fn list_words(words: [Text]) -> Text {
  if words.size < 2 { return words.join("") }
  "{words[..words.size - 1].join(", ")} and {words[words.size - 1]}"
}
