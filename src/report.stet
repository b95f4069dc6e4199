// The words that the coordinator reads.
import printf
import unicode
import ./explanation { Explanation, Remedy }
import ./roster { Roster, are_sound }
import ./trip { Medication, Ratio, Separation, Student, Tie, Trip, is_impossible }

// The rosters are in the order of the files.
pub fn rosters(trip: Trip, all: [Roster]) -> Text {
  proved require are_sound(trip, all)
  claim result.bytes
    == "{head_count(trip)}\n".bytes + all.flat_map(roster => describe_roster(trip, roster).bytes)

  var text = "{head_count(trip)}\n"
  for roster in all { text.add(describe_roster(trip, roster)) }
  text
}

fn describe_roster(trip: Trip, roster: Roster) -> Text {
  spec name = printf.replace_control_chars(trip.adults[roster.adult].name)
  claim if roster.limit is some(limit) {
    rows = unicode.format_table(roster.students.map(student => row(trip.students[student])), [])
    result == "\n{name}: {count_students(roster.students.size)} (ratio 1:{limit})\n{rows}"
  } else {
    result == "\n{name}: no students\n"
  }

  chaperone = printf.replace_control_chars(trip.adults[roster.adult].name)
  limit = roster.limit else return "\n{chaperone}: no students\n"
  rows = unicode.format_table(roster.students.map(student => row(trip.students[student])), [])
  "\n{chaperone}: {count_students(roster.students.size)} (ratio 1:{limit})\n{rows}"
}

fn row(student: Student) -> List<Text> {
  claim result[0] == "  {student.name}" and result[1] == "age {student.age}"
  claim result.size == if student.needs.is_empty() { 2 } else { 3 }
  claim every need in student.needs { result[2].contains(need.name) }

  var cells: List<Text> = ["  {student.name}", "age {student.age}"]
  if not student.needs.is_empty() { cells.push("needs {list_medications(student.needs)}") }
  cells
}

pub fn verdict_of_impossible(trip: Trip) -> Text {
  proved require is_impossible(trip)

  "{head_count(trip)}\nThis trip is impossible.\n"
}

pub fn obstacles(explanation: Explanation) -> Text {
  var lines = List<Text>()
  for conflict in explanation.conflicts {
    lines.push("")
    lines.append(describe_conflict(conflict))
  }

  lines.append(["", describe_remedy(explanation.remedy)])
  lines.map(line => "{printf.replace_control_chars(line)}\n").join("")
}

fn describe_conflict(conflict: Trip) -> List<Text> {
  if conflict.adults.is_empty() and conflict.ties.is_empty() {
    return ["There is no adult to lead a group."]
  }

  demands = describe_needs(conflict)
    + conflict.separations.map(separation => describe_separation(conflict, separation))
    + conflict.ties.map(tie => describe_tie(conflict, tie))
    + conflict.ratios.map(ratio => describe_ratio(conflict, ratio))
  heading = if demands.size == 1 { "This can't be met" } else { "These can't all be met" }
  var lines: List<Text> = ["{heading} with {count_adults(conflict.adults.size)}:"]
  lines + demands.map(demand => "  - {demand}")
}

// A line for each medication, with who needs it and who may give it.
fn describe_needs(trip: Trip) -> List<Text> {
  needs = trip.students.flat_map(student => student.needs)
  needs.group_by(need => need.key).values().map(spellings => {
    medication = spellings[0]
    students = trip.students
      .filter(student => student.needs.any(need => need.key == medication.key))
      .map(student => "{student.name} (age {student.age})")
    givers = trip.adults.filter(adult => adult.is_qualified(medication)).map(adult => adult.name)
    verb = if students.size == 1 { "needs" } else { "need" }
    who = if givers.is_empty() { "no adult" } else { "only {list_words(givers)}" }
    "{list_words(students)} {verb} {medication.name}, which {who} may give."
  })
}

fn describe_separation(trip: Trip, separation: Separation) -> Text {
  names = separation.students.map(student => trip.students[student].name)
    + separation.adults.map(adult => trip.adults[adult].name)
  "{list_words(names)} must be kept apart."
}

fn describe_tie(trip: Trip, tie: Tie) -> Text {
  var names = tie.students.map(student => trip.students[student].name)
  if tie.adult is some(adult) {
    chaperone = trip.adults[adult].name
    if tie.is_only and names.is_empty() {
      return "{chaperone} can't take anyone, as the students on their \"only\" line are absent."
    }

    if tie.is_only {
      return "{chaperone} must take {list_words(names)}, and nobody else."
    }

    names.push(chaperone)
  }

  "{list_words(names)} must be together."
}

fn describe_ratio(trip: Trip, ratio: Ratio) -> Text {
  ages = match ratio.oldest {
    none => "{ratio.youngest}+"
    some(oldest) if oldest == ratio.youngest => "{oldest}"
    some(oldest) => "{ratio.youngest}-{oldest}"
  }

  covered = count_students(trip.students.count(student => ratio.covers(student.age)))
  "The {covered} aged {ages} can't be in a group of more than {ratio.limit}."
}

fn describe_remedy(found: Remedy?) -> Text {
  remedy = found else return "More adults wouldn't make it possible."
  adults = remedy.adults.with_noun("more adult", "more adults")
  if remedy.may_give.is_empty() { return "It would be possible with {adults}." }
  "It would be possible with {adults} who may give {list_medications(remedy.may_give)}."
}

// Counts those who came, and lists any others on the next line.
fn head_count(trip: Trip) -> Text {
  counts = "{count_students(trip.students.size)}, {count_adults(trip.adults.size)}"
  if trip.absent.is_empty() { return counts }
  "{counts}\nAbsent: {printf.replace_control_chars(list_words(trip.absent))}"
}

fn count_students(count: Int) -> Text { count.with_noun("student", "students") }
fn count_adults(count: Int) -> Text { count.with_noun("adult", "adults") }

fn list_medications(medications: [Medication]) -> Text {
  list_words(medications.map(medication => medication.name))
}

// Joins words as in "a, b and c".
fn list_words(words: [Text]) -> Text {
  if words.size < 2 { return words.join("") }
  "{words[..words.size - 1].join(", ")} and {words[words.size - 1]}"
}
