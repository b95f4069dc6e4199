// Reads what the command printed as a coordinator would, and calls none of the program's code. A
// line that isn't true of the trip fails the test.
import ./samples { could_be_helped, medication }
import ./trip { Adult, Ratio, Separation, Student, Tie, Trip }

// Each student's adult, going by the rosters.
pub fn read_rosters(trip: Trip, output: Str) -> List<Size> {
  blocks = paragraphs(output)
  expect blocks[0] == head_count(trip) and blocks.size == 1 + trip.adults.size

  var listed_under = List.filled(trip.students.size, List<Size>())
  for adult, block in blocks[1..] {
    members: List<Size> = block[1..].map(
      line => trip.students.find_where(student => student_line(student) == line)
        else panic("no student is \"{line}\"")
    )
    expect members.is_sorted() and block[0] == "{trip.adults[adult].name}: {summary(trip, members)}"
    for member in members { listed_under[member].push(adult) }
  }

  expect listed_under.all(adults => adults.size == 1)
  listed_under.map(adults => adults[0])
}

fn student_line(student: Student) -> Text {
  needs = student.needs.map(need => need.name)
  "{student.name} age {student.age}" + if needs.is_empty() { "" } else { " needs {listed(needs)}" }
}

fn summary(trip: Trip, members: [Size]) -> Text {
  if members.is_empty() { return "no students" }
  ratios = trip.ratios.filter(ratio => members.any(member => covers(ratio, trip.students[member])))
  limit = ratios.map(ratio => ratio.limit).min() else panic("every student has a ratio")
  "{counted(members.size, "student")} (ratio 1:{limit})"
}

// For each conflict, the trip with only the demands that are listed. And the trip with the adults
// who are suggested, unless it's said that none would help.
pub fn read_explanation(trip: Trip, output: Str) -> (List<Trip>, Trip?) {
  blocks = paragraphs(output)
  expect blocks[0] == head_count(trip) + ["This trip is impossible."] and blocks.size >= 3
  [remedy] = blocks[blocks.size - 1] else panic("the remedy is one line")
  (blocks[1..blocks.size - 1].map(block => read_conflict(trip, block)), read_remedy(trip, remedy))
}

fn read_conflict(trip: Trip, lines: [Text]) -> Trip {
  students = trip.students.map(student => Student { ..student, needs: [] })
  var part = Trip { students, adults: trip.adults, ratios: [] }
  if trip.adults.is_empty() and lines == ["There is no adult to lead a group."] { return part }

  heading = if lines.size == 2 { "This can't be met" } else { "These can't all be met" }
  expect lines[0] == "{heading} with {counted(trip.adults.size, "adult")}:"
  for line in lines[1..] {
    if trip.ratios.first_where(each => ratio_line(trip, each) == line) is some(ratio) {
      part.ratios.push(ratio)
    } else if trip.separations.first_where(each => apart_line(trip, each) == line) is some(apart) {
      part.separations.push(apart)
    } else if trip.ties.first_where(each => tie_line(trip, each) == line) is some(tie) {
      part.ties.push(tie)
    } else {
      read_need(trip, line, edit part)
    }
  }

  // With no adults, only a tied set that can't be a group has its demands listed.
  expect not (trip.adults.is_empty() and could_be_helped(part))

  part
}

fn ratio_line(trip: Trip, ratio: Ratio) -> Text {
  var ages = "{ratio.youngest}"
  if ratio.oldest != ratio.youngest { ages.add(ratio.oldest.map(age => "-{age}") else "+") }
  students = counted(trip.students.count(student => covers(ratio, student)), "student")
  "- The {students} aged {ages} can't be in a group of more than {ratio.limit}."
}

fn apart_line(trip: Trip, separation: Separation) -> Text {
  people = separation.students.map(student => trip.students[student].name)
    + separation.adults.map(adult => trip.adults[adult].name)
  "- {listed(people)} must be kept apart."
}

fn tie_line(trip: Trip, tie: Tie) -> Text {
  students = tie.students.map(student => trip.students[student].name)
  adult =
    tie.adult.map(at => trip.adults[at].name) else return "- {listed(students)} must be together."
  if tie.is_only and students.is_empty() {
    return "- {adult} can't take anyone, as the students on their \"only\" line are absent."
  }

  if tie.is_only {
    return "- {adult} must take {listed(students)}, and nobody else."
  }

  "- {listed(students + [adult])} must be together."
}

fn read_need(trip: Trip, line: Str, edit part: Trip) {
  need = List.filled_by(5, medication).first_where(each => line.contains(each.name))
    else panic("\"{line}\" isn't one of the trip's demands")
  var needers = List<Text>()
  for at, student in trip.students {
    if not line.contains("{student.name} (age") { continue }
    expect student.needs.has(need)
    part.students[at].needs.push(need)
    needers.push("{student.name} (age {student.age})")
  }

  givers = trip.adults.filter(adult => adult.may_give.has(need)).map(adult => adult.name)
  verb = if needers.size == 1 { "needs" } else { "need" }
  who = if givers.is_empty() { "no adult" } else { "only {listed(givers)}" }
  expect line == "- {listed(needers)} {verb} {need.name}, which {who} may give."
}

fn read_remedy(trip: Trip, line: Str) -> Trip? {
  if line == "More adults wouldn't make it possible." { return none }
  count = line.trim_prefix("It would be possible with ").cut(' ').0.to_int()
    else panic("\"{line}\" isn't a remedy")
  may_give = List.filled_by(5, medication).filter(each => line.contains(each.name))
  Trip { ..trip, adults: trip.adults + List.filled(count, Adult { name: "new", may_give }) }
}

// The lines between blank ones, without the padding of their columns.
fn paragraphs(output: Str) -> List<List<Text>> {
  output.split_text("\n\n").map(block => block.lines().map(line => line.words().list().join(" ")))
}

fn covers(ratio: Ratio, student: Student) -> Bool {
  ratio.youngest <= student.age <= (ratio.oldest else Int.max_value())
}

fn head_count(trip: Trip) -> List<Text> {
  counts = "{counted(trip.students.size, "student")}, {counted(trip.adults.size, "adult")}"
  if trip.absent.is_empty() { [counts] } else { [counts, "Absent: {listed(trip.absent)}"] }
}

fn counted(count: Int, noun: Str) -> Text {
  "{count} {noun}" + if count == 1 { "" } else { "s" }
}

fn listed(words: [Text]) -> Text {
  var text = ""
  for at, word in words {
    text.add(if at == 0 { "" } else if at + 1 == words.size { " and " } else { ", " })
    text.add(word)
  }

  text
}
