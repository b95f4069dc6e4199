// Random trips as a school would have them, and the files that a coordinator might save for one.
import random
import unicode
import ./samples { some_medications }
import ./trip { Adult, Medication, Ratio, Separation, Student, Tie, Trip }

pub data Files { students: Text, adults: Text, rules: Text }

const names: List<Text> = ["Al", "Díaz, Zoë", "Jo \"JJ\" Wu", "O'Neil #1", "apart: Bo", "李 明"]

// Both kinds are invisible, but the second changes how its neighbors are drawn.
const stray_marks = "\u{ad}\u{61c}\u{200b}\u{200e}\u{200f}\u{202a}\u{202c}\u{2060}\u{3164}\u{feff}"
const shaping_marks = "\u{200c}\u{200d}\u{fe0f}\u{e0100}"

fn shuffled_medications(edit rng: random.Rng, percent: Int) -> List<Medication> {
  var chosen = some_medications(edit rng, kinds: 5, percent)
  rng.shuffle(edit chosen)
  chosen
}

// Everyone has a name of their own, every age has a ratio, and a separation has two or more people.
pub fn school_trip(edit rng: random.Rng, max_students: Int, max_adults: Int) -> Trip {
  var trip = Trip { students: [], adults: [], ratios: [] }
  for number in 0..rng.between(0, max_students) {
    name = "{names[rng.below(names.size)]} {number}"
    needs = shuffled_medications(edit rng, if rng.chance(0.3) { 50 } else { 0 })
    trip.students.push(Student { name, age: rng.below(19), needs })
  }

  for number in 0..rng.between(0, max_adults) {
    name = "Mx {names[rng.below(names.size)]} {number}"
    trip.adults.push(Adult {
      name,
      may_give: shuffled_medications(edit rng, 20 * rng.between(0, 6)),
    })
  }

  trip.ratios.push(Ratio { youngest: 0, oldest: none, limit: rng.between(3, 12) })
  for _ in 0..rng.below(5) {
    youngest = rng.below(19)
    oldest: Int? = if rng.chance(0.2) { none } else { youngest + rng.below(6) }
    trip.ratios.push(Ratio { youngest, oldest, limit: rng.between(1, 12) })
  }

  rng.shuffle(edit trip.ratios)
  for _ in 0..rng.below(2 + trip.students.size / 2) {
    var separation = Separation { students: [] }
    for _ in 0..if rng.chance(0.2) { 7 } else { 2 } {
      if trip.adults.size > 0 and rng.chance(0.2) {
        separation.adults.push_unique(rng.below(trip.adults.size))
      } else if trip.students.size > 0 {
        separation.students.push_unique(rng.below(trip.students.size))
      }
    }

    if separation.students.size + separation.adults.size >= 2 { trip.separations.push(separation) }
  }

  trip
}

// Writes the trip in any of the ways that README.md and NOTES.md allow. What's printed on a roster
// keeps its case.
pub fn files_of(edit rng: random.Rng, trip: Trip, absent: [Text] = []) -> Files {
  var students: List<List<Text>> = [["Name", "age", "MEDICATIONS"]]
  for student in trip.students {
    needs = student.needs.map(need => need.name)
    students.push([student.name, "{student.age}", medications_cell(edit rng, needs)])
  }

  var adults: List<List<Text>> = [["name", "Medications"]]
  for adult in trip.adults {
    may_give = adult.may_give.map(each => retyped(edit rng, each.name))
    adults.push([adult.name, medications_cell(edit rng, may_give)])
  }

  var rules = List<Text>()
  for separation in trip.separations {
    people = separation.students.map(student => trip.students[student].name)
      + separation.adults.map(adult => trip.adults[adult].name)
    rules.push(retyped(edit rng, "apart: {people.join("; ")}{one_of(edit rng, ["", ";"])}"))
  }

  var at = 0
  for tie in trip.ties {
    at = rng.between(at, rules.size)
    rules.insert(at, retyped(edit rng, tie_line(edit rng, trip, tie)))
    at += 1
  }

  at = 0
  for ratio in trip.ratios {
    at = rng.between(at, rules.size)
    rules.insert(at, retyped(edit rng, ratio_line(ratio)))
    at += 1
  }

  for line in absent_lines(edit rng, absent) {
    rules.insert(rng.between(0, rules.size), retyped(edit rng, line))
  }

  spaced_rules = rules.map(rule => spaced(edit rng, rule))
  Files {
    students: csv_file(edit rng, students),
    adults: csv_file(edit rng, adults),
    rules: text_file(edit rng, spaced_rules, ["", " ", "# ages 0+: 1"]),
  }
}

fn tie_line(edit rng: random.Rng, trip: Trip, tie: Tie) -> Text {
  var people = tie.students.map(student => trip.students[student].name)
  if tie.adult is some(adult) {
    people.insert(rng.between(0, people.size), trip.adults[adult].name)
  }

  "{if tie.is_only { "only" } else { "together" }}: {people.join("; ")}"
}

// Each name is on one or two of the lines.
fn absent_lines(edit rng: random.Rng, absent: [Text]) -> List<Text> {
  var lines = List.filled(3, List<Text>())
  for name in absent {
    for _ in 0..rng.between(1, 2) { lines[rng.below(lines.size)].push_unique(name) }
  }

  for edit line in lines { rng.shuffle(edit line) }
  lines.filter(line => not line.is_empty()).map(line => "absent: {line.join("; ")}")
}

fn ratio_line(ratio: Ratio) -> Text {
  oldest = ratio.oldest else return "ages {ratio.youngest}+: {ratio.limit}"
  if oldest == ratio.youngest { return "age {oldest}: {ratio.limit}" }
  "ages {ratio.youngest}-{oldest}: {ratio.limit}"
}

fn medications_cell(edit rng: random.Rng, medications: [Text]) -> Text {
  if medications.is_empty() {
    return one_of(edit rng, ["", "None", "N/A", "-", "No", "n", "NA"])
  }

  var cell = copy medications[0]
  for at in 1..medications.size {
    cell.add(one_of(edit rng, [
      ";",
      "; ",
      ";;",
      "; none; ",
      ";NO;",
      "; {unicode.upper(medications[0])};",
    ]))
    cell.add(medications[at])
  }

  cell
}

fn csv_file(edit rng: random.Rng, rows: [List<Text>]) -> Text {
  var columns = List.filled_by(rows[0].size, column => column)
  rng.shuffle(edit columns)
  lines = rows.map(row => columns.map(column => csv_cell(edit rng, row[column])).join(","))
  blank_rows = List.filled_by(5, commas => spaced(edit rng, ",".repeat(commas)))
  text_file(edit rng, lines, blank_rows)
}

fn csv_cell(edit rng: random.Rng, text: Str) -> Text {
  cell = spaced(edit rng, text)
  if cell.has(',') or cell.has('"') or rng.chance(0.2) { return "\"{cell.replace("\"", "\"\"")}\"" }
  cell
}

// Puts some lines that mean nothing among the others.
fn text_file(edit rng: random.Rng, lines: [Text], fillers: [Text]) -> Text {
  var all = List<Text>()
  if rng.chance(0.2) { all.push(one_of(edit rng, fillers)) }
  for line in lines {
    all.push(line)
    if rng.chance(0.2) { all.push(one_of(edit rng, fillers)) }
  }

  line_end = one_of(edit rng, ["\n", "\r\n"])
  one_of(edit rng, ["", "\u{feff}"]) + all.join(line_end) + one_of(edit rng, ["", line_end])
}

pub fn spaced(edit rng: random.Rng, text: Str) -> Text {
  if rng.chance(0.7) { return text }
  padded = " {text} ".replace(" ", one_of(edit rng, ["  ", "\t", "\u{a0}", " \u{202f}"]))
  sprinkled(edit rng, padded, stray_marks)
}

// Another way to type text that's only matched, and never printed.
pub fn retyped(edit rng: random.Rng, text: Str) -> Text {
  cased = one_of(edit rng, [text, unicode.upper(text), unicode.nfd(unicode.lower(text))])
  punctuated = cased
    .replace("'", one_of(edit rng, ["'", "‘", "’", "ʼ"]))
    .replace("\"", one_of(edit rng, ["\"", "“", "”"]))
    .replace("-", one_of(edit rng, ["-", "\u{2010}", "\u{2011}", "–", "—"]))
  sprinkled(edit rng, punctuated, shaping_marks)
}

fn sprinkled(edit rng: random.Rng, text: Str, marks: Str) -> Text {
  choices = marks.char_list()
  var marked = ""
  for char in text.chars {
    if rng.chance(0.1) { marked.push_char(choices[rng.below(choices.size)]) }
    marked.push_char(char)
  }

  marked
}

fn one_of(edit rng: random.Rng, choices: [Text]) -> Text { choices[rng.below(choices.size)] }
