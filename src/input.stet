// Reads a trip from the text of its three files. README.md describes their formats.
//
// Whatever isn't understood is refused, since a line or a column that was skipped could have been
// a separation, a tie, an absence or a medication.
import csv
import unicode
import ./attendance { Absences, lacks_aide, times_counted, without_absent }
import ./trip {
  Adult, Age, GroupLimit, Medication, Ratio, Separation, Student, StudentAge, Tie, Trip, has_ratios,
  max_student_age,
}

pub type Source = students | adults | rules
pub data Mistake { source: Source, line: Int, message: Text }

type Person = student(Size) | adult(Size)
type Rule = ratio(Ratio) | apart(Separation) | tie(Tie) | absent(Named)

// All that the rules file says.
type Rules {
  ratios: List<Ratio> = [],
  separations: List<Separation> = [],
  tie_lines: List<TieLine> = [],
  absent: Absences = Absences {},
}

// A tie keeps its line, since an `absent` line further down may get it refused.
type TieLine { line: Int, tie: Tie }

// The people on one line of the rules, each in the line's order.
type Named { students: List<Size> = [], adults: List<Size> = [] }

// A row of a CSV file, and the line that it starts on.
type Row { line: Int, cells: List<Text> }

// What's wrong with a line, before it's known which line that is.
type Problem { message: Text }

const words_for_nothing: List<Text> = ["", "none", "no", "n", "n/a", "na", "-"]
const words_for_yes: List<Text> = ["yes", "y"]

const crossed_out_advice = `a row can't be crossed out with "#", so delete the row, or remove the `
  + `"#" and use an "absent" line in the rules`

// The trip of those who came. Mistakes are looked for among everyone, absent or not.
pub fn read_trip(students_csv: Str, adults_csv: Str, rules: Str) -> Trip {
  claim if succeeds { has_ratios(result) }
  claim if succeeds {
    any without_absent(_, _) returned came { result == came }
  }

  // No name is in the head count twice, or both there and among the absent.
  claim if succeeds {
    every name: Text {
      times_counted(result, name) + result.absent.count_of(name) <= 1
    }
  }

  var people = Map<Text, Person>()
  student_rows = read_rows(:students, students_csv, ["name", "age", "medications"])
  students = read_students(student_rows, edit people)
  adults = read_adults(read_rows(:adults, adults_csv, ["name", "medications"]), edit people)
  Rules { ratios, separations, tie_lines, absent } = read_rules(rules, people)

  ties = tie_lines.map(each => each.tie)
  everyone = Trip { students, adults, ratios, separations, ties }
  prove every name: Text { times_counted(everyone, name) <= 1 } by {
    prove everyone.students.count(student => student.name == name) == 0
      or everyone.adults.count(adult => adult.name == name) == 0
  }

  check_ratios(everyone, student_rows)
  check_aides(tie_lines, absent, everyone.adults)
  without_absent(everyone, absent)
}

fn read_students(rows: [Row], edit people: Map<Text, Person>) -> List<Student> {
  claim if succeeds {
    (every name: Text { result.count(student => student.name == name) <= 1 })
      and every student in result { people.has(key_of(student.name)) }
  }

  var students = List<Student>()
  for row in rows {
    at_line(:students, row.line, () => {
      name = add_person(edit people, row.cells[0], :student(students.size))
      age = read_student_age(name, row.cells[1])
      students.push(Student { name, age, needs: read_medications(row.cells[2]) })
    })
  }

  students
}

fn read_adults(rows: [Row], edit people: Map<Text, Person>) -> List<Adult> {
  claim if succeeds {
    (every name: Text { result.count(adult => adult.name == name) <= 1 })
      and every adult in result { not (old people).has(key_of(adult.name)) }
  }

  var adults = List<Adult>()
  for row in rows {
    invariant every adult in adults { people.has(key_of(adult.name)) }
    invariant every key, _ in old people { people.has(key) }

    at_line(:adults, row.line, () => {
      name = add_person(edit people, row.cells[0], :adult(adults.size))
      adults.push(Adult { name, may_give: read_medications(row.cells[1]) })
    })
  }

  adults
}

fn read_rules(text: Str, people: Map<Text, Person>) -> Rules {
  var rules = Rules {}
  for index, written in text.trim_prefix("\u{feff}").lines() {
    line = index + 1
    at_line(:rules, line, () => match read_line(written, people) {
      none => {}
      some(:ratio(ratio)) => rules.ratios.push(ratio)
      some(:apart(separation)) => rules.separations.push(separation)
      some(:tie(tie)) => rules.tie_lines.push(TieLine { line, tie })
      some(:absent(named)) => {
        rules.absent.students.extend(named.students)
        rules.absent.adults.extend(named.adults)
      }
    })
  }

  rules
}

// A blank line or a comment has no rule.
fn read_line(written: Str, people: Map<Text, Person>) -> Rule? {
  // An editor may show two lines here, and a comment on the first would hide a rule on the second.
  if has_line_break(unicode.trim(written)) {
    fail Problem {
      message: "there's an unusual line break here, so save the file with LF or CR LF line ends",
    }
  }

  text = plain(written)
  if text.is_empty() or text.starts_with("#") { return none }
  read_rule(text, people)
}

// Refuses the first student whose age has no ratio. `rows` has the row of each.
fn check_ratios(trip: Trip, rows: [Row]) {
  claim if succeeds { has_ratios(trip) }

  for index, student in trip.students {
    if trip.limit_for(student.age) is none {
      message = "{student.name} is {student.age}, and the rules give no ratio for that age"
      fail Mistake { source: :students, line: rows[index].line, message }
    }
  }
}

// Refuses the first `only` line whose adult is absent, though some of its students came.
fn check_aides(tie_lines: [TieLine], absent: Absences, adults: [Adult]) {
  claim if succeeds {
    every each in tie_lines { not lacks_aide(each.tie, absent) }
  }

  for each in tie_lines {
    if each.tie.adult is some(aide) and lacks_aide(each.tie, absent) {
      message = "{adults[aide].name} is absent, so name the adult who stands in on this line"
      fail Mistake { source: :rules, line: each.line, message }
    }
  }
}

fn at_line(source: Source, line: Int, action: fn() fails Problem) {
  action() catch problem { fail Mistake { source, line, message: problem.message } }
}

// The text as it's printed: trimmed, with one space between its words and no stray invisible marks.
fn tidy(text: Str) -> Text {
  shown = text.chars.filter(char => is_shaping_mark(char) or not unicode.is_default_ignorable(char))
  unicode.words(Text.from_chars(shown)).join(" ")
}

// Joiners and variation selectors are invisible, but some names are drawn wrongly without them.
fn is_shaping_mark(char: Char) -> Bool {
  char is '\u{200c}' | '\u{200d}' | '\u{180b}'..='\u{180f}' | '\u{fe00}'..='\u{fe0f}'
    | '\u{e0100}'..='\u{e01ef}'
}

// The text as it's understood: tidy, with nothing invisible, and with plain quotes and dashes.
fn plain(text: Str) -> Text {
  tidy(Text.from_chars(text.chars.filter(char => not is_shaping_mark(char)).map(plain_char)))
}

table plain_char(char: Char) -> Char {
  '‘' or '’' or 'ʼ'       => '\''
  '“' or '”'              => '"'
  '\u{2010}'..='\u{2015}' => '-'
  else                    => char
}

// Two names, or two medications, are the same if their keys are.
fn key_of(text: Str) -> Text { unicode.name_key(plain(text)) }

fn has_line_break(text: Str) -> Bool {
  text.chars.any(char => char is '\n'..='\r' | '\u{85}' | '\u{2028}' | '\u{2029}')
}

// The rows below the header, with their cells in the order of `columns`.
fn read_rows(source: Source, text: Str, columns: [Str]) -> List<Row> {
  all = filled_rows(source, text)
  header = all.first() else Row { line: 1, cells: [] }
  positions = columns.filter_map(name => header.cells.find_where(cell => key_of(cell) == name))
  if header.cells.size != columns.size or positions.size != columns.size {
    message = "the first row has to name just these columns: {columns.join(", ")}"
    fail Mistake { source, line: header.line, message }
  }

  all[1..].map(row => {
    if row.cells.size != columns.size {
      message = "a row has a different number of cells than the header"
      fail Mistake { source, line: row.line, message }
    }

    // Where two lists were pasted together, the second's header would pass for an adult.
    if row.cells.any(cell => key_of(cell) is "name" | "medications") {
      message = "this looks like a second header, so remove it and check the order of the columns"
      fail Mistake { source, line: row.line, message }
    }

    Row { line: row.line, cells: positions.map(at => row.cells[at]) }
  })
}

// Every row that isn't blank, with its cells tidied.
fn filled_rows(source: Source, text: Str) -> List<Row> {
  var rows = List<Row>(), reader = csv.reader(text, ',')
  loop {
    has_row = reader.next() catch error {
      fail Mistake { source, line: error.line, message: why_unreadable(text, error) }
    }

    if not has_row { return rows }
    at_line(source, reader.line, () => check_cells(reader.row))
    if reader.row.all(cell => plain(cell).is_empty()) { continue }
    rows.push(Row { line: reader.line, cells: reader.row.map(cell => tidy(cell)) })
  }
}

fn check_cells(cells: [Text]) {
  if cells.first() is some(cell) and is_crossed_out(cell) {
    fail Problem { message: crossed_out_advice }
  }

  // Two stray quotes, such as ditto marks, make one cell of all the rows between them.
  if cells.any(cell => has_line_break(cell.trim_end())) {
    fail Problem {
      message: "a cell goes on to another line, so remove its line break or a stray quote",
    }
  }
}

// With a # or a space before its opening quote, a row can't be cut into cells. If it was crossed
// out, that's more use to say than where the quote is.
fn why_unreadable(text: Str, error: csv.ParseError) -> Text {
  if text.lines().get(error.line - 1) is some(line)
      and is_crossed_out(plain(line).trim_prefix(`"`)) {
    return crossed_out_advice
  }

  "{error.kind.message()}"
}

fn is_crossed_out(first_cell: Str) -> Bool { plain(first_cell).starts_with("#") }

fn add_person(edit people: Map<Text, Person>, name: Str, person: Person) -> Text {
  key = key_of(name)
  if key.is_empty() { fail Problem { message: "the name is blank" } }
  if people.has(key) {
    fail Problem { message: "two people are named \"{name}\", so add something to tell them apart" }
  }

  people[key] = person
  name
}

fn parse_age(text: Str) -> Age? { Age.of(try text.to_int()) }
fn parse_limit(text: Str) -> GroupLimit? { GroupLimit.of(try text.to_int()) }

fn read_age(text: Str) -> Age {
  parse_age(plain(text))
    else fail Problem { message: "an age is a whole number of years, not \"{text.trim()}\"" }
}

fn read_student_age(name: Str, text: Str) -> StudentAge {
  age = read_age(text)
  StudentAge.of(age) else fail Problem {
    message: "{name} is {age}, but a student can't be over {max_student_age}, so check that age",
  }
}

fn read_medications(cell: Str) -> List<Medication> {
  // Nobody can tell whether a comma is between two medications or in the name of one.
  claim if cell.has(',') { fails }

  // A form's answer is never taken for a medication, and a yes is never passed over.
  claim if succeeds {
    (every medication in result {
      medication.key is not "" | "-" | "none" | "n/a" | "na" | "no" | "n" | "yes" | "y"
    }) and every piece in cell.split(';') { key_of(piece) is not "yes" | "y" }
  }

  // No medication in the cell is left out.
  claim if succeeds {
    every piece in cell.split(';') {
      words_for_nothing.has(key_of(piece))
        or any medication in result { medication.key == key_of(piece) }
    }
  }

  // None is made up or cut out of a longer name, which would qualify an adult to give it.
  claim if succeeds {
    every medication in result {
      any piece in cell.split(';') {
        medication == Medication { key: key_of(piece), name: tidy(piece) }
      }
    }
  }

  if cell.has(',') {
    fail Problem {
      message: "\"{cell}\" has a comma, so separate medications with semicolons and leave commas "
        + "out of their names",
    }
  }

  if has_bracketed_semicolon(cell) {
    fail Problem {
      message: "\"{cell}\" has a semicolon after an open bracket, where it would cut a medication "
        + "in two",
    }
  }

  var medications = List<Medication>()
  for piece in cell.split(';') {
    key = key_of(piece)
    if words_for_yes.has(key) {
      fail Problem {
        message: "\"{tidy(piece)}\" doesn't say which medication, so name the medication instead",
      }
    }

    if words_for_nothing.has(key) or medications.any(known => known.key == key) { continue }
    medications.push(Medication { key, name: tidy(piece) })
  }

  medications
}

// As in "inhaler (blue; at noon)".
fn has_bracketed_semicolon(cell: Str) -> Bool {
  var depth = 0
  for byte in cell.bytes {
    match byte {
      '(' | '[' | '{' => depth += 1
      ')' | ']' | '}' => depth = max(depth - 1, 0)
      ';' if depth > 0 => return true
      else => {}
    }
  }

  false
}

fn read_rule(text: Str, people: Map<Text, Person>) -> Rule {
  (head, after_colon) = text.cut(':')
  (keyword, ages) = head.trim().cut(' ')
  match (keyword.lower_ascii(), ages, after_colon) {
    ("age" | "ages", some(range), some(limit)) => :ratio(read_ratio(range, limit.trim()))
    ("apart", none, some(names)) => :apart(read_separation(names, people))
    ("together", none, some(names)) => :tie(read_together(names, people))
    ("only", none, some(names)) => :tie(read_only(names, people))
    ("absent", none, some(names)) => :absent(read_absent(names, people))
    else => fail Problem {
      message: "expected a rule such as \"ages 5-7: 6\" or \"apart: Ann; Bo\"",
    }
  }
}

fn read_ratio(ages: Str, children: Str) -> Ratio {
  limit = parse_limit(children) else fail Problem {
    message: "the number of children for one adult has to be 1 or more, not \"{children}\"",
  }

  if ages.strip_suffix("+") is some(youngest) {
    return Ratio { youngest: read_age(youngest), oldest: none, limit }
  }

  (first, last) = ages.cut('-')
  (youngest, oldest) = (read_age(first), read_age(last else first))
  if youngest > oldest {
    fail Problem { message: "the younger age has to come first" }
  }

  Ratio { youngest, oldest, limit }
}

// Whether everyone who's named in the text is among these students and adults.
spec fn lists_all(names: Str, people: Map<Text, Person>, students: [Size], adults: [Size]) -> Bool {
  every piece in names.split(';') {
    key_of(piece).is_empty() or match people.get(key_of(piece)) {
      some(:student(student)) => students.has(student)
      some(:adult(adult)) => adults.has(adult)
      none => false
    }
  }
}

spec fn lists_all_in(names: Str, people: Map<Text, Person>, tie: Tie) -> Bool {
  lists_all(names, people, tie.students, if tie.adult is some(adult) { [adult] } else { [] })
}

fn read_separation(names: Str, people: Map<Text, Person>) -> Separation {
  claim if succeeds { lists_all(names, people, result.students, result.adults) }

  Named { students, adults } = read_names(names, people)
  if students.size + adults.size < 2 {
    fail Problem { message: "it takes two or more people to be kept apart" }
  }

  Separation { students, adults }
}

fn read_together(names: Str, people: Map<Text, Person>) -> Tie {
  claim if succeeds { lists_all_in(names, people, result) and not result.is_only }

  Named { students, adults } = read_names(names, people)
  if students.size + adults.size < 2 {
    fail Problem { message: "it takes two or more people to be together" }
  }

  if adults.size > 1 {
    fail Problem { message: "a group has one adult, so \"together\" can name at most one" }
  }

  Tie { students, adult: adults.first() }
}

fn read_only(names: Str, people: Map<Text, Person>) -> Tie {
  claim if succeeds {
    lists_all_in(names, people, result) and result.is_only and result.adult is not none
  }

  Named { students, adults } = read_names(names, people)
  if adults.size != 1 or students.is_empty() {
    fail Problem { message: "\"only\" has to name exactly one adult, and one or more students" }
  }

  Tie { students, adult: adults[0], is_only: true }
}

fn read_absent(names: Str, people: Map<Text, Person>) -> Named {
  claim if succeeds { lists_all(names, people, result.students, result.adults) }

  named = read_names(names, people)
  if named.students.is_empty() and named.adults.is_empty() {
    fail Problem { message: "\"absent\" has to name one or more people" }
  }

  named
}

fn read_names(names: Str, people: Map<Text, Person>) -> Named {
  claim if succeeds { lists_all(names, people, result.students, result.adults) }

  var named = Named {}, seen = Set<Text>()
  for piece in names.split(';') {
    (name, key) = (tidy(piece), key_of(piece))
    if key.is_empty() { continue }
    person = people.get(key) else fail Problem {
      message: "no student or adult is named \"{name}\" (names are separated by semicolons)",
    }

    if seen.has(key) { fail Problem { message: "\"{name}\" is named twice" } }
    seen.add(key)
    match person {
      :student(student) => named.students.push(student)
      :adult(adult) => named.adults.push(adult)
    }
  }

  named
}
