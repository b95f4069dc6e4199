import random
import ./files { files_of, retyped, school_trip, spaced }
import ./samples { add_ties, some_absent }

const students = "name,age,medications\nAnn,5,\nBo,9,insulin\n"
const adults = "name,medications\nMs Cho,Insulin\nMr Dee,\n"
const ratios = "ages 4+: 6\n"

fn mistake_in(students_csv: Str, adults_csv: Str, rules: Str) -> Text {
  _ = read_trip(students_csv, adults_csv, rules) catch e {
    return "{e.source.name} {e.line}: {e.message}"
  }

  "no mistake"
}

fn mistake_in_student(row: Str) -> Text { mistake_in("{students}{row}\n", adults, ratios) }
fn mistake_in_rule(line: Str) -> Text { mistake_in(students, adults, "{ratios}{line}\n") }

test "reads people and each form of rule" {
  rules = "# Ours\n\nage 5: 4\nAges 6 - 8 : 6\nages 9+: 10\napart: Ann; Bo; Mr Dee\n"
  expect read_trip(students, adults, rules) == Trip {
    students: [
      Student { name: "Ann", age: 5 },
      Student { name: "Bo", age: 9, needs: [Medication { key: "insulin", name: "insulin" }] },
    ],
    adults: [
      Adult { name: "Ms Cho", may_give: [Medication { key: "insulin", name: "Insulin" }] },
      Adult { name: "Mr Dee" },
    ],
    ratios: [
      Ratio { youngest: 5, oldest: 5, limit: 4 },
      Ratio { youngest: 6, oldest: 8, limit: 6 },
      Ratio { youngest: 9, oldest: none, limit: 10 },
    ],
    separations: [Separation { students: [0, 1], adults: [1] }],
  }
}

test "reads what a spreadsheet saves, whatever the case and spacing" {
  trip = read_trip(
    "\u{feff}Age, Name ,Medications\r\n 7 ,\"Díaz,  Zoë\",\"A; b; a\"\r\n,,\r\n8,Al,None\r\n",
    adults,
    "\u{feff}ages 4+: 6\r\napart: DÍAZ, zoe\u{308} ;al;\r\n",
  )
  expect trip.students.map(student => student.name) == ["Díaz, Zoë", "Al"]
  expect trip.students[0].needs.map(need => need.key) == ["a", "b"]
  expect trip.students[1].needs.is_empty()
  expect trip.separations == [Separation { students: [0, 1] }]
}

test "every kind of space is the same" {
  space = each("\t", "\u{a0}", "\u{2003}", "\u{202f}", "\u{3000}")
  trip = read_trip("{students}Cy{space}Lo,5,eye{space}drops\n", adults, "{ratios}apart: Cy Lo; Bo")
  expect trip.students[2].needs.map(need => need.key) == ["eye drops"]
  expect trip.separations == [Separation { students: [2, 1] }]
}

test "an invisible mark doesn't make another person or medication" {
  mark = each("\u{ad}", "\u{200b}", "\u{200d}", "\u{200e}", "\u{feff}")
  expect mistake_in(students, "{adults}Ms Cho{mark},\n", ratios)
    .starts_with("adults 4: two people are named")
  expect mistake_in_student("{mark}Ann,5,").starts_with("students 4: two people are named")
  expect mistake_in_student("{mark},5,") == "students 4: the name is blank"

  trip = read_trip("{students}Cy,5,insu{mark}lin\n", "{adults}{mark},\n", ratios)
  expect trip.adults.size == 2 and trip.adults[0].is_qualified(trip.students[2].needs[0])
}

test "a name is printed with the marks and punctuation that it's spelled with" {
  name = each("علی\u{200c}رضا", "葛\u{e0100}城", "Jo O’Neil")
  trip = read_trip("{students}\u{200f}{name},5,\n", adults, ratios)
  expect trip.students[2].name == name
}

test "a curly apostrophe or a dash matches a plain one" {
  trip = read_trip(
    "{students}Cy,5,Children’s Co–codamol\n",
    "{adults}Ms O'Neil,children's co-codamol\n",
    ratios,
  )
  expect trip.adults[2].is_qualified(trip.students[2].needs[0])
  expect mistake_in(students, "{adults}Ms O'Neil,\nMs O’Neil,\n", ratios)
    .starts_with("adults 5: two people are named")
}

test "a column that's missing or unknown is refused" {
  header = each(
    "",
    "name,age",
    "name,age,medication",
    "name,age,age",
    "name,age,medications,medications 2",
  )
  expect mistake_in(header, adults, ratios)
    == "students 1: the first row has to name just these columns: name, age, medications"
}

test "a blank row is passed over, however many cells it has" {
  blank = each(" ", "\t", ",", ",,", " ,,, ")
  expect read_trip("{blank}\n{students}{blank}\n", adults, ratios)
    == read_trip(students, adults, ratios)
  expect mistake_in("{blank}\n\nname,age\n", adults, ratios)
    .starts_with("students 3: the first row")
}

test "a second header isn't taken for a person" {
  header = each("name,medications", "\u{feff}Medications,Name", "Name,Meds", "Adult,Medications")
  expect mistake_in(students, "{adults}{header}\nMs Fox,\n", ratios)
    == "adults 4: this looks like a second header, so remove it and check the order of the columns"
}

test "a # that doesn't start a row's first cell is ordinary text" {
  trip = read_trip(
    "age,name,medications\n5,#1 Fan,#3\n",
    "name,medications\nParent #2,Tylenol #3\n\"\"\"#1\"\" Dad\",\n",
    ratios,
  )
  expect trip.students
    == [Student { name: "#1 Fan", age: 5, needs: [Medication { key: "#3", name: "#3" }] }]
  expect trip.adults.map(adult => adult.name) == ["Parent #2", `"#1" Dad`]
}

test "a mistake in a person's row is refused" {
  expect mistake_in_student(",5,") == "students 4: the name is blank"
  expect mistake_in_student("Cy,,") == `students 4: an age is a whole number of years, not ""`
  expect mistake_in_student("Cy,-1,") == `students 4: an age is a whole number of years, not "-1"`
  expect mistake_in_student("Cy,3,")
    == "students 4: Cy is 3, and the rules give no ratio for that age"
  expect mistake_in_student("ann,5,")
    == `students 4: two people are named "ann", so add something to tell them apart`
  expect mistake_in_student("Mr Dee,5,").starts_with("adults 3: two people are named")
  expect mistake_in_student(each("Cy", "Cy,5", "Cy,5,,", "Cy,5,insulin,inhaler"))
    == "students 4: a row has a different number of cells than the header"
}

test "a cell can't swallow the next row, or run two medications together" {
  rows = each("\"Cy,5,\nDi\",5,", "Cy,5,\"\nDi,5,\"", "Cy,5,\"insulin\ninhaler\"")
  expect mistake_in_student(rows)
    == "students 4: a cell goes on to another line, so remove its line break or a stray quote"
  expect mistake_in_student("Cy,5,\"insulin\n\"") == "no mistake"
}

test "a medication isn't cut in two at a comma in a number or in brackets" {
  cell =
    each("heparin 5,000 units", "Ritalin 2,5 mg", "inhaler (not epinephrine, insulin, or Valium)")
  problem = "\"{cell}\" has a comma, so separate medications with semicolons and leave commas out "
    + "of their names"
  expect mistake_in_student("Cy,5,\"{cell}\"") == "students 4: {problem}"
  expect mistake_in(students, "{adults}Ms Fox,\"{cell}\"\n", ratios) == "adults 4: {problem}"
}

test "a medication isn't cut in two at a semicolon in brackets" {
  expect mistake_in_student("Cy,5,inhaler (blue; noon)")
    == `students 4: "inhaler (blue; noon)" has a semicolon after an open bracket, where it would `
      + "cut a medication in two"
}

test "a mistake in a rule is refused" {
  expect mistake_in_rule("apart: Ann; Bob")
    == `rules 2: no student or adult is named "Bob" (names are separated by semicolons)`
  expect mistake_in_rule("apart: Ann; ANN") == `rules 2: "ANN" is named twice`
  expect mistake_in_rule("apart: Ann") == "rules 2: it takes two or more people to be kept apart"
  expect mistake_in_rule("ages 7-5: 3") == "rules 2: the younger age has to come first"
  expect mistake_in_rule("ages 5-: 3") == `rules 2: an age is a whole number of years, not ""`
  limit = each("0", "1:6", "", "99999999999999999999")
  expect mistake_in_rule("age 5: {limit}")
    == "rules 2: the number of children for one adult has to be 1 or more, not \"{limit}\""
  expect mistake_in_rule(each("appart: Ann; Bo", "apart Ann; Bo", "apart Ann: Bo", "ages: 4"))
    .starts_with("rules 2: expected a rule")
}

test "reads ties, with the names in any order" {
  rules = "{ratios}together: Bo; Ann\nTogether:  MR DEE ;ann;\nONLY: Bo; Ms Cho; Ann\n"
  expect read_trip(students, adults, rules).ties == [
    Tie { students: [1, 0] },
    Tie { students: [0], adult: 1 },
    Tie { students: [1, 0], adult: 0, is_only: true },
  ]
}

test "a tie's names are refused as a separation's are" {
  rule = each("together", "only")
  expect mistake_in_rule("{rule}: Ann; Mr Dee; Bob")
    == `rules 2: no student or adult is named "Bob" (names are separated by semicolons)`
  expect mistake_in_rule("{rule}: Ann; Mr Dee; ANN") == `rules 2: "ANN" is named twice`
  expect mistake_in_rule("{rule}: Ann; Mr Dee; mr dee") == `rules 2: "mr dee" is named twice`
  expect mistake_in_rule(each("{rule} Ann; Mr Dee", "{rule} Ann: Mr Dee"))
    .starts_with("rules 2: expected a rule")
}

test "together is refused with too few names or too many adults" {
  expect mistake_in_rule("together:{each("", "Ann", "Mr Dee;")}")
    == "rules 2: it takes two or more people to be together"
  expect mistake_in_rule("together: {each("", "Ann;")}Mr Dee; Ms Cho")
    == `rules 2: a group has one adult, so "together" can name at most one`
}

test "only is refused without exactly one adult and a student" {
  names = each("", "Ann", "Ann; Bo", "Mr Dee", "Mr Dee; Ms Cho", "Mr Dee; Ann; Ms Cho")
  expect mistake_in_rule("only: {names}")
    == `rules 2: "only" has to name exactly one adult, and one or more students`
}

test "an absent line's names are refused as a separation's are" {
  expect mistake_in_rule("absent:{each("", " ;")}")
    == `rules 2: "absent" has to name one or more people`
  expect mistake_in_rule("absent: Ann; Bob")
    == `rules 2: no student or adult is named "Bob" (names are separated by semicolons)`
  expect mistake_in_rule("absent: Mr Dee; Ann; mr dee") == `rules 2: "mr dee" is named twice`
  expect mistake_in_rule(each("absent", "absent Ann", "absent Ann: Bo"))
    .starts_with("rules 2: expected a rule")
}

test "an only line is refused if its adult is absent and one of its students came" {
  only = "together: Ann; Bo\n\nonly: Ann; ms cho; Bo"
  problem = "Ms Cho is absent, so name the adult who stands in on this line"
  expect mistake_in_rule("{only}\nabsent: MS CHO; Ann") == "rules 4: {problem}"
  expect mistake_in_rule("absent: Ms Cho\n{only}") == "rules 5: {problem}"
  expect mistake_in_rule("absent: Ms Cho; Ann\n{only}\nabsent: Bo") == "no mistake"
}

test "an absence doesn't excuse a mistake" {
  expect mistake_in_rule("absent: Mr Dee\ntogether: Ann; Mr Dee; Ms Cho")
    == `rules 3: a group has one adult, so "together" can name at most one`
  expect mistake_in("{students}Cy,3,\n", adults, "{ratios}absent: Ann; Cy\n")
    == "students 4: Cy is 3, and the rules give no ratio for that age"
}

test "a comment can't hide a rule behind an unusual line break" {
  line_break = each("\r", "\u{b}", "\u{c}", "\u{85}", "\u{2028}", "\u{2029}")
  expect mistake_in_rule("# New{line_break}apart: Ann; Bo")
    == "rules 2: there's an unusual line break here, so save the file with LF or CR LF line ends"
  expect mistake_in_rule("{line_break}apart: Ann; Bo{line_break}") == "no mistake"
}

test "a cell is read as just the medications that were written, or is refused" (seed: u64) {
  var rng = random.new(seed), written = List<Text>(), is_unclear = false
  clear_details = ["", " 2.5 mg", " B12", " (noon)", " [a (b) c]"]
  unclear_details = [
    " 2,5 mg",
    " 1,000,000",
    " (a, b)",
    " (a; b; c)",
    " [a (b), c]",
    " \{a, b}",
    " [a (b); c]",
    " \{a; b}",
    ", children's",
    " ,b",
    ",",
  ]
  for number in 0..rng.between(1, 4) {
    is_clear = rng.chance(0.8)
    details: [Str] = if is_clear { clear_details } else { unclear_details }
    written.push("drug {number}{details[rng.below(details.size)]}")
    if not is_clear { is_unclear = true }
  }

  separator = each(";", "; ", ",", ", ")
  cell = written.join(separator)
  (needing, giving) = ("{students}Cy,5,\"{cell}\"\n", "{adults}Ms Fox,\"{cell}\"\n")
  if is_unclear or (written.size > 1 and separator.has(',')) {
    expect read_trip(needing, adults, ratios) fails Mistake { source: :students, line: 4, .. }
    expect read_trip(students, giving, ratios) fails Mistake { source: :adults, line: 4, .. }
  } else {
    trip = read_trip(needing, giving, ratios)
    expect trip.students[2].needs.map(need => need.name) == written
    expect trip.adults[2].may_give.map(known => known.name) == written
  }
}

test "a form's answer counts only as a whole part of a cell, however it's typed" (seed: u64) {
  var rng = random.new(seed)
  var names: List<Text> = ["no-spa", "na cl", "n 2", "yesafili", "y-90", "not yes"]
  rng.shuffle(edit names)
  names.truncate(rng.below(3))

  answer = each("no", "n", "na", "none", "n/a", "-", "yes", "y")
  var parts = copy names
  parts.insert(rng.between(0, names.size), answer)
  cell = parts.map(part => spaced(edit rng, retyped(edit rng, part))).join(";")
  (needing, giving) = ("{students}Cy,5,{cell}\n", "{adults}Ms Fox,{cell}\n")
  if answer is "yes" | "y" {
    expect read_trip(needing, adults, ratios) fails Mistake { source: :students, line: 4, .. }
    expect read_trip(students, giving, ratios) fails Mistake { source: :adults, line: 4, .. }
  } else {
    trip = read_trip(needing, giving, ratios)
    expect trip.students[2].needs.map(need => need.key) == names
    expect trip.adults[2].may_give.map(known => known.key) == names
  }
}

test "any text is read or refused, without a panic" (row: Text, rule: Text) {
  _ = mistake_in_student(row)
  _ = mistake_in_rule(
    each("", "ages ", "ages 5: ", "apart: ", "together: ", "only: ", "absent: ") + rule
  )
}

// What an adult may give is only matched, and never printed, so its spelling doesn't matter.
fn without_adults_spellings(take trip: Trip) -> Trip {
  for edit adult in trip.adults {
    for edit medication in adult.may_give { medication.name = "" }
  }

  trip
}

test "a drawn trip is read back in full, however its files are written" (seed: u64) {
  var rng = random.new(seed)
  var trip = school_trip(edit rng, max_students: 60, max_adults: 15)
  if each(false, true) { add_ties(edit rng, edit trip, 12) }
  files = files_of(edit rng, trip)
  read_back = read_trip(files.students, files.adults, files.rules)
  expect without_adults_spellings(read_back) == without_adults_spellings(trip)
}

test "any one name in a drawn trip's separations is refused if nobody has it" (seed: u64) {
  var rng = random.new(seed)
  trip = school_trip(edit rng, max_students: 10, max_adults: 4)
  files = files_of(edit rng, trip)
  var misspellings = List<Trip>()
  for separation in trip.separations {
    for student in separation.students {
      misspellings.push(trip)
      misspellings[misspellings.size - 1].students[student].name = "Nobody"
    }

    for adult in separation.adults {
      misspellings.push(trip)
      misspellings[misspellings.size - 1].adults[adult].name = "Nobody"
    }
  }

  for misspelled in misspellings {
    rules = files_of(edit rng, misspelled).rules
    expect mistake_in(files.students, files.adults, rules).contains("no student or adult is named")
  }
}

test "two drawn files that were joined are refused at the second header" (seed: u64) {
  var rng = random.new(seed)
  trip = school_trip(edit rng, max_students: 5, max_adults: 5)
  first = files_of(edit rng, trip)
  second = files_of(edit rng, trip)
  (source, top, bottom) =
    each(("students", first.students, second.students), ("adults", first.adults, second.adults))
  joined = top.lines().join("\n") + "\n" + bottom
  mistake = if source == "students" {
    mistake_in(joined, first.adults, first.rules)
  } else {
    mistake_in(first.students, joined, first.rules)
  }

  header_at = bottom.lines().find_where(line => line.chars.any(char => char is 'a'..='z'))
    else panic("a drawn file has a header")
  expect mistake.starts_with("{source} {top.lines().size + header_at + 1}: ")
}

test "any row of a drawn file is refused once it's crossed out, however that's typed" (seed: u64) {
  var rng = random.new(seed)
  trip = school_trip(edit rng, max_students: 5, max_adults: 5)
  files = files_of(edit rng, trip, some_absent(edit rng, trip))
  (source, text) = each(("students", files.students), ("adults", files.adults))
  lines = text.trim_prefix("\u{feff}").lines()
  for at, line in lines {
    // The mark may go before a cell's opening quote, or after it.
    mark = spaced(edit rng, retyped(edit rng, "#"))
    crossed = if line.strip_prefix("\"") is some(rest) and rng.chance(0.5) {
      "{spaced(edit rng, "")}\"{mark}{rest}"
    } else {
      "{mark}{line}"
    }

    changed =
      lines[..at].map(each => "{each}\n").join("") + "{crossed}\n" + lines[at + 1..].join("\n")
    mistake = if source == "students" {
      mistake_in(changed, files.adults, files.rules)
    } else {
      mistake_in(files.students, changed, files.rules)
    }

    expect mistake.starts_with("{source} {at + 1}: a row can't be crossed out")
  }
}

test "a drawn trip is refused just when some student's age has no ratio" (seed: u64) {
  var rng = random.new(seed), trip = school_trip(edit rng, max_students: 4, max_adults: 2)
  trip.ratios.retain(ratio => ratio.youngest > 0)
  files = files_of(edit rng, trip)
  mistake = mistake_in(files.students, files.adults, files.rules)
  left_out = trip.students.first_where(
    student => not trip.ratios.any(ratio => ratio.youngest <= student.age <= (ratio.oldest else 99))
  )
  expect match left_out {
    none => mistake == "no mistake"
    some(student) =>
      mistake.ends_with("{student.name} is {student.age}, and the rules give no ratio for that age")
  }
}
