// These tests run the real main on a simulated machine.
import random
import server/scenarios { CommandResult, run_command, start_command }
import ./files { Files, files_of, school_trip }
import ./printed { read_explanation, read_rosters }
import ./samples {
  add_ties, breaks_no_rule, could_be_helped, crossed_out, has_grouping, missing_aide, some_absent,
}
import ./trip { Adult }

// The rows and rules of a trip that's possible, for a test to start from.
pub const three_students = "Ann,5,\nBo,9,insulin; inhaler\nCyrus,10,\n"
pub const two_adults = "Ms Dee,\nMr Eng,inhaler; insulin\n"
pub const ratios = "ages 4-5: 1\nages 6+: 8\n"

const arguments = "students adults rules"

fn with_files(files: Files, scene: fn()) {
  contents = [("students", files.students), ("adults", files.adults), ("rules", files.rules)]
  scenarios.run(main, autostart: false, files: contents.map(x => (x.0, x.1.bytes)), scene)
}

fn with_headers(student_rows: Str, adult_rows: Str, rules: Str) -> Files {
  Files {
    students: "name,age,medications\n{student_rows}",
    adults: "name,medications\n{adult_rows}",
    rules,
  }
}

pub fn run_on(files: Files) -> CommandResult {
  var output = CommandResult {}
  with_files(files, () => output = run_command(arguments))
  output
}

// Runs the command on these rows and rules. It adds the two headers, and nothing else.
pub fn run(students: Str, adults: Str, rules: Str) -> CommandResult {
  run_on(with_headers(students, adults, rules))
}

pub fn impossible(head_count: Str, explanation: Str) -> CommandResult {
  CommandResult {
    exit_code: 1,
    stdout: "{head_count}\nThis trip is impossible.\n\n{explanation}\n",
  }
}

test "prints a roster for each adult" with scenarios {
  output = run(students: three_students, adults: two_adults, rules: ratios)
  stdout = """
    3 students, 2 adults

    Ms Dee: 1 student (ratio 1:1)
      Ann  age 5

    Mr Eng: 2 students (ratio 1:8)
      Bo     age 9   needs insulin and inhaler
      Cyrus  age 10

    """
  expect output == CommandResult { stdout }
}

test "a trip with no students needs no groups" with scenarios {
  output = run(students: "", adults: two_adults, rules: ratios)
  stdout = "0 students, 2 adults\n\nMs Dee: no students\n\nMr Eng: no students\n"
  expect output == CommandResult { stdout }
}

test "explains a conflict between a separation and a ratio" with scenarios {
  output = run(students: three_students, adults: two_adults, rules: "{ratios}apart: Bo; Cyrus\n")
  expect output == impossible(
    "3 students, 2 adults",
    """
      These can't all be met with 2 adults:
        - Bo and Cyrus must be kept apart.
        - The 1 student aged 4-5 can't be in a group of more than 1.

      It would be possible with 1 more adult.
      """,
  )
}

test "explains each student whom no adult can take, and too few adults as well" with scenarios {
  output = run(
    students: "{three_students}Di,9,Ritalin\nEd,4,\n",
    adults: two_adults,
    rules: "{ratios}apart: Mr Eng; Bo\n",
  )
  expect output == impossible(
    "5 students, 2 adults",
    """
      These can't all be met with 2 adults:
        - Bo (age 9) needs inhaler, which only Mr Eng may give.
        - Bo and Mr Eng must be kept apart.

      This can't be met with 2 adults:
        - Di (age 9) needs Ritalin, which no adult may give.

      This can't be met with 2 adults:
        - The 2 students aged 4-5 can't be in a group of more than 1.

      It would be possible with 1 more adult who may give insulin, inhaler and Ritalin.
      """,
  )
}

test "explains both students whom one separation keeps from their only adult" with scenarios {
  output = run(
    students: "Bo,9,insulin\nCy,9,inhaler\n",
    adults: "{two_adults}Mx Fox,\n",
    rules: "{ratios}apart: Bo; Cy; Mr Eng\n",
  )
  expect output == impossible(
    "2 students, 3 adults",
    """
      These can't all be met with 3 adults:
        - Bo (age 9) needs insulin, which only Mr Eng may give.
        - Bo, Cy and Mr Eng must be kept apart.

      These can't all be met with 3 adults:
        - Cy (age 9) needs inhaler, which only Mr Eng may give.
        - Bo, Cy and Mr Eng must be kept apart.

      It would be possible with 2 more adults who may give insulin and inhaler.
      """,
  )
}

test "explains a trip with no adults" with scenarios {
  output = run(students: three_students, adults: "", rules: ratios)
  expect output == impossible(
    "3 students, 0 adults",
    """
      There is no adult to lead a group.

      It would be possible with 2 more adults who may give insulin and inhaler.
      """,
  )
}

test "a mistake exits with 2, and says where it is" with scenarios {
  with_files(with_headers(three_students, two_adults, "{ratios}ages 9-3: 1\n"), () => {
    stderr = "chaperones: rules, line 3: the younger age has to come first\n"
    expect run_command(arguments) == CommandResult { exit_code: 2, stderr }
    expect run_command("students adults x")
      == CommandResult { exit_code: 2, stderr: "chaperones: x: no such file or folder\n" }
    expect run_command("students").exit_code == 2
  })
}

test "a comma in a cell of medications is refused, in either file" with scenarios {
  advice = "has a comma, so separate medications with semicolons and leave commas out of their "
    + "names\n"
  record = "\"Tylenol, extra strength; Motrin, children's\""
  var output =
    run(students: "Ann,7,\"Tylenol, children's\"\n", adults: "Dee,{record}\n", rules: ratios)
  expect output == CommandResult {
    exit_code: 2,
    stderr: "chaperones: students, line 2: \"Tylenol, children's\" {advice}",
  }

  output = run(
    students: "\"Diaz, Ann\",7,insulin\n",
    adults: "Dee,\nEng,\"insulin, inhaler\"\n",
    rules: ratios,
  )
  expect output == CommandResult {
    exit_code: 2,
    stderr: "chaperones: adults, line 3: \"insulin, inhaler\" {advice}",
  }
}

test "a form's no means no medication" with scenarios {
  rows = "\"Diaz, Ana\",7,insulin; inhaler\nBo,7,No\nCy,7,n\nDi,7,NA\n"
  output = run(students: rows, adults: "\"Eng, Dee\",inhaler; insulin; no\n", rules: ratios)
  stdout = """
    4 students, 1 adult

    Eng, Dee: 4 students (ratio 1:8)
      Diaz, Ana  age 7  needs insulin and inhaler
      Bo         age 7
      Cy         age 7
      Di         age 7

    """
  expect output == CommandResult { stdout }
}

test "a medication may begin with no" with scenarios {
  output = run(students: "Ann,7,No-Spa\nBo,7,no\n", adults: "Dee,No\n", rules: ratios)
  expect output == impossible(
    "2 students, 1 adult",
    """
      This can't be met with 1 adult:
        - Ann (age 7) needs No-Spa, which no adult may give.

      It would be possible with 1 more adult who may give No-Spa.
      """,
  )
}

test "a form's yes is refused, in either file" with scenarios {
  advice = "doesn't say which medication, so name the medication instead\n"
  var output = run(students: "Ann,7,Yes\n", adults: "Dee,{each("yes", "insulin")}\n", rules: ratios)
  expect output
    == CommandResult { exit_code: 2, stderr: "chaperones: students, line 2: \"Yes\" {advice}" }

  output = run(students: "Ann,7,\n", adults: "Dee,insulin; Y\n", rules: ratios)
  expect output
    == CommandResult { exit_code: 2, stderr: "chaperones: adults, line 2: \"Y\" {advice}" }
}

test "a row that's crossed out is refused, in either file" with scenarios {
  advice = "a row can't be crossed out with \"#\", so delete the row, or remove the \"#\" and "
    + "use an \"absent\" line in the rules\n"
  var output = run(
    students: "Ann,5,insulin\n",
    adults: "X,\n#Nurse,insulin\n",
    rules: "ages 4-5: 3\nages 6+: 6\n",
  )
  expect output == CommandResult { exit_code: 2, stderr: "chaperones: adults, line 3: {advice}" }

  output = run(students: "Ann,5,\n # Bo,5,\n", adults: "X,\n", rules: "ages 4-5: 3\nages 6+: 6\n")
  expect output == CommandResult { exit_code: 2, stderr: "chaperones: students, line 3: {advice}" }
}

test "an age over 25 is refused, even if the student is absent" with scenarios {
  advice = "but a student can't be over 25, so check that age\n"
  var output = run(students: "Ann,55,\nBo,9,\n", adults: "X,\n", rules: "ages 5: 1\nages 9+: 10\n")
  expect output
    == CommandResult { exit_code: 2, stderr: "chaperones: students, line 2: Ann is 55, {advice}" }

  output = run(students: "Ann,9,\nBo,26,\n", adults: "X,\n", rules: "ages 9-99: 10\nabsent: Bo\n")
  expect output
    == CommandResult { exit_code: 2, stderr: "chaperones: students, line 3: Bo is 26, {advice}" }
}

test "an age of 25, a ratio for older ages and a # inside a cell are accepted" with scenarios {
  output = run(
    students: "Ann,25,Tylenol #3\n",
    adults: "Parent #2,Tylenol #3\n",
    rules: "# The oldest class\nages 9-99: 10\n",
  )
  stdout = """
    1 student, 1 adult

    Parent #2: 1 student (ratio 1:10)
      Ann  age 25  needs Tylenol #3

    """
  expect output == CommandResult { stdout }
}

test "a name can't send the terminal an escape" with scenarios {
  is_possible = each(true, false)
  apart = if is_possible { "" } else { "apart: A\u{1b}[2J; C\u{1b}[2J\n" }
  output = run(
    students: "A\u{1b}[2J,9,b\u{1b}\n",
    adults: "C\u{1b}[2J,b\u{1b}\n",
    rules: "{ratios}{apart}",
  )
  expect output.exit_code == u8(Int(not is_possible)) and not output.stdout.contains("\u{1b}")
}

test "lost output exits with 3" with scenarios {
  with_files(with_headers(three_students, two_adults, ratios), () => {
    process = start_command(arguments)
    process.close_output()
    expect process.wait_for_exit(1m) == 3
  })
}

test "decides a trip that no count of seats rules out" with scenarios {
  // Mycielski's graph: no three of these 23 children are all rivals, yet they need five groups.
  var count = 2, pairs: List<(Int, Int)> = [(0, 1)]
  for _ in 0..3 {
    for (a, b) in copy pairs { pairs.extend([(a, count + b), (count + a, b)]) }
    for twin in count..2 * count { pairs.push((twin, 2 * count)) }
    count = 2 * count + 1
  }

  rows = List.filled_by(count, number => "S{number},9,\n").join("")
  output = run(
    students: rows,
    adults: "A,\nB,\nC,\nD,\n",
    rules: ratios + pairs.map(((a, b)) => "apart: S{a}; S{b}\n").join(""),
  )
  expect output.exit_code == 1 and not output.stdout.contains("The 0 students")
  expect output.stdout.ends_with("\nIt would be possible with 1 more adult.\n")
}

// Two classes of eight-year-olds who are kept apart have one adult too few, and every pair counts.
fn expect_two_classes_explained(class_size: Size, limit: Int, adult_count: Size) {
  var rows = "", pairs = "", blamed = ""
  for class in ["A", "B"] {
    for number in 1..=class_size { rows.add("{class}{number},8,\n") }
  }

  for a in 1..=class_size {
    for b in 1..=class_size {
      pairs.add("apart: A{a}; B{b}\n")
      blamed.add("  - A{a} and B{b} must be kept apart.\n")
    }
  }

  teachers = List.filled_by(adult_count, number => "T{number + 1},\n").join("")
  output = run(
    students: rows,
    adults: teachers,
    rules: "ages 4-5: 4\nages 6-8: {limit}\nages 9+: 10\n{pairs}",
  )
  expect output.exit_code == 1
  expect output.stdout == """
    {2 * class_size} students, {adult_count} adults
    This trip is impossible.

    These can't all be met with {adult_count} adults:
    {blamed}  - The {2 * class_size} students aged 6-8 can't be in a group of more than {limit}.

    It would be possible with 1 more adult.

    """
}

test "a ratio that covers no student isn't blamed" with scenarios {
  expect_two_classes_explained(class_size: 9, limit: 4, adult_count: 5)
}

test "a child is with whoever they're tied to, even through someone else" with scenarios {
  output = run(
    students: "Ann,5,\nBo,5,\nCy,9,\nDi,9,insulin\nEd,9,\n",
    adults: "Dee,\nEng,insulin\n",
    rules: """
      ages 4-5: 3
      ages 6+: 6
      apart: Ed; Ann
      together: Ann; Bo
      Together:  DEE ;bo
      together: Cy; Di

      """,
  )
  stdout = """
    5 students, 2 adults

    Dee: 2 students (ratio 1:3)
      Ann  age 5
      Bo   age 5

    Eng: 3 students (ratio 1:6)
      Cy  age 9
      Di  age 9  needs insulin
      Ed  age 9

    """
  expect output == CommandResult { stdout }
}

test "an aide has only their own child, and the other groups are evened out" with scenarios {
  output = run(
    students: "Ann,9,\nBo,9,\nCy,9,\nDi,9,\nEd,9,\nFlo,9,\nSam,7,\n",
    adults: "Mr Lund,\nMs Shah,\nMs Reyes,\n",
    rules: """
      ages 4-5: 3
      ages 6+: 6
      only: Sam; Ms Shah
      together: Mr Lund; Ann; Bo; Ed
      together: Cy; Di

      """,
  )
  stdout = """
    7 students, 3 adults

    Mr Lund: 3 students (ratio 1:6)
      Ann  age 9
      Bo   age 9
      Ed   age 9

    Ms Shah: 1 student (ratio 1:6)
      Sam  age 7

    Ms Reyes: 3 students (ratio 1:6)
      Cy   age 9
      Di   age 9
      Flo  age 9

    """
  expect output == CommandResult { stdout }
}

test "a parent must be qualified for their own child's medication" with scenarios {
  output = run(
    students: "Ann,7,insulin\nBo,7,\n",
    adults: "Dee,\nEng,insulin\n",
    rules: "ages 4-5: 3\nages 6+: 6\ntogether: Dee; Ann\n",
  )
  expect output == impossible(
    "2 students, 2 adults",
    """
      These can't all be met with 2 adults:
        - Ann (age 7) needs insulin, which only Eng may give.
        - Ann and Dee must be together.

      More adults wouldn't make it possible.
      """,
  )
}

test "a tied set can't outgrow its strictest ratio" with scenarios {
  output = run(
    students: "Ann,5,\nBo,9,\nCy,9,\nDi,9,\nEd,9,\n",
    adults: "Dee,\nEng,\n",
    rules: "ages 4-5: 3\nages 6+: 6\ntogether: Ann; Bo\ntogether: Bo; Dee\ntogether: Dee; Di; Cy\n",
  )
  expect output == impossible(
    "5 students, 2 adults",
    """
      These can't all be met with 2 adults:
        - Ann and Bo must be together.
        - Bo and Dee must be together.
        - Di, Cy and Dee must be together.
        - The 1 student aged 4-5 can't be in a group of more than 3.

      More adults wouldn't make it possible.
      """,
  )
}

test "a separation can't give way to a chain of ties" with scenarios {
  output = run(
    students: "Ann,9,\nBo,9,\nCy,9,\n",
    adults: "Dee,\nEng,\n",
    rules: "ages 4-5: 3\nages 6+: 6\napart: Ann; Cy\ntogether: Ann; Bo\ntogether: Bo; Cy\n",
  )
  expect output == impossible(
    "3 students, 2 adults",
    """
      These can't all be met with 2 adults:
        - Ann and Cy must be kept apart.
        - Ann and Bo must be together.
        - Bo and Cy must be together.

      More adults wouldn't make it possible.
      """,
  )
}

test "an adult with an only rule can't give anyone else's medication" with scenarios {
  output = run(
    students: "Bo,9,insulin\nSam,7,\nTom,7,\n",
    adults: "Dee,\nMs Shah,insulin\n",
    rules: "ages 4-5: 3\nages 6+: 6\nonly: Ms Shah; Sam; Tom\n",
  )
  expect output == impossible(
    "3 students, 2 adults",
    """
      These can't all be met with 2 adults:
        - Bo (age 9) needs insulin, which only Ms Shah may give.
        - Ms Shah must take Sam and Tom, and nobody else.

      It would be possible with 1 more adult who may give insulin.
      """,
  )
}

test "pairs waste seats" with scenarios {
  numbers = List.filled_by(13, at => at + 1)
  blamed = numbers.map(n => "  - A{n} and B{n} must be together.\n").join("")
  output = run(
    students: numbers.map(n => "A{n},7,\nB{n},7,\n").join(""),
    adults: "T1,\nT2,\nT3,\nT4,\nT5,\nT6,\n",
    rules: "ages 6-8: 5\n" + numbers.map(n => "together: A{n}; B{n}\n").join(""),
  )
  expect output == impossible(
    "26 students, 6 adults",
    """
      These can't all be met with 6 adults:
      {blamed}  - The 26 students aged 6-8 can't be in a group of more than 5.

      It would be possible with 1 more adult.
      """,
  )
}

test "a together with two adults is a mistake" with scenarios {
  output = run(
    students: "Ann,7,\nBo,7,\n",
    adults: "Dee,\nEng,\n",
    rules: "ages 4-5: 3\nages 6+: 6\ntogether: Ann; Bo\ntogether: Ann; Dee; Eng\n",
  )
  stderr =
    "chaperones: rules, line 4: a group has one adult, so \"together\" can name at most one\n"
  expect output == CommandResult { exit_code: 2, stderr }
}

test "explains each tied set whose lines clash" with scenarios {
  output = run(
    students: "Ann,7,\nBo,7,\nSam,7,\nTom,7,\n",
    adults: "Dee,\nEng,\nFox,\nShah,\n",
    rules: """
      ages 4-5: 3
      ages 6+: 6
      together: Ann; Dee
      only: Shah; Tom; Sam
      together: Bo; Fox
      together: Eng; Ann
      only: Shah; Sam

      """,
  )
  expect output == impossible(
    "4 students, 4 adults",
    """
      These can't all be met with 4 adults:
        - Ann and Dee must be together.
        - Ann and Eng must be together.

      These can't all be met with 4 adults:
        - Shah must take Tom and Sam, and nobody else.
        - Shah must take Sam, and nobody else.

      More adults wouldn't make it possible.
      """,
  )
}

test "explains a tied set that can't be a group, even with no adults" with scenarios {
  output = run(
    students: "Ann,7,\nBo,7,\n",
    adults: "",
    rules: "ages 4-5: 3\nages 6+: 6\ntogether: Bo; Ann\napart: Ann; Bo\n",
  )
  expect output == impossible(
    "2 students, 0 adults",
    """
      These can't all be met with 0 adults:
        - Ann and Bo must be kept apart.
        - Bo and Ann must be together.

      There is no adult to lead a group.

      More adults wouldn't make it possible.
      """,
  )
}

test "an absent child takes no seat, and needs no medication" with scenarios {
  output = run(
    students: "Ann,9,\nBo,6,insulin\nCy,9,\nDee,8,\nEve,10,\n",
    adults: "Ms Shah,\n",
    rules: "ages 5-7: 3\nages 8+: 6\nabsent: Bo\n",
  )
  stdout = """
    4 students, 1 adult
    Absent: Bo

    Ms Shah: 4 students (ratio 1:6)
      Ann  age 9
      Cy   age 9
      Dee  age 8
      Eve  age 10

    """
  expect output == CommandResult { stdout }
}

test "the absent are listed once each, in their files' order and spelling" with scenarios {
  output = run(
    students: "Ann Oak,6,\nBo Lund,7,\nCy Park,7,\nDee,6,\n",
    adults: "Mr Oak,\nMs Shah,\n",
    rules: """
      Absent: mr oak;  CY PARK
      ages 5-7: 3
      ages 8+: 6
      together: Ann Oak; Mr Oak
      absent: Bo Lund; Mr Oak
      """,
  )
  stdout = """
    2 students, 1 adult
    Absent: Bo Lund, Cy Park and Mr Oak

    Ms Shah: 2 students (ratio 1:3)
      Ann Oak  age 6
      Dee      age 6

    """
  expect output == CommandResult { stdout }
}

test "nobody is kept with or apart from an absent child" with scenarios {
  output = run(
    students: "Ann,6,\nBo,7,\nCy,7,\nDee,6,\n",
    adults: "Ms Shah,\n",
    rules: "ages 5-7: 3\nages 8+: 6\napart: Ann; Bo\ntogether: Cy; Dee\nabsent: Dee; Bo\n",
  )
  stdout = """
    2 students, 1 adult
    Absent: Bo and Dee

    Ms Shah: 2 students (ratio 1:3)
      Ann  age 6
      Cy   age 7

    """
  expect output == CommandResult { stdout }
}

test "an impossible trip lists the absent, and its explanation leaves them out" with scenarios {
  output = run(
    students: "Ann,6,\nBo,7,\nCy,7,\nDee,6,\nEve,5,\n",
    adults: "Mr Oak,\nMs Shah,\n",
    rules: "ages 5-7: 3\nages 8+: 6\nabsent: Mr Oak; Eve\n",
  )
  expect output == impossible(
    "4 students, 1 adult\nAbsent: Eve and Mr Oak",
    """
      This can't be met with 1 adult:
        - The 4 students aged 5-7 can't be in a group of more than 3.

      It would be possible with 1 more adult.
      """,
  )
}

test "an aide may be absent only if their student is too" with scenarios {
  only = "only: Ms Shah; Sam\n"
  var output = run(
    students: "Ann,6,\nSam,7,\n",
    adults: "Mr Oak,\nMs Shah,\n",
    rules: "ages 5-7: 3\nages 8+: 6\n{only}absent: Ms Shah; Sam\n",
  )
  stdout = """
    1 student, 1 adult
    Absent: Sam and Ms Shah

    Mr Oak: 1 student (ratio 1:3)
      Ann  age 6

    """
  expect output == CommandResult { stdout }

  output = run(
    students: "Ann,6,\nSam,7,\n",
    adults: "Mr Oak,\nMs Shah,\n",
    rules: "ages 5-7: 3\nages 8+: 6\n{only}absent: Ms Shah\n",
  )
  stderr =
    "chaperones: rules, line 3: Ms Shah is absent, so name the adult who stands in on this line\n"
  expect output == CommandResult { exit_code: 2, stderr }
}

test "an aide whose student is absent is given nobody else" with scenarios {
  lines = "only: Ms Shah; Sam\nabsent: Sam\n"
  var output = run(
    students: "Ann,6,\nBo,6,\nSam,7,\n",
    adults: "Mr Oak,\nMs Shah,\n",
    rules: "ages 5-7: 3\nages 8+: 6\n{lines}",
  )
  expect output.stdout.ends_with("  Bo   age 6\n\nMs Shah: no students\n")

  output = run(
    students: "Ann,6,\nSam,7,\n",
    adults: "Mr Oak,\nMs Shah,\n",
    rules: "ages 5-7: 3\nages 8+: 6\n{lines}together: Ann; Ms Shah\n",
  )
  expect output == impossible(
    "1 student, 2 adults\nAbsent: Sam",
    """
      These can't all be met with 2 adults:
        - Ms Shah can't take anyone, as the students on their "only" line are absent.
        - Ann and Ms Shah must be together.

      More adults wouldn't make it possible.
      """,
  )
}

test "an absent line with an unknown name, or with none, is a mistake" with scenarios {
  (line, problem) = each(
    ("absent: Ann; Zed", `no student or adult is named "Zed" (names are separated by semicolons)`),
    ("absent:", `"absent" has to name one or more people`),
  )
  output = run(
    students: "Ann,6,\nSam,7,\n",
    adults: "Mr Oak,\nMs Shah,\n",
    rules: "ages 5-7: 3\nages 8+: 6\n{line}\n",
  )
  expect output == CommandResult { exit_code: 2, stderr: "chaperones: rules, line 3: {problem}\n" }
}

test "everyone may be absent, and their names can't send the terminal an escape" with scenarios {
  output = run(
    students: "A\u{1b}[2J,9,\n",
    adults: "Dee,\n",
    rules: "ages 5-7: 3\nages 8+: 6\nabsent: Dee; A\u{1b}[2J\n",
  )
  expect output.exit_code == 0 and output.stdout.starts_with("0 students, 0 adults\nAbsent: A")
  expect output.stdout.ends_with("[2J and Dee\n") and not output.stdout.contains("\u{1b}")
}

fn expect_all_true(trip: Trip, output: CommandResult) {
  expect output.stderr == ""
  if has_grouping(trip) {
    expect output.exit_code == 0 and breaks_no_rule(trip, read_rosters(trip, output.stdout))
  } else {
    expect output.exit_code == 1
    (conflicts, helped) = read_explanation(trip, output.stdout)
    expect conflicts.all(conflict => not has_grouping(conflict))
    expect if helped is some(larger) { has_grouping(larger) } else { not could_be_helped(trip) }
  }
}

test "all that's printed for a small drawn trip is true" (seed: u64) with scenarios {
  set_time_limit(120s)
  var rng = random.new(seed), trip = school_trip(edit rng, max_students: 7, max_adults: 4)
  if each(false, true) { add_ties(edit rng, edit trip, 3) }
  expect_all_true(trip, run_on(files_of(edit rng, trip)))
}

test "all that's printed for a small drawn trip with absences is true of those who came" (seed: u64)
    with scenarios {
  set_time_limit(120s)
  var rng = random.new(seed), trip = school_trip(edit rng, max_students: 8, max_adults: 5)
  add_ties(edit rng, edit trip, 4)
  absent = some_absent(edit rng, trip)
  output = run_on(files_of(edit rng, trip, absent))
  if missing_aide(trip, absent) is some(aide) {
    expect output.exit_code == 2 and output.stdout == ""
    expect output.stderr.contains(": {aide} is absent, ")
  } else {
    expect_all_true(crossed_out(trip, absent), output)
  }
}

test "the printed rosters of a class with enough adults keep every rule" (seed: u64)
    with scenarios {
  var rng = random.new(seed), trip = school_trip(edit rng, max_students: 40, max_adults: 8)

  // Seat each student in turn, and send a nurse along with any who doesn't fit.
  var seated = List<Size>()
  for _ in trip.students {
    seated.push(0)
    last = seated.size - 1
    while seated[last] < trip.adults.size and not breaks_no_rule(trip, seated) { seated[last] += 1 }

    if seated[last] == trip.adults.size {
      trip.adults.push(Adult { name: "Nurse {last}", may_give: trip.students[last].needs })
    }
  }

  output = run_on(files_of(edit rng, trip))
  expect output.exit_code == 0 and breaks_no_rule(trip, read_rosters(trip, output.stdout))
}
