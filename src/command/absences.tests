// What the command does with `absent` lines.
import server/scenarios { CommandResult }
import ../main { impossible, run }

test "an absent child takes no seat, and needs no medication" with scenarios {
  output = run(
    students: "Ann,9,\nBo,6,insulin\nCy,9,\nDee,8,\nEve,10,\n",
    adults: "Ms Shah,\n",
    rules: "ages 5-7: 3\nages 8+: 6\nabsent: Bo\n",
  )
  stdout = """
    4 students, 1 adult
    Absent: Bo

    Ms Shah: 4 students (ratio 1:6)
      Ann  age 9
      Cy   age 9
      Dee  age 8
      Eve  age 10

    """
  expect output == CommandResult { stdout }
}

test "the absent are listed once each, in their files' order and spelling" with scenarios {
  output = run(
    students: "Ann Oak,6,\nBo Lund,7,\nCy Park,7,\nDee,6,\n",
    adults: "Mr Oak,\nMs Shah,\n",
    rules: """
      Absent: mr oak;  CY PARK
      ages 5-7: 3
      ages 8+: 6
      together: Ann Oak; Mr Oak
      absent: Bo Lund; Mr Oak
      """,
  )
  stdout = """
    2 students, 1 adult
    Absent: Bo Lund, Cy Park and Mr Oak

    Ms Shah: 2 students (ratio 1:3)
      Ann Oak  age 6
      Dee      age 6

    """
  expect output == CommandResult { stdout }
}

test "nobody is kept with or apart from an absent child" with scenarios {
  output = run(
    students: "Ann,6,\nBo,7,\nCy,7,\nDee,6,\n",
    adults: "Ms Shah,\n",
    rules: "ages 5-7: 3\nages 8+: 6\napart: Ann; Bo\ntogether: Cy; Dee\nabsent: Dee; Bo\n",
  )
  stdout = """
    2 students, 1 adult
    Absent: Bo and Dee

    Ms Shah: 2 students (ratio 1:3)
      Ann  age 6
      Cy   age 7

    """
  expect output == CommandResult { stdout }
}

test "an impossible trip lists the absent, and its explanation leaves them out" with scenarios {
  output = run(
    students: "Ann,6,\nBo,7,\nCy,7,\nDee,6,\nEve,5,\n",
    adults: "Mr Oak,\nMs Shah,\n",
    rules: "ages 5-7: 3\nages 8+: 6\nabsent: Mr Oak; Eve\n",
  )
  expect output == impossible(
    "4 students, 1 adult\nAbsent: Eve and Mr Oak",
    """
      This can't be met with 1 adult:
        - The 4 students aged 5-7 can't be in a group of more than 3.

      It would be possible with 1 more adult.
      """,
  )
}

test "an aide may be absent only if their student is too" with scenarios {
  only = "only: Ms Shah; Sam\n"
  var output = run(
    students: "Ann,6,\nSam,7,\n",
    adults: "Mr Oak,\nMs Shah,\n",
    rules: "ages 5-7: 3\nages 8+: 6\n{only}absent: Ms Shah; Sam\n",
  )
  stdout = """
    1 student, 1 adult
    Absent: Sam and Ms Shah

    Mr Oak: 1 student (ratio 1:3)
      Ann  age 6

    """
  expect output == CommandResult { stdout }

  output = run(
    students: "Ann,6,\nSam,7,\n",
    adults: "Mr Oak,\nMs Shah,\n",
    rules: "ages 5-7: 3\nages 8+: 6\n{only}absent: Ms Shah\n",
  )
  stderr =
    "chaperones: rules, line 3: Ms Shah is absent, so name the adult who stands in on this line\n"
  expect output == CommandResult { exit_code: 2, stderr }
}

test "an aide whose student is absent is given nobody else" with scenarios {
  lines = "only: Ms Shah; Sam\nabsent: Sam\n"
  var output = run(
    students: "Ann,6,\nBo,6,\nSam,7,\n",
    adults: "Mr Oak,\nMs Shah,\n",
    rules: "ages 5-7: 3\nages 8+: 6\n{lines}",
  )
  expect output.stdout.ends_with("  Bo   age 6\n\nMs Shah: no students\n")

  output = run(
    students: "Ann,6,\nSam,7,\n",
    adults: "Mr Oak,\nMs Shah,\n",
    rules: "ages 5-7: 3\nages 8+: 6\n{lines}together: Ann; Ms Shah\n",
  )
  expect output == impossible(
    "1 student, 2 adults\nAbsent: Sam",
    """
      These can't all be met with 2 adults:
        - Ms Shah can't take anyone, as the students on their "only" line are absent.
        - Ann and Ms Shah must be together.

      More adults wouldn't make it possible.
      """,
  )
}

test "everyone may be absent, and their names can't send the terminal an escape" with scenarios {
  output = run(
    students: "A\u{1b}[2J,9,\n",
    adults: "Dee,\n",
    rules: "ages 5-7: 3\nages 8+: 6\nabsent: Dee; A\u{1b}[2J\n",
  )
  expect output.exit_code == 0 and output.stdout.starts_with("0 students, 0 adults\nAbsent: A")
  expect output.stdout.ends_with("[2J and Dee\n") and not output.stdout.contains("\u{1b}")
}

test "an absent line with an unknown name, or with none, is a mistake" with scenarios {
  (line, problem) = each(
    ("absent: Ann; Zed", `no student or adult is named "Zed" (names are separated by semicolons)`),
    ("absent:", `"absent" has to name one or more people`),
  )
  output = run(
    students: "Ann,6,\nSam,7,\n",
    adults: "Mr Oak,\nMs Shah,\n",
    rules: "ages 5-7: 3\nages 8+: 6\n{line}\n",
  )
  expect output == CommandResult { exit_code: 2, stderr: "chaperones: rules, line 3: {problem}\n" }
}

test "each line holds among those who came, and ties nobody through the absent" with scenarios {
  output = run(
    students: "Ann,7,\nBo,7,\nDi,7,insulin\nSam,7,\n",
    adults: "Mr Oak,\nMs Shah,insulin\nMs Reyes,insulin\n",
    rules: """
      ages 5+: 6
      together: Ann; Bo
      together: Bo; Di
      apart: Ann; Sam; Di
      only: Ms Shah; Sam
      together: Ann; Mr Oak
      absent: Bo; Sam

      """,
  )
  stdout = """
    2 students, 3 adults
    Absent: Bo and Sam

    Mr Oak: 1 student (ratio 1:6)
      Ann  age 7

    Ms Shah: no students

    Ms Reyes: 1 student (ratio 1:6)
      Di  age 7  needs insulin

    """
  expect output == CommandResult { stdout }
}

test "an aide whose student is absent can't give anyone else's medication" with scenarios {
  output = run(
    students: "Ann,7,insulin\nSam,7,\n",
    adults: "Mr Oak,\nMs Shah,insulin\n",
    rules: "ages 5+: 6\nonly: Ms Shah; Sam\nabsent: Sam\n",
  )
  expect output == impossible(
    "1 student, 2 adults\nAbsent: Sam",
    """
      These can't all be met with 2 adults:
        - Ann (age 7) needs insulin, which only Ms Shah may give.
        - Ms Shah can't take anyone, as the students on their "only" line are absent.

      It would be possible with 1 more adult who may give insulin.
      """,
  )
}

test "an absent student's age still needs a ratio" with scenarios {
  output = run(students: "Ann,5,\nSam,3,\n", adults: "Dee,\n", rules: "ages 5+: 4\nabsent: Sam\n")
  stderr = "chaperones: students, line 3: Sam is 3, and the rules give no ratio for that age\n"
  expect output == CommandResult { exit_code: 2, stderr }
}

test "a mistake in a rule is reported before a missing ratio or aide" with scenarios {
  output = run(
    students: "Sam,7,\nAnn,3,\n",
    adults: "Dee,\nMs Shah,\n",
    rules: "ages 5+: 4\nonly: Ms Shah; Sam\nabsent: Ms Shah\napart: Sam; Zed\n",
  )
  problem = `no student or adult is named "Zed" (names are separated by semicolons)`
  expect output == CommandResult { exit_code: 2, stderr: "chaperones: rules, line 4: {problem}\n" }
}
