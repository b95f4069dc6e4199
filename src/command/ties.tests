// What the command does with `together` and `only` lines.
import server/scenarios { CommandResult }
import ../main { impossible, run }

test "a child is with whoever they're tied to, even through someone else" with scenarios {
  output = run(
    students: "Ann,5,\nBo,5,\nCy,9,\nDi,9,insulin\nEd,9,\n",
    adults: "Dee,\nEng,insulin\n",
    rules: """
      ages 4-5: 3
      ages 6+: 6
      apart: Ed; Ann
      together: Ann; Bo
      Together:  DEE ;bo
      together: Cy; Di

      """,
  )
  stdout = """
    5 students, 2 adults

    Dee: 2 students (ratio 1:3)
      Ann  age 5
      Bo   age 5

    Eng: 3 students (ratio 1:6)
      Cy  age 9
      Di  age 9  needs insulin
      Ed  age 9

    """
  expect output == CommandResult { stdout }
}

test "an aide has only their own child, and the other groups are evened out" with scenarios {
  output = run(
    students: "Ann,9,\nBo,9,\nCy,9,\nDi,9,\nEd,9,\nFlo,9,\nSam,7,\n",
    adults: "Mr Lund,\nMs Shah,\nMs Reyes,\n",
    rules: """
      ages 4-5: 3
      ages 6+: 6
      only: Sam; Ms Shah
      together: Mr Lund; Ann; Bo; Ed
      together: Cy; Di

      """,
  )
  stdout = """
    7 students, 3 adults

    Mr Lund: 3 students (ratio 1:6)
      Ann  age 9
      Bo   age 9
      Ed   age 9

    Ms Shah: 1 student (ratio 1:6)
      Sam  age 7

    Ms Reyes: 3 students (ratio 1:6)
      Cy   age 9
      Di   age 9
      Flo  age 9

    """
  expect output == CommandResult { stdout }
}

test "a parent must be qualified for their own child's medication" with scenarios {
  output = run(
    students: "Ann,7,insulin\nBo,7,\n",
    adults: "Dee,\nEng,insulin\n",
    rules: "ages 4-5: 3\nages 6+: 6\ntogether: Dee; Ann\n",
  )
  expect output == impossible(
    "2 students, 2 adults",
    """
      These can't all be met with 2 adults:
        - Ann (age 7) needs insulin, which only Eng may give.
        - Ann and Dee must be together.

      More adults wouldn't make it possible.
      """,
  )
}

test "a tied set can't outgrow its strictest ratio" with scenarios {
  output = run(
    students: "Ann,5,\nBo,9,\nCy,9,\nDi,9,\nEd,9,\n",
    adults: "Dee,\nEng,\n",
    rules: "ages 4-5: 3\nages 6+: 6\ntogether: Ann; Bo\ntogether: Bo; Dee\ntogether: Dee; Di; Cy\n",
  )
  expect output == impossible(
    "5 students, 2 adults",
    """
      These can't all be met with 2 adults:
        - Ann and Bo must be together.
        - Bo and Dee must be together.
        - Di, Cy and Dee must be together.
        - The 1 student aged 4-5 can't be in a group of more than 3.

      More adults wouldn't make it possible.
      """,
  )
}

test "a separation can't give way to a chain of ties" with scenarios {
  output = run(
    students: "Ann,9,\nBo,9,\nCy,9,\n",
    adults: "Dee,\nEng,\n",
    rules: "ages 4-5: 3\nages 6+: 6\napart: Ann; Cy\ntogether: Ann; Bo\ntogether: Bo; Cy\n",
  )
  expect output == impossible(
    "3 students, 2 adults",
    """
      These can't all be met with 2 adults:
        - Ann and Cy must be kept apart.
        - Ann and Bo must be together.
        - Bo and Cy must be together.

      More adults wouldn't make it possible.
      """,
  )
}

test "an adult with an only rule can't give anyone else's medication" with scenarios {
  output = run(
    students: "Bo,9,insulin\nSam,7,\nTom,7,\n",
    adults: "Dee,\nMs Shah,insulin\n",
    rules: "ages 4-5: 3\nages 6+: 6\nonly: Ms Shah; Sam; Tom\n",
  )
  expect output == impossible(
    "3 students, 2 adults",
    """
      These can't all be met with 2 adults:
        - Bo (age 9) needs insulin, which only Ms Shah may give.
        - Ms Shah must take Sam and Tom, and nobody else.

      It would be possible with 1 more adult who may give insulin.
      """,
  )
}

test "pairs waste seats" with scenarios {
  numbers = List.filled_by(13, at => at + 1)
  blamed = numbers.map(n => "  - A{n} and B{n} must be together.\n").join("")
  output = run(
    students: numbers.map(n => "A{n},7,\nB{n},7,\n").join(""),
    adults: "T1,\nT2,\nT3,\nT4,\nT5,\nT6,\n",
    rules: "ages 6-8: 5\n" + numbers.map(n => "together: A{n}; B{n}\n").join(""),
  )
  expect output == impossible(
    "26 students, 6 adults",
    """
      These can't all be met with 6 adults:
      {blamed}  - The 26 students aged 6-8 can't be in a group of more than 5.

      It would be possible with 1 more adult.
      """,
  )
}

test "explains each tied set whose lines clash" with scenarios {
  output = run(
    students: "Ann,7,\nBo,7,\nSam,7,\nTom,7,\n",
    adults: "Dee,\nEng,\nFox,\nShah,\n",
    rules: """
      ages 4-5: 3
      ages 6+: 6
      together: Ann; Dee
      only: Shah; Tom; Sam
      together: Bo; Fox
      together: Eng; Ann
      only: Shah; Sam

      """,
  )
  expect output == impossible(
    "4 students, 4 adults",
    """
      These can't all be met with 4 adults:
        - Ann and Dee must be together.
        - Ann and Eng must be together.

      These can't all be met with 4 adults:
        - Shah must take Tom and Sam, and nobody else.
        - Shah must take Sam, and nobody else.

      More adults wouldn't make it possible.
      """,
  )
}

test "explains a tied set that can't be a group, even with no adults" with scenarios {
  output = run(
    students: "Ann,7,\nBo,7,\n",
    adults: "",
    rules: "ages 4-5: 3\nages 6+: 6\ntogether: Bo; Ann\napart: Ann; Bo\n",
  )
  expect output == impossible(
    "2 students, 0 adults",
    """
      These can't all be met with 0 adults:
        - Ann and Bo must be kept apart.
        - Bo and Ann must be together.

      There is no adult to lead a group.

      More adults wouldn't make it possible.
      """,
  )
}

test "a together with two adults is a mistake" with scenarios {
  output = run(
    students: "Ann,7,\nBo,7,\n",
    adults: "Dee,\nEng,\n",
    rules: "ages 4-5: 3\nages 6+: 6\ntogether: Ann; Bo\ntogether: Ann; Dee; Eng\n",
  )
  stderr =
    "chaperones: rules, line 4: a group has one adult, so \"together\" can name at most one\n"
  expect output == CommandResult { exit_code: 2, stderr }
}
