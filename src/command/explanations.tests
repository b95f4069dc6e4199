// What the command says about an impossible trip with no ties or absences.
import server/scenarios { CommandResult }
import ../main { impossible, ratios, run, three_students, two_adults }

test "explains a conflict between a separation and a ratio" with scenarios {
  output = run(students: three_students, adults: two_adults, rules: "{ratios}apart: Bo; Cyrus\n")
  expect output == impossible(
    "3 students, 2 adults",
    """
      These can't all be met with 2 adults:
        - Bo and Cyrus must be kept apart.
        - The 1 student aged 4-5 can't be in a group of more than 1.

      It would be possible with 1 more adult.
      """,
  )
}

test "explains each student whom no adult can take, and too few adults as well" with scenarios {
  output = run(
    students: "{three_students}Di,9,Ritalin\nEd,4,\n",
    adults: two_adults,
    rules: "{ratios}apart: Mr Eng; Bo\n",
  )
  expect output == impossible(
    "5 students, 2 adults",
    """
      These can't all be met with 2 adults:
        - Bo (age 9) needs inhaler, which only Mr Eng may give.
        - Bo and Mr Eng must be kept apart.

      This can't be met with 2 adults:
        - Di (age 9) needs Ritalin, which no adult may give.

      This can't be met with 2 adults:
        - The 2 students aged 4-5 can't be in a group of more than 1.

      It would be possible with 1 more adult who may give insulin, inhaler and Ritalin.
      """,
  )
}

test "explains both students whom one separation keeps from their only adult" with scenarios {
  output = run(
    students: "Bo,9,insulin\nCy,9,inhaler\n",
    adults: "{two_adults}Mx Fox,\n",
    rules: "{ratios}apart: Bo; Cy; Mr Eng\n",
  )
  expect output == impossible(
    "2 students, 3 adults",
    """
      These can't all be met with 3 adults:
        - Bo (age 9) needs insulin, which only Mr Eng may give.
        - Bo, Cy and Mr Eng must be kept apart.

      These can't all be met with 3 adults:
        - Cy (age 9) needs inhaler, which only Mr Eng may give.
        - Bo, Cy and Mr Eng must be kept apart.

      It would be possible with 2 more adults who may give insulin and inhaler.
      """,
  )
}

test "explains a trip with no adults" with scenarios {
  output = run(students: three_students, adults: "", rules: ratios)
  expect output == impossible(
    "3 students, 0 adults",
    """
      There is no adult to lead a group.

      It would be possible with 2 more adults who may give insulin and inhaler.
      """,
  )
}

test "decides a trip that no count of seats rules out" with scenarios {
  // Mycielski's graph: no three of these 23 children are all rivals, yet they need five groups.
  var count = 2, pairs: List<(Int, Int)> = [(0, 1)]
  for _ in 0..3 {
    for (a, b) in copy pairs { pairs.extend([(a, count + b), (count + a, b)]) }
    for twin in count..2 * count { pairs.push((twin, 2 * count)) }
    count = 2 * count + 1
  }

  rows = List.filled_by(count, number => "S{number},9,\n").join("")
  output = run(
    students: rows,
    adults: "A,\nB,\nC,\nD,\n",
    rules: ratios + pairs.map(((a, b)) => "apart: S{a}; S{b}\n").join(""),
  )
  expect output.exit_code == 1 and not output.stdout.contains("The 0 students")
  expect output.stdout.ends_with("\nIt would be possible with 1 more adult.\n")
}

// Two classes of eight-year-olds who are kept apart have one adult too few, and every pair counts.
fn expect_two_classes_explained(class_size: Size, limit: Int, adult_count: Size) {
  var rows = "", pairs = "", blamed = ""
  for class in ["A", "B"] {
    for number in 1..=class_size { rows.add("{class}{number},8,\n") }
  }

  for a in 1..=class_size {
    for b in 1..=class_size {
      pairs.add("apart: A{a}; B{b}\n")
      blamed.add("  - A{a} and B{b} must be kept apart.\n")
    }
  }

  teachers = List.filled_by(adult_count, number => "T{number + 1},\n").join("")
  output = run(
    students: rows,
    adults: teachers,
    rules: "ages 4-5: 4\nages 6-8: {limit}\nages 9+: 10\n{pairs}",
  )
  expect output.exit_code == 1
  expect output.stdout == """
    {2 * class_size} students, {adult_count} adults
    This trip is impossible.

    These can't all be met with {adult_count} adults:
    {blamed}  - The {2 * class_size} students aged 6-8 can't be in a group of more than {limit}.

    It would be possible with 1 more adult.

    """
}

test "a ratio that covers no student isn't blamed" with scenarios {
  expect_two_classes_explained(class_size: 9, limit: 4, adult_count: 5)
}

test "a trip with no adults is told how many its ratio needs" with scenarios {
  output = run(students: "Ann,5,\nBo,5,\nCy,5,\n", adults: "", rules: "age 5: 2\n")
  expect output == impossible(
    "3 students, 0 adults",
    """
      There is no adult to lead a group.

      It would be possible with 2 more adults.
      """,
  )
}

test "a remedy asks every new adult to be qualified, even where one would do" with scenarios {
  output = run(
    students: "Ann,5,insulin\nBo,5,\nCy,5,\nDi,5,\nEd,5,\n",
    adults: "Dee,\n",
    rules: "age 5: 2\n",
  )
  expect output == impossible(
    "5 students, 1 adult",
    """
      This can't be met with 1 adult:
        - Ann (age 5) needs insulin, which no adult may give.

      This can't be met with 1 adult:
        - The 5 students aged 5 can't be in a group of more than 2.

      It would be possible with 2 more adults who may give insulin.
      """,
  )
}
