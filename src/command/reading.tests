// What the command accepts in the files of students and adults, and what it refuses.
import server/scenarios { CommandResult }
import ../files { Files }
import ../main { impossible, ratios, run, run_on }

test "a comma in a cell of medications is refused, in either file" with scenarios {
  advice = "has a comma, so separate medications with semicolons and leave commas out of their "
    + "names\n"
  record = "\"Tylenol, extra strength; Motrin, children's\""
  var output =
    run(students: "Ann,7,\"Tylenol, children's\"\n", adults: "Dee,{record}\n", rules: ratios)
  expect output == CommandResult {
    exit_code: 2,
    stderr: "chaperones: students, line 2: \"Tylenol, children's\" {advice}",
  }

  output = run(
    students: "\"Diaz, Ann\",7,insulin\n",
    adults: "Dee,\nEng,\"insulin, inhaler\"\n",
    rules: ratios,
  )
  expect output == CommandResult {
    exit_code: 2,
    stderr: "chaperones: adults, line 3: \"insulin, inhaler\" {advice}",
  }
}

test "a form's no means no medication" with scenarios {
  rows = "\"Diaz, Ana\",7,insulin; inhaler\nBo,7,No\nCy,7,n\nDi,7,NA\n"
  output = run(students: rows, adults: "\"Eng, Dee\",inhaler; insulin; no\n", rules: ratios)
  stdout = """
    4 students, 1 adult

    Eng, Dee: 4 students (ratio 1:8)
      Diaz, Ana  age 7  needs insulin and inhaler
      Bo         age 7
      Cy         age 7
      Di         age 7

    """
  expect output == CommandResult { stdout }
}

test "a medication may begin with no" with scenarios {
  output = run(students: "Ann,7,No-Spa\nBo,7,no\n", adults: "Dee,No\n", rules: ratios)
  expect output == impossible(
    "2 students, 1 adult",
    """
      This can't be met with 1 adult:
        - Ann (age 7) needs No-Spa, which no adult may give.

      It would be possible with 1 more adult who may give No-Spa.
      """,
  )
}

test "a form's yes is refused, in either file" with scenarios {
  advice = "doesn't say which medication, so name the medication instead\n"
  var output = run(students: "Ann,7,Yes\n", adults: "Dee,{each("yes", "insulin")}\n", rules: ratios)
  expect output
    == CommandResult { exit_code: 2, stderr: "chaperones: students, line 2: \"Yes\" {advice}" }

  output = run(students: "Ann,7,\n", adults: "Dee,insulin; Y\n", rules: ratios)
  expect output
    == CommandResult { exit_code: 2, stderr: "chaperones: adults, line 2: \"Y\" {advice}" }
}

test "a row that's crossed out is refused, in either file" with scenarios {
  advice = "a row can't be crossed out with \"#\", so delete the row, or remove the \"#\" and "
    + "use an \"absent\" line in the rules\n"
  var output = run(
    students: "Ann,5,insulin\n",
    adults: "X,\n#Nurse,insulin\n",
    rules: "ages 4-5: 3\nages 6+: 6\n",
  )
  expect output == CommandResult { exit_code: 2, stderr: "chaperones: adults, line 3: {advice}" }

  output = run(students: "Ann,5,\n # Bo,5,\n", adults: "X,\n", rules: "ages 4-5: 3\nages 6+: 6\n")
  expect output == CommandResult { exit_code: 2, stderr: "chaperones: students, line 3: {advice}" }
}

test "an age over 25 is refused, even if the student is absent" with scenarios {
  advice = "but a student can't be over 25, so check that age\n"
  var output = run(students: "Ann,55,\nBo,9,\n", adults: "X,\n", rules: "ages 5: 1\nages 9+: 10\n")
  expect output
    == CommandResult { exit_code: 2, stderr: "chaperones: students, line 2: Ann is 55, {advice}" }

  output = run(students: "Ann,9,\nBo,26,\n", adults: "X,\n", rules: "ages 9-99: 10\nabsent: Bo\n")
  expect output
    == CommandResult { exit_code: 2, stderr: "chaperones: students, line 3: Bo is 26, {advice}" }
}

test "an age of 25, a ratio for older ages and a # inside a cell are accepted" with scenarios {
  output = run(
    students: "Ann,25,Tylenol #3\n",
    adults: "Parent #2,Tylenol #3\n",
    rules: "# The oldest class\nages 9-99: 10\n",
  )
  stdout = """
    1 student, 1 adult

    Parent #2: 1 student (ratio 1:10)
      Ann  age 25  needs Tylenol #3

    """
  expect output == CommandResult { stdout }
}

test "reads files as a spreadsheet saves them, and the strictest ratio applies" with scenarios {
  output = run_on(Files {
    students: "\u{feff}Age,Medications,Name\r\n"
      + "5,,Ann\r\n,,\r\n9,Insulin,Jo O’Neil\r\n10,none,Cy\r\n",
    adults: "Medications,Name\r\n,Dee\r\nINSULIN,Eng\r\n",
    rules: "ages 4+: 8\r\nages 4-5: 1\r\napart: jo o'neil; Dee\r\n",
  })

  stdout = """
    3 students, 2 adults

    Dee: 1 student (ratio 1:1)
      Ann  age 5

    Eng: 2 students (ratio 1:8)
      Jo O’Neil  age 9   needs Insulin
      Cy         age 10

    """
  expect output == CommandResult { stdout }
}
