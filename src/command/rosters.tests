// The rosters of a trip with no ties or absences.
import server/scenarios { CommandResult }
import ../main { ratios, run, three_students, two_adults }

test "prints a roster for each adult" with scenarios {
  output = run(students: three_students, adults: two_adults, rules: ratios)
  stdout = """
    3 students, 2 adults

    Ms Dee: 1 student (ratio 1:1)
      Ann  age 5

    Mr Eng: 2 students (ratio 1:8)
      Bo     age 9   needs insulin and inhaler
      Cyrus  age 10

    """
  expect output == CommandResult { stdout }
}

test "a trip with no students needs no groups" with scenarios {
  output = run(students: "", adults: two_adults, rules: ratios)
  stdout = "0 students, 2 adults\n\nMs Dee: no students\n\nMr Eng: no students\n"
  expect output == CommandResult { stdout }
}

test "sizes are evened out around those who need a medication" with scenarios {
  output = run(
    students: "Ann,9,inhaler\nBo,9,inhaler\nCy,9,\nDi,9,\n",
    adults: "Dee,inhaler\nEng,\n",
    rules: "ages 9+: 10\n",
  )
  stdout = """
    4 students, 2 adults

    Dee: 2 students (ratio 1:10)
      Ann  age 9  needs inhaler
      Bo   age 9  needs inhaler

    Eng: 2 students (ratio 1:10)
      Cy  age 9
      Di  age 9

    """
  expect output == CommandResult { stdout }
}
