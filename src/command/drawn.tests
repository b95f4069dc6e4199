// Runs the command on random trips, and checks what it prints against the tests' own model.
import random
import server/scenarios { CommandResult }
import ../files { files_of, school_trip }
import ../main { run_on }
import ../printed { read_explanation, read_rosters }
import ../samples {
  add_ties, breaks_no_rule, could_be_helped, has_grouping, missing_aide, some_absent,
  those_who_came,
}
import ../trip { Adult, Trip }

fn expect_all_true(trip: Trip, output: CommandResult) {
  expect output.stderr == ""
  if has_grouping(trip) {
    expect output.exit_code == 0 and breaks_no_rule(trip, read_rosters(trip, output.stdout))
  } else {
    expect output.exit_code == 1
    (conflicts, helped) = read_explanation(trip, output.stdout)
    expect conflicts.all(conflict => not has_grouping(conflict))
    expect if helped is some(larger) { has_grouping(larger) } else { not could_be_helped(trip) }
  }
}

test "all that's printed for a small drawn trip is true" (seed: u64) with scenarios {
  set_time_limit(120s)
  var rng = random.new(seed), trip = school_trip(edit rng, max_students: 7, max_adults: 4)
  if each(false, true) { add_ties(edit rng, edit trip, 3) }
  expect_all_true(trip, run_on(files_of(edit rng, trip)))
}

test "all that's printed for a small drawn trip with absences is true of those who came" (seed: u64)
    with scenarios {
  set_time_limit(120s)
  var rng = random.new(seed), trip = school_trip(edit rng, max_students: 8, max_adults: 5)
  add_ties(edit rng, edit trip, 4)
  absent = some_absent(edit rng, trip)
  output = run_on(files_of(edit rng, trip, absent))
  if missing_aide(trip, absent) is some(aide) {
    expect output.exit_code == 2 and output.stdout == ""
    expect output.stderr.contains(": {aide} is absent, ")
  } else {
    expect_all_true(those_who_came(trip, absent), output)
  }
}

test "the printed rosters of a class with enough adults keep every rule" (seed: u64)
    with scenarios {
  var rng = random.new(seed), trip = school_trip(edit rng, max_students: 40, max_adults: 8)

  // Seat each student in turn, and send a nurse along with any who doesn't fit.
  var seated = List<Size>()
  for _ in trip.students {
    seated.push(0)
    last = seated.size - 1
    while seated[last] < trip.adults.size and not breaks_no_rule(trip, seated) { seated[last] += 1 }

    if seated[last] == trip.adults.size {
      trip.adults.push(Adult { name: "Nurse {last}", may_give: trip.students[last].needs })
    }
  }

  output = run_on(files_of(edit rng, trip))
  expect output.exit_code == 0 and breaks_no_rule(trip, read_rosters(trip, output.stdout))
}
