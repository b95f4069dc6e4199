// chaperones STUDENTS ADULTS RULES
//
// Exits with 0 after printing rosters, 1 if the trip is impossible, 2 for a mistake in the command
// or its files, and 3 if the output was lost.
import cli
import io
import system
import ./explain { explain }
import ./input
import ./plan { plan }
import ./report
import ./roster { rosters_of }
import ./trip { Trip, has_ratios, is_impossible }

const slow_notice = "chaperones: this trip is very tight, so deciding it may take a long time"

// Divides students into chaperoned groups, and prints a roster for each adult.
data Options {
  students: cli.File,  // a CSV file with the columns name, age and medications
  adults: cli.File,    // a CSV file with the columns name and medications
  // lines such as "ages 5-7: 6", "ages 8+: 10", "apart: Ann; Bo", "together: Jo; Ms Reyes",
  // "only: Ms Shah; Sam" and "absent: Bo; Mr Oak"
  rules: cli.File,
}

Options is cli.Cli { students as "STUDENTS", adults as "ADULTS", rules as "RULES" }

fn Options.file(self, source: input.Source) -> read cli.File {
  match source {
    :students => @students
    :adults => @adults
    :rules => @rules
  }
}

fn read_trip(options: Options) -> Trip {
  input.read_trip(
    io.read_text(options.students.path()),
    io.read_text(options.adults.path()),
    io.read_text(options.rules.path()),
  )
}

fn report_error(exit_code: u8, message: Str) -> u8 {
  io.report(exit_code, "chaperones: {system.unquoted_line(message)}")
}

fn print_plan(trip: Trip) -> u8 {
  proved require has_ratios(trip)
  claim if succeeds { result <= 1 }
  claim if succeeds and result == 0 {
    any report.rosters(shown, _) returned text { shown == trip and io.printed() == text.bytes }
  }

  claim if succeeds and result == 1 {
    is_impossible(trip) and any explain(explained) returned explanation {
      explained == trip
        and io.printed()
          == report.verdict_of_impossible(trip).bytes + report.obstacles(explanation).bytes
    }
  }

  match plan(trip, on_slow: () => io.print_error(slow_notice)) {
    :grouped(grouping) => {
      io.write_stdout(report.rosters(trip, rosters_of(trip, grouping)))
      0
    }
    :impossible => {
      // The verdict goes out first, since explaining it can take longer than reaching it.
      io.write_stdout(report.verdict_of_impossible(trip))
      io.write_stdout(report.obstacles(explain(trip)))
      1
    }
  }
}

fn main() -> u8 {
  // What's printed is about the trip that was read, and is all that's printed for it.
  claim print_plan.calls.size <= 1
  claim before print_plan(planned) {
    last input.read_trip(_, _, _) returned trip_read and planned == trip_read
  }

  claim never uses Stdout except [print_plan, cli.read, cli.report]

  options = cli.read<Options>("chaperones") catch e { return cli.report(e) }
  trip = read_trip(options) catch e {
    return report_error(2, match e {
      io.Error(error) => "{error.unquoted()}"
      input.Mistake(mistake) =>
        "{options.file(mistake.source)}, line {mistake.line}: {mistake.message}"
    })
  }

  print_plan(trip) catch e { report_error(3, "the output is incomplete: {e.text()}") }
}
