// Runs the real main on a simulated machine. The tests here are about the command itself, and those
// in command/ use these helpers for one subject each.
import server/scenarios { CommandResult, run_command, start_command }
import ./files { Files }

// The rows and rules of a trip that's possible, for a test to start from.
pub const three_students = "Ann,5,\nBo,9,insulin; inhaler\nCyrus,10,\n"
pub const two_adults = "Ms Dee,\nMr Eng,inhaler; insulin\n"
pub const ratios = "ages 4-5: 1\nages 6+: 8\n"

const arguments = "students adults rules"

fn with_files(files: Files, scene: fn()) {
  contents = [("students", files.students), ("adults", files.adults), ("rules", files.rules)]
  scenarios.run(main, autostart: false, files: contents.map(x => (x.0, x.1.bytes)), scene)
}

fn with_headers(student_rows: Str, adult_rows: Str, rules: Str) -> Files {
  Files {
    students: "name,age,medications\n{student_rows}",
    adults: "name,medications\n{adult_rows}",
    rules,
  }
}

pub fn run_on(files: Files) -> CommandResult {
  var output = CommandResult {}
  with_files(files, () => output = run_command(arguments))
  output
}

// Runs the command on these rows and rules. It adds the two headers, and nothing else.
pub fn run(students: Str, adults: Str, rules: Str) -> CommandResult {
  run_on(with_headers(students, adults, rules))
}

pub fn impossible(head_count: Str, explanation: Str) -> CommandResult {
  CommandResult {
    exit_code: 1,
    stdout: "{head_count}\nThis trip is impossible.\n\n{explanation}\n",
  }
}

test "a mistake exits with 2, and says where it is" with scenarios {
  with_files(with_headers(three_students, two_adults, "{ratios}ages 9-3: 1\n"), () => {
    stderr = "chaperones: rules, line 3: the younger age has to come first\n"
    expect run_command(arguments) == CommandResult { exit_code: 2, stderr }
    expect run_command("students adults x")
      == CommandResult { exit_code: 2, stderr: "chaperones: x: no such file or folder\n" }
    expect run_command("students").exit_code == 2
  })
}

test "a name can't send the terminal an escape" with scenarios {
  is_possible = each(true, false)
  apart = if is_possible { "" } else { "apart: A\u{1b}[2J; C\u{1b}[2J\n" }
  output = run(
    students: "A\u{1b}[2J,9,b\u{1b}\n",
    adults: "C\u{1b}[2J,b\u{1b}\n",
    rules: "{ratios}{apart}",
  )
  expect output.exit_code == u8(Int(not is_possible)) and not output.stdout.contains("\u{1b}")
}

test "lost output exits with 3" with scenarios {
  with_files(with_headers(three_students, two_adults, ratios), () => {
    process = start_command(arguments)
    process.close_output()
    expect process.wait_for_exit(1m) == 3
  })
}
