// Helpers for the tests that run the real main on a simulated machine. Unless they say otherwise,
// their editions are forecasts for 18Z on 7 January 2027, and a run is named by its hour that day.
import time
import server/scenarios { CommandResult, checkpoint, move_clock, run_command, write_file }
import ./samples

pub const folders = "--shared shared"

// Makes the folders, and sets the clock to 06:30, an hour before the 06Z run's deadline.
pub fn set_up() {
  write_file("shared/policy.json", samples.policy_json)
  set_clock("06:30")
}

pub fn set_clock(time_of_day: Str) {
  wanted = time.parse("2027-01-07T{time_of_day}:00Z") else panic("that's a time")
  move_clock(wanted - Moment.from_ms(checkpoint().at))
}

pub fn run(command: Str) -> CommandResult { run_command("{folders} {command}") }

pub fn contents(piece: Str, run_hour: Str, hour: Str = "18") -> Text {
  "{piece} for {hour}Z from {run_hour}Z"
}

// Writes a producer's file, and returns the command that deposits it.
pub fn deposit_command(piece: Str, run_hour: Str, hour: Str = "18") -> Text {
  file = "jobs/{piece}-{run_hour}-{hour}"
  write_file(file, contents(piece, run_hour, hour))
  "deposit --run 2027-01-07T{run_hour}Z --for 2027-01-07T{hour}Z {piece} {file}"
}

// Deposits a piece, which has to succeed, and returns what was printed.
pub fn deposit(piece: Str, run_hour: Str, hour: Str = "18") -> Text {
  result = run(deposit_command(piece, run_hour, hour))
  expect result == CommandResult { stdout: result.stdout }
  result.stdout
}

// Returns the output that has these lines about one run's edition.
pub fn says(run_hour: Str, lines: [Str], hour: Str = "18") -> Text {
  lines.map(line => "2027-01-07T{hour}Z from run 2027-01-07T{run_hour}Z: {line}\n").join("")
}

pub fn failure(exit_code: Int, message: Str) -> CommandResult {
  CommandResult { exit_code, stderr: "lastpiece: {message}\n" }
}
