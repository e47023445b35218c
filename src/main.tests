// These tests run the real main on a simulated machine. This file has the tests of the command
// line, and the helpers that it shares with each main_*.tests, which has one subject.
import server/scenarios { CommandResult, run_command, start_command, write_file }
import ./fixtures { header }

pub const calendar_file: [u8] = embed "../examples/calendar.csv"
const history_file: [u8] = embed "../examples/history.csv"
pub const in_july = "--as-of 2027-07-31"

// The scene begins with the files in examples/.
pub fn with_tool(scene: fn()) {
  scenarios.run(main, autostart: false, () => {
    write_file("calendar.csv", calendar_file)
    write_file("history.csv", history_file)
    scene()
  })
}

pub fn write_history(rows: Str) { write_file("history.csv", header + rows) }

pub fn run_with(options: Str) -> CommandResult { run_command("calendar.csv history.csv {options}") }

// The output of a run that has to succeed.
pub fn printed(options: Str) -> Text {
  ran = run_with(options)
  expect ran.exit_code == 0 and ran.stderr == ""
  ran.stdout
}

// That day's report without its heading.
pub fn statements_on(day: Str) -> Text {
  printed("--as-of {day}").cut_text("\n\n").1 else panic("a blank line follows the heading")
}

// How a run ends if it prints those messages, one to a line, in place of a report.
pub fn refusal(messages: Str, exit_code: u8 = 1) -> CommandResult {
  stderr = messages.lines().map(message => "entitlements: {message}\n").join("")
  CommandResult { exit_code, stderr }
}

test "a missing file or a bad option exits with 2" with scenarios {
  with_tool(() => {
    expect run_command("calendar.csv x") == refusal("\"x\": no such file or folder", exit_code: 2)
    expect run_command("calendar.csv").exit_code == 2
    expect run_with("--as-of 2027-02-30").exit_code == 2
  })
}

test "a ledger can't begin on a malformed day, or after the report's" with scenarios {
  with_tool(() => {
    expect run_with("--ledger-from 2027-05-01 --as-of 2027-04-30")
      == refusal("--ledger-from is after the report's day, 2027-04-30", exit_code: 2)

    // That's before the files are read, and the report's day may be today.
    write_file("history.csv", "")
    for day in ["2027-02-30", "2027-4-1", "9999-12-31"] {
      ran = run_with("--ledger-from {day}")
      expect ran.exit_code == 2 and ran.stdout == "" and ran.stderr.contains("--ledger-from")
    }
  })
}

test "--monthly needs a ledger" with scenarios {
  with_tool(() => {
    ran = run_with("--monthly --as-of 2027-04-30")
    expect ran.exit_code == 2 and ran.stdout == ""
    expect ran.stderr.contains("--monthly needs --ledger-from")
  })
}

test "a reader that goes away ends the tool with 141" with scenarios {
  with_tool(() => {
    process = start_command("calendar.csv history.csv")
    process.close_output()
    expect process.wait_for_exit(1m) == 141
  })
}
