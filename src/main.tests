// These tests run the real main on a simulated machine.
import server/scenarios { CommandResult, run_command, start_command, write_file }

const calendar_file: [u8] = embed "../examples/calendar.csv"
const history_file: [u8] = embed "../examples/history.csv"
const example_report: [u8] = embed "../examples/report.txt"
const header = "date,subscriber,event,issues,amount\n"
const in_july = "--as-of 2027-07-31"

// The scene begins with the files in examples/.
fn with_tool(scene: fn()) {
  scenarios.run(main, autostart: false, () => {
    write_file("calendar.csv", calendar_file)
    write_file("history.csv", history_file)
    scene()
  })
}

fn write_history(rows: Str) { write_file("history.csv", header + rows) }

fn run_with(options: Str) -> CommandResult { run_command("calendar.csv history.csv {options}") }

// The output of a run that has to succeed.
fn printed(options: Str) -> Text {
  ran = run_with(options)
  expect ran.exit_code == 0 and ran.stderr == ""
  ran.stdout
}

// That day's report without its heading.
fn statements_on(day: Str) -> Text {
  printed("--as-of {day}").cut_text("\n\n").1 else panic("a blank line follows the heading")
}

// How a run ends if it prints those messages, one to a line, in place of a report.
fn refusal(messages: Str, exit_code: u8 = 1) -> CommandResult {
  stderr = messages.lines().map(message => "entitlements: {message}\n").join("")
  CommandResult { exit_code, stderr }
}

test "the example's statements are as in examples/report.txt" with scenarios {
  with_tool(() => { expect printed(in_july) == example_report.utf8_lossy() })
}

test "mistakes are listed by file and line, and there's no report" with scenarios {
  with_tool(() => {
    rows = """
      2027-01-01,Ann,pay,3,9
      2027-01-01,Bo,pay,3,9
      2027-02-01,Anne,cancel,,
      2027-02-01,Ann,resume,,
      """
    write_history(rows)
    messages = """
      history.csv:4: can't cancel on 2027-02-01: Anne has made no payment by then
      history.csv:5: can't resume on 2027-02-01: Ann isn't paused
      """
    expect run_with(in_july) == refusal(messages)

    write_file("calendar.csv", "date,issue\n")
    expect run_with(in_july) == refusal("calendar.csv:1: the header has no column for kind")
  })
}

test "a long list of mistakes isn't cut short" with scenarios {
  with_tool(() => {
    write_history("2027-01-01,,pay,3,9\n".repeat(300))
    messages = List.filled_by(300, at => {
      "history.csv:{at + 2}: subscriber must be a name, but is blank"
    })

    expect run_with(in_july) == refusal(messages.join("\n"))
  })
}

test "a header with the same column twice is a mistake, however it's spelled" with scenarios {
  with_tool(() => {
    for repeat in ["amount", " Amount "] {
      write_file("history.csv", "{header.trim()},{repeat}\n2027-01-01,Ann,pay,3,9,12\n")
      expect run_with(in_july) == refusal("history.csv:1: two columns have the same name")
    }

    write_file("calendar.csv", "date,issue,kind,DATE\n2027-01-10,January,single,2027-02-10\n")
    expect run_with(in_july) == refusal("calendar.csv:1: two columns have the same name")
  })
}

test "a calendar that has run out gets a warning" with scenarios {
  with_tool(() => {
    write_history("")
    expect printed("--as-of 2027-12-10") == "As of 2027-12-10\n"
    expect printed("--as-of 2027-12-11")
      == "As of 2027-12-11\nThe calendar ends on 2027-12-10, so nothing counts as mailed since.\n"
    write_file("calendar.csv", "date,issue,kind\n")
    expect printed(in_july)
      == "As of 2027-07-31\nThe calendar is empty, so nothing counts as mailed.\n"
  })
}

test "a subscriber's name can't add a line to the report" with scenarios {
  with_tool(() => {
    write_history("2027-01-01,\"Ann\nBo\",pay,3,9\n")
    expect printed(in_july).lines()[3] == "Ann\u{fffd}Bo: expired"
  })
}

test "an issue's name can't add a line to the report, nor a quoted cell to a message"
    with scenarios {
  with_tool(() => {
    write_file("calendar.csv", "date,issue,kind\n2027-07-31,\"July\nBo\",single\n")
    write_history("2027-01-01,Ann,pay,1,9\n")
    expect printed(in_july).lines()[5..8] == [
      "               July\u{fffd}Bo (2027-07-31)",
      "  Remaining    0 issues",
      "  Final issue  July\u{fffd}Bo (2027-07-31)",
    ]

    write_history("2027-01-01,Ann,\"pay\nBo\",1,9\n")
    expect run_with(in_july).stderr.lines().size == 1
  })
}

test "large counts have commas, and amounts are written as the history has them" with scenarios {
  with_tool(() => {
    write_history("2027-07-11,Ann,pay,1200,3600.50\n")
    expect printed(in_july).lines().last()
      == "  2027-07-11   1,200          0      1,200  3600.50    0.00      0.00  3600.50"
  })
}

test "a missing file or a bad option exits with 2" with scenarios {
  with_tool(() => {
    expect run_command("calendar.csv x") == refusal("\"x\": no such file or folder", exit_code: 2)
    expect run_command("calendar.csv").exit_code == 2
    expect run_with("--as-of 2027-02-30").exit_code == 2
  })
}

test "a file that isn't UTF-8 can't be read, and its first such line is named" with scenarios {
  with_tool(() => {
    // Zoë in Latin-1, and then a last character that's cut off.
    for ending in [concat([[0xeb], ",pay,3,9\n2027-01-03,Zo", [0xeb], ",pause,,\n"]), [0xc3]] {
      write_file("history.csv", concat([header, "2027-01-01,Éa,pay,3,9\r\n2027-01-02,Zo", ending]))
      expect run_with(in_july) == refusal("history.csv:3: it isn't UTF-8 text", exit_code: 2)
    }

    write_file("calendar.csv", [0xff, 0xfe, 'd', 0, 'a', 0, 't', 0, 'e', 0])  // UTF-16
    expect run_with(in_july) == refusal("calendar.csv:1: it isn't UTF-8 text", exit_code: 2)
  })
}

test "a reader that goes away ends the tool with 141" with scenarios {
  with_tool(() => {
    process = start_command("calendar.csv history.csv")
    process.close_output()
    expect process.wait_for_exit(1m) == 141
  })
}

test "a calendar that doesn't go back as far as the history gets a warning" with scenarios {
  with_tool(() => {
    write_history("2027-01-05,Ann,cancel,,\n2025-01-02,Ann,pay,12,36\n")
    expect printed(in_july).lines()[1]
      == "The history begins on 2025-01-02 and the calendar on 2027-01-10, "
        + "so nothing counts as mailed in between."
  })
}

test "a refund for issues that outlast the calendar says what it assumes" with scenarios {
  with_tool(() => {
    rows = """
      2027-11-02,Ann,pay,12,36.00
      2028-09-20,Ann,cancel,,
      2027-01-10,Bo,pay,12,36.00
      2027-12-10,Bo,cancel,,
      2027-11-02,Cy,pay,2,7.00
      2028-01-05,Cy,cancel,,
      """
    write_history(rows)
    expect statements_on("2028-09-30") == """
      Ann: canceled
        Delivered    2 issues in 2 mailings
                     November (2027-11-10) to December (2027-12-10)
        Remaining    0 issues
        Final issue  December (2027-12-10)
        Refund       30.00 for 10 issues, canceled on 2028-09-20
                     assumes nothing was mailed after 2027-12-10
        Payment     Issues  Delivered  Remaining   Paid  Earned  Refunded  Owed
        2027-11-02      12          2          0  36.00    6.00     30.00  0.00

      Bo: canceled
        Delivered    11 issues in 10 mailings
                     January (2027-01-10) to November (2027-11-10)
        Remaining    0 issues
        Final issue  November (2027-11-10)
        Refund       3.00 for 1 issue, canceled on 2027-12-10
        Payment     Issues  Delivered  Remaining   Paid  Earned  Refunded  Owed
        2027-01-10      12         11          0  36.00   33.00      3.00  0.00

      Cy: canceled
        Delivered    2 issues in 2 mailings
                     November (2027-11-10) to December (2027-12-10)
        Remaining    0 issues
        Final issue  December (2027-12-10)
        Refund       0.00 for 0 issues, canceled on 2028-01-05
        Payment     Issues  Delivered  Remaining  Paid  Earned  Refunded  Owed
        2027-11-02       2          2          0  7.00    7.00      0.00  0.00

      """
  })
}

test "a refund of a payment from before the calendar says what it assumes" with scenarios {
  with_tool(() => {
    rows = """
      2026-06-02,Di,pay,12,36.00
      2027-02-20,Di,cancel,,
      2027-03-01,Di,pay,6,20.00
      2027-04-20,Di,cancel,,
      2027-01-02,Ed,pay,24,70.00
      2027-12-11,Ed,cancel,,
      """
    write_history(rows)
    expect statements_on("2027-12-31") == """
      Di: canceled
        Delivered    4 issues in 4 mailings
                     January (2027-01-10) to April (2027-04-10)
        Remaining    0 issues
        Final issue  April (2027-04-10)
        Refund       30.00 for 10 issues, canceled on 2027-02-20
                     assumes nothing was mailed before 2027-01-10
        Refund       13.33 for 4 issues, canceled on 2027-04-20
        Payment     Issues  Delivered  Remaining   Paid  Earned  Refunded  Owed
        2026-06-02      12          2          0  36.00    6.00     30.00  0.00
        2027-03-01       6          2          0  20.00    6.67     13.33  0.00

      Ed: canceled
        Delivered    12 issues in 11 mailings
                     January (2027-01-10) to December (2027-12-10)
        Remaining    0 issues
        Final issue  December (2027-12-10)
        Refund       35.00 for 12 issues, canceled on 2027-12-11
                     assumes nothing was mailed before 2027-01-10
                     assumes nothing was mailed after 2027-12-10
        Payment     Issues  Delivered  Remaining   Paid  Earned  Refunded  Owed
        2027-01-02      24         12          0  70.00   35.00     35.00  0.00

      """
  })
}

test "a refund doesn't warn of an early payment that was used up" with scenarios {
  with_tool(() => {
    rows = """
      2027-01-02,Ann,pay,3,10.00
      2027-04-01,Ann,pay,6,20.00
      2027-05-20,Ann,cancel,,
      """
    write_history(rows)
    expect statements_on("2027-05-31") == """
      Ann: canceled
        Delivered    5 issues in 5 mailings
                     January (2027-01-10) to May (2027-05-10)
        Remaining    0 issues
        Final issue  May (2027-05-10)
        Refund       13.33 for 4 issues, canceled on 2027-05-20
        Payment     Issues  Delivered  Remaining   Paid  Earned  Refunded  Owed
        2027-01-02       3          3          0  10.00   10.00      0.00  0.00
        2027-04-01       6          2          0  20.00    6.67     13.33  0.00

      """
  })
}

test "a free early payment that a pause saved is warned of, and one on the first date isn't"
    with scenarios {
  with_tool(() => {
    rows = """
      2027-01-05,Cy,pay,3,0
      2027-01-20,Cy,pause,,
      2027-04-01,Cy,pay,6,20.00
      2027-05-20,Cy,cancel,,
      2027-01-10,Di,pay,6,20.00
      2027-04-20,Di,cancel,,
      """
    write_history(rows)
    expect statements_on("2027-05-31") == """
      Cy: canceled
        Delivered    1 issue in 1 mailing
                     January (2027-01-10)
        Remaining    0 issues
        Final issue  January (2027-01-10)
        Refund       20.00 for 8 issues, canceled on 2027-05-20
                     assumes nothing was mailed before 2027-01-10
        Payment     Issues  Delivered  Remaining   Paid  Earned  Refunded  Owed
        2027-01-05       3          1          0   0.00    0.00      0.00  0.00
        2027-04-01       6          0          0  20.00    0.00     20.00  0.00

      Di: canceled
        Delivered    4 issues in 4 mailings
                     January (2027-01-10) to April (2027-04-10)
        Remaining    0 issues
        Final issue  April (2027-04-10)
        Refund       6.66 for 2 issues, canceled on 2027-04-20
        Payment     Issues  Delivered  Remaining   Paid  Earned  Refunded  Owed
        2027-01-10       6          4          0  20.00   13.34      6.66  0.00

      """
  })
}

test "a refund that loses the warning about the start keeps the one about the end" with scenarios {
  with_tool(() => {
    rows = """
      2027-01-04,Bo,pay,2,6.00
      2027-03-20,Bo,pay,12,45.00
      2028-01-15,Bo,cancel,,
      """
    write_history(rows)
    expect statements_on("2028-01-31") == """
      Bo: canceled
        Delivered    11 issues in 10 mailings
                     January (2027-01-10) to February (2027-02-10)
                     April (2027-04-10) to December (2027-12-10)
        Remaining    0 issues
        Final issue  December (2027-12-10)
        Refund       11.25 for 3 issues, canceled on 2028-01-15
                     assumes nothing was mailed after 2027-12-10
        Payment     Issues  Delivered  Remaining   Paid  Earned  Refunded  Owed
        2027-01-04       2          2          0   6.00    6.00      0.00  0.00
        2027-03-20      12          9          0  45.00   33.75     11.25  0.00

      """
  })
}

// The lines for one refund, without their indents or its label.
fn refund_after(rows: [Str]) -> List<Text> {
  write_history(rows.join("\n"))
  text = statements_on("2028-12-31")
  refund = text.cut_text("  Refund  ").1 else panic("the test has a cancellation")
  refund.cut_text("\n  Payment").0.lines().map(line => "{line.trim()}")
}

const early_payment = "2027-01-02,Ann,pay,3,10.00"  // Its last issue goes out on 2027-03-10.
const early_warning = "assumes nothing was mailed before 2027-01-10"

fn add_earlier_mailing() {
  write_file("calendar.csv", concat([calendar_file, "2027-01-02,Extra,single\n"]))
}

test "a renewal that overlaps an early payment keeps the warning, as its refund could change"
    with scenarios {
  with_tool(() => {
    rows = [early_payment, "2027-03-10,Ann,pay,6,20.00", "2027-05-20,Ann,cancel,,"]
    expect refund_after(rows) == ["13.33 for 4 issues, canceled on 2027-05-20", early_warning]
    add_earlier_mailing()
    expect refund_after(rows) == ["10.00 for 3 issues, canceled on 2027-05-20"]
  })
}

test "a refund that warns of the calendar's end doesn't warn of a used-up early payment"
    with scenarios {
  with_tool(() => {
    expect refund_after([early_payment, "2027-03-10,Ann,pay,12,36", "2027-12-11,Ann,cancel,,"]) == [
      "9.00 for 3 issues, canceled on 2027-12-11",
      "assumes nothing was mailed after 2027-12-10",
    ]
  })
}

test "a used-up early payment isn't warned of if it was paused until the calendar began"
    with scenarios {
  with_tool(() => {
    rows = "{early_payment}\n2027-03-10,Ann,pay,6,20.00\n2027-05-20,Ann,cancel,,"
    refund = "13.33 for 4 issues, canceled on 2027-05-20"
    expect refund_after([rows, "2027-01-02,Ann,pause,,", "2027-01-10,Ann,resume,,"]) == [refund]
    expect refund_after([rows, "2027-01-03,Ann,pause,,", "2027-01-10,Ann,resume,,"])
      == [refund, early_warning]
    expect refund_after([rows, "2027-01-02,Ann,pause,,", "2027-01-09,Ann,resume,,"])
      == [refund, early_warning]
  })
}

test "with an empty calendar, a refund assumes that nothing was mailed" with scenarios {
  with_tool(() => {
    write_file("calendar.csv", "date,issue,kind\n")
    rows = "2027-01-02,Ann,pay,6,20.00\n2027-04-20,Ann,cancel,,\n"
    write_history(rows)
    expect statements_on("2027-07-31") == """
      Ann: canceled
        Delivered    0 issues in 0 mailings
        Remaining    0 issues
        Final issue  none
        Refund       20.00 for 6 issues, canceled on 2027-04-20
                     assumes nothing was mailed
        Payment     Issues  Delivered  Remaining   Paid  Earned  Refunded  Owed
        2027-01-02       6          0          0  20.00    0.00     20.00  0.00

      """
  })
}

test "a payment that was pasted twice is a mistake, and isn't refunded twice" with scenarios {
  with_tool(() => {
    rows = """
      2027-01-10,Ann,pay,6,20.00
      2027-01-10,Bo,pay,6,20.00
      2027-01-10,Ann,pay,6,20.00
      2027-04-20,Ann,cancel,,
      """
    write_history(rows)
    expect run_with(in_july) == refusal(
      "history.csv:4: this payment repeats line 2, and a real second payment "
        + "needs something to tell it apart, such as a note or a check number"
    )
  })
}

test "two payments that differ only in their check numbers are both refunded" with scenarios {
  with_tool(() => {
    history = """
      date,subscriber,event,issues,amount,check
      2027-01-10,Ann,pay,6,20,101
      2027-01-10,Ann,pay,6,20,102
      2027-04-20,Ann,cancel,,,
      """
    write_file("history.csv", history)
    report = """
      As of 2027-07-31

      Ann: canceled
        Delivered    4 issues in 4 mailings
                     January (2027-01-10) to April (2027-04-10)
        Remaining    0 issues
        Final issue  April (2027-04-10)
        Refund       26.66 for 8 issues, canceled on 2027-04-20
        Payment     Issues  Delivered  Remaining   Paid  Earned  Refunded  Owed
        2027-01-10       6          4          0  20.00   13.34      6.66  0.00
        2027-01-10       6          0          0  20.00    0.00     20.00  0.00

      """
    expect printed(in_july) == report
  })
}

test "a renewal with a curly apostrophe is refunded along with the first payment" with scenarios {
  with_tool(() => {
    rows = """
      2027-01-10,Pat O'Neil,pay,6,20.00
      2027-04-01,Pat O’Neil,pay,12,45.00
      2027-04-20,Pat O'Neil,cancel,,
      """
    write_history(rows)
    expect statements_on("2027-07-31") == """
      Pat O'Neil: canceled
        Delivered    4 issues in 4 mailings
                     January (2027-01-10) to April (2027-04-10)
        Remaining    0 issues
        Final issue  April (2027-04-10)
        Refund       51.66 for 14 issues, canceled on 2027-04-20
        Payment     Issues  Delivered  Remaining   Paid  Earned  Refunded  Owed
        2027-01-10       6          4          0  20.00   13.34      6.66  0.00
        2027-04-01      12          0          0  45.00    0.00     45.00  0.00

      """
  })
}

test "a postponed issue whose old line was kept is a mistake, and isn't charged twice"
    with scenarios {
  with_tool(() => {
    calendar = """
      date,issue,kind
      2027-01-10,January,single
      2027-02-17,FEBRUARY,single
      2027-03-10,March,single
      2027-02-10,February,single
      """
    write_file("calendar.csv", calendar)
    write_history("2027-01-10,Ann,pay,3,9.00\n")
    expect run_with("--as-of 2027-03-10") == refusal(
      "calendar.csv:3: the mailing just before this one, on line 5, has the " + "same name"
    )
  })
}

test "an issue's name may come back after another mailing" with scenarios {
  with_tool(() => {
    calendar = """
      date,issue,kind
      2027-03-10,Spring,single
      2028-03-10,Spring,single
      2027-09-10,Fall,single
      2028-09-10,Fall,single
      """
    write_file("calendar.csv", calendar)
    write_history("2027-03-10,Ann,pay,3,10.00\n")
    expect statements_on("2027-12-31") == """
      Ann: active
        Delivered    2 issues in 2 mailings
                     Spring (2027-03-10) to Fall (2027-09-10)
        Remaining    1 issue
        Final issue  Spring (2028-03-10)
        Payment     Issues  Delivered  Remaining   Paid  Earned  Refunded  Owed
        2027-03-10       3          2          1  10.00    6.67      0.00  3.33

      """
  })
}

const joined_rows = "a quote here isn't closed until a later line, which looks like another row"

test "ditto marks under an address don't hide a cancellation" with scenarios {
  with_tool(() => {
    rows = """
      2027-01-10,Ann,pay,6,20.00,12 Elm St,Salem,01970
      2027-01-10,Bo,pay,6,20.00,",","
      2027-04-20,Ann,cancel,,,",","
      """
    write_file("history.csv", "{header.trim()},street,town,zip\n{rows}\n")
    expect run_with(in_july) == refusal("history.csv:3: {joined_rows}")
  })
}

test "ditto marks don't hide a row that lacks a comma from a ledger" with scenarios {
  with_tool(() => {
    rows = """
      2027-01-10,Ann,pay,6,20.00,by phone
      2027-01-10,Bo,pay,6,20.00,"
      2027-04-20,Ann, Cancel ,,"
      """
    write_file("history.csv", "{header.trim()},note\n{rows}\n")
    expect run_with("--as-of 2027-07-31 --ledger-from 2027-01-01")
      == refusal("history.csv:3: {joined_rows}")
  })
}

test "ditto marks don't hide a mailing whose date is mistyped" with scenarios {
  with_tool(() => {
    rows = """
      2027-01-10,January,single,
      2027-02-10,February,single,"
      2027-3-10,March,single,"
      2027-04-10,April,single,
      """
    write_file("calendar.csv", "date,issue,kind,note\n{rows}\n")
    expect run_with(in_july) == refusal("calendar.csv:3: {joined_rows}")
  })
}

test "a renewal with a ditto mark for its name isn't given to someone else" with scenarios {
  with_tool(() => {
    rows = ["2027-01-10,Ann,pay,6,20.00", `2027-04-01,"""",pay,12,45.00`, "2027-04-20,Ann,cancel,,"]
    write_history(rows.join("\n"))
    expect run_with(in_july)
      == refusal(`history.csv:3: subscriber must be a name with a letter or a digit, but is """`)
  })
}

test "names in any script, addresses of several lines and a spreadsheet's dittos are read"
    with scenarios {
  with_tool(() => {
    rows = [
      "{header.trim()},street,town,zip",
      "2027-01-10,李明,pay,6,20.00,\"Flat 2\n12 Elm St, will pay by check\",Salem,01970",
      `2027-01-10,1042,pay,6,20.00,"""","""",""""`,
      `2027-04-20,李明,cancel,,,"""","""",""""`,
    ]
    write_file("history.csv", rows.join("\n"))
    expect printed(in_july) == """
      As of 2027-07-31

      李明: canceled
        Delivered    4 issues in 4 mailings
                     January (2027-01-10) to April (2027-04-10)
        Remaining    0 issues
        Final issue  April (2027-04-10)
        Refund       6.66 for 2 issues, canceled on 2027-04-20
        Payment     Issues  Delivered  Remaining   Paid  Earned  Refunded  Owed
        2027-01-10       6          4          0  20.00   13.34      6.66  0.00

      1042: expired
        Delivered    6 issues in 6 mailings
                     January (2027-01-10) to June (2027-06-10)
        Remaining    0 issues
        Final issue  June (2027-06-10)
        Payment     Issues  Delivered  Remaining   Paid  Earned  Refunded  Owed
        2027-01-10       6          6          0  20.00   20.00      0.00  0.00

      """
  })
}

test "the final issue waits for the calendar to reach a pause or a cancellation" with scenarios {
  with_tool(() => {
    rows = """
      2027-11-02,Ann,pay,3,10.00
      2028-06-02,Ann,pause,,
      2027-11-02,Bo,pay,12,36.00
      2028-09-02,Bo,cancel,,
      2028-10-02,Bo,pay,3,10.00
      2027-11-02,Cy,pay,3,10.00
      2027-12-10,Cy,pause,,
      2027-11-02,Di,pay,12,36.00
      2027-12-10,Di,cancel,,
      2028-10-02,Di,pay,3,10.00
      """
    write_history(rows)
    expect statements_on("2027-12-01") == """
      Ann: active
        Delivered    1 issue in 1 mailing
                     November (2027-11-10)
        Remaining    2 issues
        Final issue  unknown until the calendar reaches the pause
        Booked       pause on 2028-06-02
        Payment     Issues  Delivered  Remaining   Paid  Earned  Refunded  Owed
        2027-11-02       3          1          2  10.00    3.34      0.00  6.66

      Bo: active
        Delivered    1 issue in 1 mailing
                     November (2027-11-10)
        Remaining    11 issues
        Final issue  unknown until the calendar reaches the cancellation
        Booked       cancel on 2028-09-02
        Booked       pay on 2028-10-02
        Payment     Issues  Delivered  Remaining   Paid  Earned  Refunded   Owed
        2027-11-02      12          1         11  36.00    3.00      0.00  33.00

      Cy: active
        Delivered    1 issue in 1 mailing
                     November (2027-11-10)
        Remaining    2 issues
        Final issue  unknown until the pause ends
        Booked       pause on 2027-12-10
        Payment     Issues  Delivered  Remaining   Paid  Earned  Refunded  Owed
        2027-11-02       3          1          2  10.00    3.34      0.00  6.66

      Di: active
        Delivered    1 issue in 1 mailing
                     November (2027-11-10)
        Remaining    11 issues
        Final issue  3 issues past the end of the calendar
        Booked       cancel on 2027-12-10
        Booked       pay on 2028-10-02
        Payment     Issues  Delivered  Remaining   Paid  Earned  Refunded   Owed
        2027-11-02      12          1         11  36.00    3.00      0.00  33.00

      """
  })
}

const ledger_header = "subscriber,status,mailings,opening_issues,bought,delivered,canceled,"
  + "closing_issues,opening_owed,paid,earned,refunded,closing_owed,final_mailing,assumes\n"

test "the example's ledger for April is as README.md shows" with scenarios {
  with_tool(() => {
    expect printed("--ledger-from 2027-04-01 --as-of 2027-04-30") == ledger_header + """
      Ann Lee,canceled,1,3,12,1,14,0,10.00,45.00,3.34,51.66,0.00,2027-04-10,nothing was mailed before 2027-01-10
      Bo Diaz,active,1,4,0,1,0,3,12.00,0.00,3.00,0.00,9.00,2027-07-10,nothing was mailed before 2027-01-10
      Cy Okafor,paused,0,7,0,0,0,7,23.33,0.00,0.00,0.00,23.33,2027-11-10,nothing was mailed before 2027-01-10
      ,total,2,14,12,2,14,10,45.33,45.00,6.34,51.66,32.33,,nothing was mailed before 2027-01-10

      """
  })
}

test "a one-day ledger shows who gets that day's mailing" with scenarios {
  with_tool(() => {
    rows = """
      2027-01-10,Ann,pay,7,21.00
      2027-07-10,Ann,pay,12,45.00
      2027-01-10,"Diaz, Bo ""BD""",pay,7,21.00
      2027-01-10,Cy,pay,9,30.00
      2027-07-10,Cy,pause,,
      2027-09-11,Cy,resume,,
      2027-01-10,Gone,pay,2,7.00
      2027-07-11,Later,pay,6,20.00
      2027-06-01,=Comp,pay,4,0.00
      2027-06-01,Library,pay,1200,3000.00
      2027-02-01,Ed,pay,6,20.00
      2027-07-10,Ed,cancel,,
      """
    write_history(rows)
    expect printed("--ledger-from 2027-07-10 --as-of 2027-07-10") == ledger_header + """
      Ann,active,1,1,12,2,0,11,3.00,45.00,6.75,0.00,41.25,,
      "Diaz, Bo ""BD""",expired,1,1,0,1,0,0,3.00,0.00,3.00,0.00,0.00,2027-07-10,
      Cy,paused,0,3,0,0,0,3,10.00,0.00,0.00,0.00,10.00,2027-12-10,
      '=Comp,active,1,3,0,2,0,1,0.00,0.00,0.00,0.00,0.00,2027-09-10,
      Library,active,1,1199,0,2,0,1197,2997.50,0.00,5.00,0.00,2992.50,,
      Ed,canceled,0,1,0,0,1,0,3.33,0.00,0.00,3.33,0.00,2027-06-10,
      ,total,4,1208,12,7,1,1212,3016.83,45.00,14.75,3.33,3043.75,,

      """
  })
}

test "a ledger says what the calendar can't vouch for" with scenarios {
  with_tool(() => {
    rows = """
      2027-01-02,Ann,pay,6,20.00
      2027-02-20,Ann,cancel,,
      2027-10-01,Ann,pay,6,24.00
      2027-01-02,Bo,pay,12,36.00
      2027-11-20,Bo,cancel,,
      2027-12-01,Bo,pay,3,10.00
      2028-01-20,Bo,cancel,,
      2027-03-01,Cy,pay,2,7.00
      2027-11-05,Cy,cancel,,
      """
    write_history(rows)
    expect printed("--ledger-from 2027-11-01 --as-of 2028-01-31") == ledger_header + """
      Ann,active,2,5,0,2,0,3,20.00,0.00,8.00,0.00,12.00,,nothing was mailed after 2027-12-10
      Bo,canceled,2,2,3,2,3,0,6.00,10.00,6.34,9.66,0.00,2027-12-10,nothing was mailed before 2027-01-10 or after 2027-12-10
      Cy,canceled,0,0,0,0,0,0,0.00,0.00,0.00,0.00,0.00,2027-04-10,nothing was mailed after 2027-12-10
      ,total,4,7,3,4,3,3,26.00,10.00,14.34,9.66,12.00,,nothing was mailed before 2027-01-10 or after 2027-12-10

      """
  })
}

test "a row warns of an early payment only if it has issues left as the period opens"
    with scenarios {
  with_tool(() => {
    rows = """
      2027-01-02,Ann,pay,3,10.00
      2027-04-01,Ann,pay,6,20.00
      2027-05-20,Ann,cancel,,
      2027-01-03,Ed,pay,1,4.00
      2027-04-05,Ed,cancel,,
      2027-01-04,Bo,pay,2,6.00
      2027-03-20,Bo,pay,12,45.00
      2027-01-05,Cy,pay,3,0
      2027-01-20,Cy,pause,,
      2027-04-01,Cy,pay,6,20.00
      2027-05-20,Cy,cancel,,
      2027-01-10,Di,pay,6,20.00
      2027-04-20,Di,cancel,,
      """
    write_history(rows)
    expect printed("--ledger-from 2027-04-01 --as-of 2027-04-30") == ledger_header + """
      Ann,active,1,0,6,1,0,5,0.00,20.00,3.34,0.00,16.66,2027-05-10,
      Ed,canceled,0,0,0,0,0,0,0.00,0.00,0.00,0.00,0.00,2027-01-10,
      Bo,active,1,12,0,1,0,11,45.00,0.00,3.75,0.00,41.25,,
      Cy,paused,0,2,6,0,0,8,0.00,20.00,0.00,0.00,20.00,2027-01-10,nothing was mailed before 2027-01-10
      Di,canceled,1,3,0,1,2,0,10.00,0.00,3.34,6.66,0.00,2027-04-10,
      ,total,3,17,12,3,2,24,55.00,40.00,10.43,6.66,77.91,,nothing was mailed before 2027-01-10

      """
  })
}

test "a row warns of an early payment in the period of its last issue" with scenarios {
  with_tool(() => {
    rows = """
      2027-01-02,Ann,pay,3,10.00
      2027-04-01,Ann,pay,6,20.00
      2027-05-20,Ann,cancel,,
      2027-01-04,Bo,pay,2,6.00
      2027-03-20,Bo,pay,12,45.00
      2027-01-10,Di,pay,6,20.00
      2027-04-20,Di,cancel,,
      """
    write_history(rows)
    expect printed("--ledger-from 2027-03-01 --as-of 2027-03-31") == ledger_header + """
      Ann,expired,1,1,0,1,0,0,3.33,0.00,3.33,0.00,0.00,2027-05-10,nothing was mailed before 2027-01-10
      Bo,active,0,0,12,0,0,12,0.00,45.00,0.00,0.00,45.00,,
      Di,active,1,4,0,1,0,3,13.33,0.00,3.33,0.00,10.00,2027-04-10,
      ,total,2,5,12,2,0,15,16.66,45.00,6.66,0.00,55.00,,nothing was mailed before 2027-01-10

      """
  })
}

test "a row that loses the warning about the start keeps the one about the end" with scenarios {
  with_tool(() => {
    rows = """
      2027-01-04,Bo,pay,2,6.00
      2027-03-20,Bo,pay,12,45.00
      2027-01-06,Flo,pay,24,72.00
      """
    write_history(rows)
    expect printed("--ledger-from 2027-12-01 --as-of 2027-12-31") == ledger_header + """
      Bo,active,1,4,0,1,0,3,15.00,0.00,3.75,0.00,11.25,,nothing was mailed after 2027-12-10
      Flo,active,1,13,0,1,0,12,39.00,0.00,3.00,0.00,36.00,,nothing was mailed before 2027-01-10 or after 2027-12-10
      ,total,2,17,0,2,0,15,54.00,0.00,6.75,0.00,47.25,,nothing was mailed before 2027-01-10 or after 2027-12-10

      """
  })
}

test "a row keeps the warning while an overlapping renewal's figures could change" with scenarios {
  with_tool(() => {
    write_history("{early_payment}\n2027-03-10,Ann,pay,6,20.00\n")
    april = "--ledger-from 2027-04-01 --as-of 2027-04-30"
    expect printed(april).lines()[1]
      == "Ann,active,1,6,0,1,0,5,20.00,0.00,3.34,0.00,16.66,2027-09-10,"
        + "nothing was mailed before 2027-01-10"
    add_earlier_mailing()
    expect printed(april).lines()[1]
      == "Ann,active,1,5,0,1,0,4,16.66,0.00,3.33,0.00,13.33,2027-07-10,"
  })
}

test "a ledger with no other rows still has its total" with scenarios {
  with_tool(() => {
    rows = """
      2027-01-02,Ann,pay,2,7.00
      2028-03-01,Bo,pay,6,20.00
      """
    write_history(rows)
    expect printed("--ledger-from 2028-01-01 --as-of 2028-01-31") == ledger_header + """
      ,total,0,0,0,0,0,0,0.00,0.00,0.00,0.00,0.00,,

      """
  })
}

test "a ledger can't begin on a malformed day, or after the report's" with scenarios {
  with_tool(() => {
    expect run_with("--ledger-from 2027-05-01 --as-of 2027-04-30")
      == refusal("--ledger-from is after the report's day, 2027-04-30", exit_code: 2)

    // That's before the files are read, and the report's day may be today.
    write_file("history.csv", "")
    for day in ["2027-02-30", "2027-4-1", "9999-12-31"] {
      ran = run_with("--ledger-from {day}")
      expect ran.exit_code == 2 and ran.stdout == "" and ran.stderr.contains("--ledger-from")
    }
  })
}

test "a mistake outside the period stops a ledger" with scenarios {
  with_tool(() => {
    rows = "2027-01-10,Ann,pay,6,20.00\n2027-10-01,Bo,pay,6,20.00\n2027-11-01,Bo,resume,,\n"
    write_history(rows)
    kind = each("", " --monthly")
    expect run_with("--ledger-from 2027-04-01 --as-of 2027-04-30{kind}")
      == refusal("history.csv:4: can't resume on 2027-11-01: Bo isn't paused")
  })
}

const monthly_header = "from,through,mailings,opening_issues,bought,delivered,canceled,"
  + "closing_issues,opening_owed,paid,earned,refunded,closing_owed,assumes\n"

test "month by month, the first and last months are cut to the period" with scenarios {
  with_tool(() => {
    rows = """
      2027-01-10,Ann,pay,6,20.00
      2027-01-02,Bo,pay,3,10.00
      2027-06-15,Cy,pay,12,45.00
      2027-09-15,Cy,cancel,,
      """
    write_history(rows)
    expect printed("--ledger-from 2027-01-11 --as-of 2027-09-15 --monthly") == monthly_header + """
      2027-01-11,2027-01-31,0,7,0,0,0,7,23.32,0.00,0.00,0.00,23.32,nothing was mailed before 2027-01-10
      2027-02-01,2027-02-28,2,7,0,2,0,5,23.32,0.00,6.66,0.00,16.66,nothing was mailed before 2027-01-10
      2027-03-01,2027-03-31,2,5,0,2,0,3,16.66,0.00,6.66,0.00,10.00,nothing was mailed before 2027-01-10
      2027-04-01,2027-04-30,1,3,0,1,0,2,10.00,0.00,3.34,0.00,6.66,
      2027-05-01,2027-05-31,1,2,0,1,0,1,6.66,0.00,3.33,0.00,3.33,
      2027-06-01,2027-06-30,1,1,12,1,0,12,3.33,45.00,3.33,0.00,45.00,
      2027-07-01,2027-07-31,1,12,0,2,0,10,45.00,0.00,7.50,0.00,37.50,
      2027-08-01,2027-08-31,0,10,0,0,0,10,37.50,0.00,0.00,0.00,37.50,
      2027-09-01,2027-09-15,1,10,0,1,9,0,37.50,0.00,3.75,33.75,0.00,

      """
  })
}

test "the months stop warning once the early payments are used up" with scenarios {
  with_tool(() => {
    rows = """
      2027-01-02,Ann,pay,3,10.00
      2027-04-01,Ann,pay,6,20.00
      2027-05-20,Ann,cancel,,
      2027-01-04,Bo,pay,2,6.00
      2027-03-20,Bo,pay,12,45.00
      """
    write_history(rows)
    expect printed("--ledger-from 2026-12-01 --as-of 2027-05-31 --monthly") == monthly_header + """
      2026-12-01,2026-12-31,0,0,0,0,0,0,0.00,0.00,0.00,0.00,0.00,
      2027-01-01,2027-01-31,2,0,5,2,0,3,0.00,16.00,6.34,0.00,9.66,nothing was mailed before 2027-01-10
      2027-02-01,2027-02-28,2,3,0,2,0,1,9.66,0.00,6.33,0.00,3.33,nothing was mailed before 2027-01-10
      2027-03-01,2027-03-31,1,1,12,1,0,12,3.33,45.00,3.33,0.00,45.00,nothing was mailed before 2027-01-10
      2027-04-01,2027-04-30,2,12,6,2,0,16,45.00,20.00,7.09,0.00,57.91,
      2027-05-01,2027-05-31,2,16,0,2,4,10,57.91,0.00,7.08,13.33,37.50,

      """
  })
}

test "every month has a row, even a quiet one" with scenarios {
  with_tool(() => {
    write_file("calendar.csv", "date,issue,kind\n")
    rows = """
      2028-02-29,Ann,pay,6,20.00
      2028-03-01,Ann,cancel,,
      """
    write_history(rows)
    expect printed("--ledger-from 2028-01-31 --as-of 2028-04-01 --monthly") == monthly_header + """
      2028-01-31,2028-01-31,0,0,0,0,0,0,0.00,0.00,0.00,0.00,0.00,
      2028-02-01,2028-02-29,0,0,6,0,0,6,0.00,20.00,0.00,0.00,20.00,nothing was mailed
      2028-03-01,2028-03-31,0,6,0,0,6,0,20.00,0.00,0.00,20.00,0.00,nothing was mailed
      2028-04-01,2028-04-01,0,0,0,0,0,0,0.00,0.00,0.00,0.00,0.00,

      """
  })
}

test "--monthly needs a ledger" with scenarios {
  with_tool(() => {
    ran = run_with("--monthly --as-of 2027-04-30")
    expect ran.exit_code == 2 and ran.stdout == ""
    expect ran.stderr.contains("--monthly needs --ledger-from")
  })
}
