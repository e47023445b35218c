// What the command reads from its two files, and what it refuses. The helpers are in main.tests.
import server/scenarios { write_file }
import ./fixtures { header }
import ./main { in_july, printed, refusal, run_with, statements_on, with_tool, write_history }
import ./main_ledgers { ledger_header }

test "mistakes are listed by file and line, and there's no report" with scenarios {
  with_tool(() => {
    rows = """
      2027-01-01,Ann,pay,3,9
      2027-01-01,Bo,pay,3,9
      2027-02-01,Anne,cancel,,
      2027-02-01,Ann,resume,,
      """
    write_history(rows)
    messages = """
      history.csv:4: can't cancel on 2027-02-01: Anne has made no payment by then
      history.csv:5: can't resume on 2027-02-01: Ann isn't paused
      """
    expect run_with(in_july) == refusal(messages)

    write_file("calendar.csv", "date,issue\n")
    expect run_with(in_july) == refusal("calendar.csv:1: the header has no column for kind")
  })
}

test "a long list of mistakes isn't cut short" with scenarios {
  with_tool(() => {
    write_history("2027-01-01,,pay,3,9\n".repeat(300))
    messages = List.filled_by(300, at => {
      "history.csv:{at + 2}: subscriber must be a name, but is blank"
    })

    expect run_with(in_july) == refusal(messages.join("\n"))
  })
}

test "an unknown event's message lists the words for events" with scenarios {
  with_tool(() => {
    write_history("2027-01-10,Ann,pay,6,20.00\n2027-04-01,Ann,renew,12,45.00\n")
    expect run_with(in_july)
      == refusal(`history.csv:3: event must be pay, pause, resume or cancel, but is "renew"`)
  })
}

test "an untidy export is read, even with a date and a lone carriage return in a note"
    with scenarios {
  with_tool(() => {
    rows = [
      "\u{feff}Event, Date ,Note,SUBSCRIBER,Amount,Issues",
      ",,,,,",
      "Pay,2027-01-10,\"Moved, 2027-03-01, to\rFlat 2, 12 Elm St, Headingley, Leeds, UK\",Ann Lee,20,6",
      " CANCEL ,2027-04-20,,ann\u{a0} lee,,",
    ]
    write_file("history.csv", rows.join("\r\n"))
    expect printed("--as-of 2027-04-30 --ledger-from 2027-04-01") == ledger_header + """
      Ann Lee,canceled,1,3,0,1,2,0,10.00,0.00,3.34,6.66,0.00,2027-04-10,
      ,total,1,3,0,1,2,0,10.00,0.00,3.34,6.66,0.00,,

      """
  })
}

test "a header with the same column twice is a mistake, however it's spelled" with scenarios {
  with_tool(() => {
    for repeat in ["amount", " Amount "] {
      write_file("history.csv", "{header.trim()},{repeat}\n2027-01-01,Ann,pay,3,9,12\n")
      expect run_with(in_july) == refusal("history.csv:1: two columns have the same name")
    }

    write_file("calendar.csv", "date,issue,kind,DATE\n2027-01-10,January,single,2027-02-10\n")
    expect run_with(in_july) == refusal("calendar.csv:1: two columns have the same name")
  })
}

test "a file that isn't UTF-8 can't be read, and its first such line is named" with scenarios {
  with_tool(() => {
    // Zoë in Latin-1, and then a last character that's cut off.
    for ending in [concat([[0xeb], ",pay,3,9\n2027-01-03,Zo", [0xeb], ",pause,,\n"]), [0xc3]] {
      write_file("history.csv", concat([header, "2027-01-01,Éa,pay,3,9\r\n2027-01-02,Zo", ending]))
      expect run_with(in_july) == refusal("history.csv:3: it isn't UTF-8 text", exit_code: 2)
    }

    write_file("calendar.csv", [0xff, 0xfe, 'd', 0, 'a', 0, 't', 0, 'e', 0])  // UTF-16
    expect run_with(in_july) == refusal("calendar.csv:1: it isn't UTF-8 text", exit_code: 2)
  })
}

// Subscribers' names.

test "a renewal with a curly apostrophe is refunded along with the first payment" with scenarios {
  with_tool(() => {
    rows = """
      2027-01-10,Pat O'Neil,pay,6,20.00
      2027-04-01,Pat O’Neil,pay,12,45.00
      2027-04-20,Pat O'Neil,cancel,,
      """
    write_history(rows)
    expect statements_on("2027-07-31") == """
      Pat O'Neil: canceled
        Delivered    4 issues in 4 mailings
                     January (2027-01-10) to April (2027-04-10)
        Remaining    0 issues
        Final issue  April (2027-04-10)
        Refund       51.66 for 14 issues, canceled on 2027-04-20
        Payment     Issues  Delivered  Remaining   Paid  Earned  Refunded  Owed
        2027-01-10       6          4          0  20.00   13.34      6.66  0.00
        2027-04-01      12          0          0  45.00    0.00     45.00  0.00

      """
  })
}

test "a renewal with a ditto mark for its name isn't given to someone else" with scenarios {
  with_tool(() => {
    rows = ["2027-01-10,Ann,pay,6,20.00", `2027-04-01,"""",pay,12,45.00`, "2027-04-20,Ann,cancel,,"]
    write_history(rows.join("\n"))
    expect run_with(in_july)
      == refusal(`history.csv:3: subscriber must be a name with a letter or a digit, but is """`)
  })
}

test "names in any script, addresses of several lines and a spreadsheet's dittos are read"
    with scenarios {
  with_tool(() => {
    rows = [
      "{header.trim()},street,town,zip",
      "2027-01-10,李明,pay,6,20.00,\"Flat 2\n12 Elm St, will pay by check\",Salem,01970",
      `2027-01-10,1042,pay,6,20.00,"""","""",""""`,
      `2027-04-20,李明,cancel,,,"""","""",""""`,
    ]
    write_file("history.csv", rows.join("\n"))
    expect printed(in_july) == """
      As of 2027-07-31

      李明: canceled
        Delivered    4 issues in 4 mailings
                     January (2027-01-10) to April (2027-04-10)
        Remaining    0 issues
        Final issue  April (2027-04-10)
        Refund       6.66 for 2 issues, canceled on 2027-04-20
        Payment     Issues  Delivered  Remaining   Paid  Earned  Refunded  Owed
        2027-01-10       6          4          0  20.00   13.34      6.66  0.00

      1042: expired
        Delivered    6 issues in 6 mailings
                     January (2027-01-10) to June (2027-06-10)
        Remaining    0 issues
        Final issue  June (2027-06-10)
        Payment     Issues  Delivered  Remaining   Paid  Earned  Refunded  Owed
        2027-01-10       6          6          0  20.00   20.00      0.00  0.00

      """
  })
}

// Repeated payments and issues.

test "a payment that was pasted twice is a mistake, and isn't refunded twice" with scenarios {
  with_tool(() => {
    rows = """
      2027-01-10,Ann,pay,6,20.00
      2027-01-10,Bo,pay,6,20.00
      2027-01-10,Ann,pay,6,20.00
      2027-04-20,Ann,cancel,,
      """
    write_history(rows)
    expect run_with(in_july) == refusal(
      "history.csv:4: this payment repeats line 2, and a real second payment "
        + "needs something to tell it apart, such as a note or a check number"
    )
  })
}

test "two payments that differ only in their check numbers are both refunded" with scenarios {
  with_tool(() => {
    history = """
      date,subscriber,event,issues,amount,check
      2027-01-10,Ann,pay,6,20,101
      2027-01-10,Ann,pay,6,20,102
      2027-04-20,Ann,cancel,,,
      """
    write_file("history.csv", history)
    report = """
      As of 2027-07-31

      Ann: canceled
        Delivered    4 issues in 4 mailings
                     January (2027-01-10) to April (2027-04-10)
        Remaining    0 issues
        Final issue  April (2027-04-10)
        Refund       26.66 for 8 issues, canceled on 2027-04-20
        Payment     Issues  Delivered  Remaining   Paid  Earned  Refunded  Owed
        2027-01-10       6          4          0  20.00   13.34      6.66  0.00
        2027-01-10       6          0          0  20.00    0.00     20.00  0.00

      """
    expect printed(in_july) == report
  })
}

test "a postponed issue whose old line was kept is a mistake, and isn't charged twice"
    with scenarios {
  with_tool(() => {
    calendar = """
      date,issue,kind
      2027-01-10,January,single
      2027-02-17,FEBRUARY,single
      2027-03-10,March,single
      2027-02-10,February,single
      """
    write_file("calendar.csv", calendar)
    write_history("2027-01-10,Ann,pay,3,9.00\n")
    expect run_with("--as-of 2027-03-10") == refusal(
      "calendar.csv:3: the mailing just before this one, on line 5, has the " + "same name"
    )
  })
}

test "an issue's name may come back after another mailing" with scenarios {
  with_tool(() => {
    calendar = """
      date,issue,kind
      2027-03-10,Spring,single
      2028-03-10,Spring,single
      2027-09-10,Fall,single
      2028-09-10,Fall,single
      """
    write_file("calendar.csv", calendar)
    write_history("2027-03-10,Ann,pay,3,10.00\n")
    expect statements_on("2027-12-31") == """
      Ann: active
        Delivered    2 issues in 2 mailings
                     Spring (2027-03-10) to Fall (2027-09-10)
        Remaining    1 issue
        Final issue  Spring (2028-03-10)
        Payment     Issues  Delivered  Remaining   Paid  Earned  Refunded  Owed
        2027-03-10       3          2          1  10.00    6.67      0.00  3.33

      """
  })
}

// Stray quotes.

const joined_rows = "a quote here isn't closed until a later line, which looks like another row"

test "ditto marks under an address don't hide a cancellation" with scenarios {
  with_tool(() => {
    rows = """
      2027-01-10,Ann,pay,6,20.00,12 Elm St,Salem,01970
      2027-01-10,Bo,pay,6,20.00,",","
      2027-04-20,Ann,cancel,,,",","
      """
    write_file("history.csv", "{header.trim()},street,town,zip\n{rows}\n")
    expect run_with(in_july) == refusal("history.csv:3: {joined_rows}")
  })
}

test "ditto marks don't hide a row that lacks a comma from a ledger" with scenarios {
  with_tool(() => {
    rows = """
      2027-01-10,Ann,pay,6,20.00,by phone
      2027-01-10,Bo,pay,6,20.00,"
      2027-04-20,Ann, Cancel ,,"
      """
    write_file("history.csv", "{header.trim()},note\n{rows}\n")
    expect run_with("--as-of 2027-07-31 --ledger-from 2027-01-01")
      == refusal("history.csv:3: {joined_rows}")
  })
}

test "ditto marks don't hide a mailing whose date is mistyped" with scenarios {
  with_tool(() => {
    rows = """
      2027-01-10,January,single,
      2027-02-10,February,single,"
      2027-3-10,March,single,"
      2027-04-10,April,single,
      """
    write_file("calendar.csv", "date,issue,kind,note\n{rows}\n")
    expect run_with(in_july) == refusal("calendar.csv:3: {joined_rows}")
  })
}

test "ditto marks don't hide a row whose event is misspelled" with scenarios {
  with_tool(() => {
    rows = """
      2027-01-10,Ann,pay,6,20.00,"
      2027-04-20,Ann,cancle,,,"
      """
    write_file("history.csv", "{header.trim()},note\n{rows}\n")
    expect run_with(in_july) == refusal("history.csv:2: {joined_rows}")
  })
}

test "a ditto mark in the header doesn't hide a row whose date is mistyped" with scenarios {
  with_tool(() => {
    rows = """
      1/10/2027,Ann,pay,6,20.00,"
      2027-01-10,Bo,pay,6,20.00,
      """
    write_file("history.csv", "{header.trim()},\"\n{rows}\n")
    expect run_with(in_july) == refusal("history.csv:1: {joined_rows}")
  })
}
