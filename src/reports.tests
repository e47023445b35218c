// Compares whole reports with the slow, plain model.
import ./calendars
import ./histories
import ./models { model_mistakes, model_statements, with_calendar_cut, without_senseless_lines }
import ./samples { Sample, SmallSample }

fn real_report(sample: Sample, as_of: Int) -> Text {
  calendar = calendars.parse(sample.calendar_file())
  report(calendar, histories.parse(sample.history_file()), sample.date(as_of))
}

// Leaves out the heading, and the spaces that line up the columns.
fn statements_in(text: Str) -> List<Text> {
  blocks = text.lines().split_where(line => line.is_empty()).map(block => {
    block.map(line => line.words().list().join(" ") + "\n").join("")
  })

  copy blocks[1..]
}

fn expect_model_report(drawn: Sample, as_of: Int) {
  sample = without_senseless_lines(drawn)
  expect statements_in(real_report(sample, as_of)) == model_statements(sample, as_of)
}

test "the report matches the model over two weeks" (drawn: SmallSample, as_of: samples.SmallDay) {
  expect_model_report(drawn.sample(), as_of)
}

test "the report matches the model over several years" (seed: u64, as_of: samples.LongDay) {
  expect_model_report(samples.long_sample(seed), as_of)
}

fn expect_model_mistakes(sample: Sample, as_of: Int) {
  var reported = List<Int>()
  _ = real_report(sample, as_of) catch found { reported = found.all.map(mistake => mistake.line) }

  expect reported == model_mistakes(sample)
}

test "each subscriber's first senseless line is reported" (
  drawn: SmallSample,
  as_of: samples.SmallDay,
) {
  expect_model_mistakes(drawn.sample(), as_of)
}

test "a senseless line is reported wherever it falls in several years" (
  seed: u64,
  as_of: samples.LongDay,
) {
  expect_model_mistakes(samples.long_sample(seed), as_of)
}

// The tests below compare the program's reports with each other, so they'd catch a mistake in the
// forecast even if the model had it too.

// The rest of the line that begins with `label`.
fn row(statement: Str, label: Str) -> Text {
  statement.lines().filter_map(line => line.strip_prefix("{label} ")).join("\n")
}

// The last mailing that a statement lists as delivered, or "none".
fn last_delivered(statement: Str) -> Text {
  run = statement.lines().last_where(line => line.starts_with("No.")) else return "none"
  run.cut_text(" to ").1 else run
}

fn names_final_issue(statement: Str) -> Bool {
  final = row(statement, "Final issue")
  final == "none" or final.starts_with("No.")
}

// Whatever any day's report says of the final issue, the last day's report has to bear out.
fn expect_forecasts_come_true(sample: Sample) {
  endings = statements_in(real_report(sample, sample.last_day()))
  for as_of in 1..=sample.last_day() {
    for at, statement in statements_in(real_report(sample, as_of)) {
      final = row(statement, "Final issue")
      status = endings[at].lines()[0].cut_text(": ").1 else ""
      remaining = row(endings[at], "Remaining")
      if names_final_issue(statement) {
        expect last_delivered(endings[at]) == final and remaining == "0 issues"
      } else if final == "unknown until the pause ends" {
        expect status == "paused" and remaining != "0 issues"
      } else if final == "unknown until the calendar reaches the pause" {
        expect status == "paused" and remaining != "0 issues"
        expect row(statement, "Booked").contains("pause")
      } else if final == "unknown until the calendar reaches the cancellation" {
        expect (remaining == "0 issues" or status == "active") and row(endings[at], "Refund") != ""
        expect row(statement, "Booked").contains("cancel")
      } else {
        expect status == "active" and final == "{remaining} past the end of the calendar"
      }
    }
  }
}

test "each day's final issue is the last one delivered, over two weeks" (drawn: SmallSample) {
  expect_forecasts_come_true(without_senseless_lines(drawn.sample()))
}

test "each day's final issue is the last one delivered, over several years" (seed: u64) {
  expect_forecasts_come_true(without_senseless_lines(samples.long_sample(seed)))
}

// The number that begins a text such as "3 issues in 2 mailings".
fn issues_in(text: Str) -> Int {
  text.cut(' ').0.replace(",", "").to_int() else panic("it begins with a number")
}

// Unless a final issue says that it waits for the calendar, it isn't a guess. So it's still true
// when more mailings are planned.
fn expect_forecasts_outlast_calendar(sample: Sample) {
  endings = statements_in(real_report(sample, sample.last_day()))
  for calendar_end in sample.mailing_days() {
    shorter = Sample { ..sample, slots: sample.slots[..calendar_end] }
    for at, statement in statements_in(real_report(shorter, calendar_end)) {
      final = row(statement, "Final issue")
      if names_final_issue(statement) {
        expect last_delivered(endings[at]) == final
      } else if final == "unknown until the pause ends" {
        expect row(endings[at], "Final issue") == final
      } else if not final.starts_with("unknown until the calendar reaches ") {
        sent_since =
          issues_in(row(endings[at], "Delivered")) - issues_in(row(statement, "Delivered"))
        expect sent_since + issues_in(row(endings[at], "Remaining")) == issues_in(final)
      }
    }
  }
}

test "a longer calendar bears out the final issue, over two weeks" (drawn: SmallSample) {
  expect_forecasts_outlast_calendar(without_senseless_lines(drawn.sample()))
}

test "a longer calendar bears out the final issue, over several years" (seed: u64) {
  expect_forecasts_outlast_calendar(without_senseless_lines(samples.long_sample(seed)))
}

// The statements without their forecasts, which look past the report's day.
fn figures_in(text: Str) -> List<Text> {
  statements_in(text).map(statement => {
    statement.lines().filter(line => not line.starts_with("Final issue")).join("\n")
  })
}

fn expect_short_calendar_is_noticed(sample: Sample, first: Int, last: Int, as_of: Int) {
  short = with_calendar_cut(sample, first, last)
  text = real_report(short, as_of)
  has_warning = text.contains("nothing counts as mailed")
  expect has_warning or figures_in(text) == figures_in(real_report(sample, as_of))

  days = short.mailing_days()
  is_covered =
    days.any(day => day >= as_of) and sample.lines.all(line => days.any(day => day <= line.day))
  expect has_warning == not is_covered
}

test "a calendar that's cut short changes no figure without a warning, over two weeks" (
  drawn: SmallSample,
  first: samples.SmallDay,
  last: samples.SmallDay,
  as_of: samples.SmallDay,
) {
  expect_short_calendar_is_noticed(without_senseless_lines(drawn.sample()), first, last, as_of)
}

test "a calendar that's cut short changes no figure without a warning, over several years" (
  seed: u64,
  first: samples.LongDay,
  last: samples.LongDay,
  as_of: samples.LongDay,
) {
  sample = without_senseless_lines(samples.long_sample(seed))
  expect_short_calendar_is_noticed(sample, first, last, as_of)
}

// Each Refund line in the last day's report, and whether an assumption is directly under it.
fn refunds_in(sample: Sample) -> List<(Text, Bool)> {
  text = statements_in(real_report(sample, sample.last_day())).join("")
  lines = text.lines()
  var refunds = List<(Text, Bool)>()
  for at, line in lines {
    if line.starts_with("Refund ") { refunds.push((line, lines[at + 1].starts_with("assumes "))) }
  }

  refunds
}

fn expect_plain_refunds_are_final(sample: Sample, one_end: Int, other_end: Int) {
  short = with_calendar_cut(sample, min(one_end, other_end), max(one_end, other_end))
  told = refunds_in(short)
  actual = refunds_in(sample)
  expect told.size == actual.size
  for at, (refund, has_assumption) in told { expect has_assumption or refund == actual[at].0 }
}

test "a refund that assumes nothing is the same with a longer calendar, over two weeks" (
  drawn: SmallSample,
  one_end: samples.SmallDay,
  other_end: samples.SmallDay,
) {
  expect_plain_refunds_are_final(without_senseless_lines(drawn.sample()), one_end, other_end)
}

test "a refund that assumes nothing is the same with a longer calendar, over several years" (
  seed: u64,
  one_end: samples.LongDay,
  other_end: samples.LongDay,
) {
  sample = without_senseless_lines(samples.long_sample(seed))
  expect_plain_refunds_are_final(sample, one_end, other_end)
}
