// These tests run the real main on a simulated machine. Those in command/ use the helpers here, and
// have a file for each subject.
import server/scenarios { CommandResult, run_command }
import ./helpers { example, month_named }

const example_bills: [u8] = embed "../examples/march.bills.txt"
const example_timeline: [u8] = embed "../examples/march.timeline.txt"
const example_fees = `{"notice_under": 2, "percent": 100}, {"notice_under": 10, "percent": 50}`

pub fn with_tool(scene: fn()) { scenarios.run(main, autostart: false, files: [], scene) }

// The example's settings, with other records.
pub fn file_with(records: Str, fees: Str = example_fees) -> Text {
  (settings, _) = example.utf8_lossy().cut_text(`"cancellation_fees"`)
  "{settings}\"cancellation_fees\": [{fees}]}, {records}}"
}

pub fn run_records(records: Str, fees: Str = example_fees) -> CommandResult {
  run_command("-", input: file_with(records, fees))
}

// Runs the example, with `before` changed to `after`.
pub fn run_changed(before: Str, after: Str) -> CommandResult {
  run_command("-", input: example.replace(before, after))
}

pub fn run_billed(options: Str, today: Str, billed: Str) -> CommandResult {
  scenarios.write_file("records.json", today)
  scenarios.write_file("old.json", billed)
  run_command("{options} --billed old.json records.json")
}

// Runs records at a facility that's staffed only on Saturday nights.
fn run_night_shift(records: Str) -> CommandResult {
  file = file_with(records)
    .replace(`"mon", "tue", "wed", "thu", "fri"`, `"sat"`)
    .replace(`"08:00"`, `"22:00"`)
    .replace(`"18:00"`, `"06:00"`)
  run_command("-", input: file)
}

pub fn printed(output: [u8]) -> CommandResult { CommandResult { stdout: output.utf8_lossy() } }

pub fn refused(message: Str) -> CommandResult {
  CommandResult { exit_code: 1, stderr: "tunnel-bills: {message}\n" }
}

pub fn warning(length: Str, first: Str) -> Text {
  "tunnel-bills: warning: the fan ran for {length} with nobody in the tunnel, first at {first}\n"
}

// Expects a command line to be turned down, with exit code 2.
pub fn expect_wrong(command: Str, message: Str) {
  result = run_command(command, input: example)
  expect result.exit_code == 2 and result.stdout == ""
  expect result.stderr.contains(message)
}

test "the example is billed, from a file or from standard input" with scenarios {
  with_tool(() => {
    scenarios.write_file("march.json", example)
    expect run_command("march.json") == printed(example_bills)
    expect run_command("-", input: example) == printed(example_bills)
  })
}

test "the timeline shows where the bills come from" with scenarios {
  with_tool(() => {
    expect run_command("--timeline -", input: example) == printed(example_timeline)
  })
}

test "each line is rounded to the nearest cent, and half a cent up" with scenarios {
  records = `
    "reservations": [
      {"id": "R1", "group": "Airfoils", "from": "2027-03-01T08:00", "to": "2027-03-01T09:00"}
    ],
    "occupancy": [
      {"group": "Airfoils", "from": "2027-03-01T08:00", "to": "2027-03-01T08:08"}
    ],
    "fan_runs": [
      {"from": "2027-03-01T08:01", "to": "2027-03-01T08:08"}
    ]
    `
  expected = """
    Airfoils            Hours    Rate  Amount
      Setup, staffed     0:01    0.30    0.01
      Running, staffed   0:07  499.99   58.33
      Idle, staffed      0:52    0.29    0.25
      Total                             58.59

    """
  file = file_with(records)
    .replace(`200, "running": 500, "idle": 100`, `0.3, "running": 499.99, "idle": 0.29`)
  with_tool(() => { expect run_command("-", input: file) == printed(expected) })
}

test "an hour that the clocks repeat is billed, and a time in it needs an offset" with scenarios {
  records = `
    "reservations": [
      {"id": "R1", "group": "Airfoils", "from": "2027-10-30T20:00", "to": "2027-10-31T08:00"}
    ],
    "occupancy": [
      {"group": "Airfoils", "from": "2027-10-30T20:00", "to": "2027-10-31T08:00"}
    ]
    `
  expected = """
    Airfoils            Hours    Rate   Amount
      Setup, staffed     9:00  200.00  1800.00
      Setup, unstaffed   4:00   20.00    80.00
      Total                            1880.00

    """
  run = `"fan_runs": [{"from": "2027-10-31T01:00", "to": "2027-10-31T02:30"}]`
  reason = "happens twice, because the clocks go back, so add its offset, such as +01:00"
  with_tool(() => {
    expect run_night_shift(records) == printed(expected)
    expect run_night_shift("{records}, {run}") == refused("fan_runs[0].to: {reason}")
  })
}

test "a name can't add a line to a bill" with scenarios {
  with_tool(() => {
    expect run_changed("Cycling", `Cycling\nTotal`).stdout.lines().size
      == example_bills.utf8_lossy().lines().size
  })
}

test "damaged records are refused or billed, and never crash" (position: u16, new_byte: u8?) {
  var damaged = copy example
  at = Int(position) % damaged.size
  if new_byte is some(byte) { damaged[at] = byte } else { damaged.truncate(at) }
  found = input.read(damaged) catch _ { return }
  month: Month? = each(none, month_named("2027-03"))
  whole = found.stretches() catch Clash(_) { return }
  shown = if month is some(chosen) { found.stretches_in(chosen) } else { whole }
  _ = report.timeline_text(shown, found.calendar.zone)
  _ = match month {
    none => report.bills_text(bills.of(found))
    some(chosen) => report.month_text(chosen, ledger.of(found).bills(chosen))
  }
}

test "the help offers standard input once for each file, and never standard output" with scenarios {
  expected = """
    usage: tunnel-bills [options] FILE
    Bills research groups for wind tunnel time.
      FILE             the records as JSON, or - for standard input
      --timeline       show who is charged for each stretch of time, in place of the bills
      --month YYYY-MM  cover just this month
      --billed OLD     the records as last invoiced, for corrections, or - for standard input
      --csv            print the month's bills as CSV
      -h, --help

    """
  option = each("--help", "-h")
  with_tool(() => { expect run_command(option) == printed(expected) })
}

test "a missing file or a wrong option exits with 2" with scenarios {
  with_tool(() => {
    expect run_command("x")
      == CommandResult { exit_code: 2, stderr: "tunnel-bills: \"x\": no such file or folder\n" }
    expect run_command("--nonsense x").exit_code == 2
  })
}

test "a month that isn't YYYY-MM in the years 1900 to 2199 exits with 2" with scenarios {
  month =
    each("2027-3", "2027-00", "2027-13", "2027-03-01", "202703", "+027-03", "1899-12", "2200-01")
  with_tool(() => expect_wrong("--month {month} -", "tunnel-bills: --month"))
}

test "a month outside the years is refused in the same words as a time" with scenarios {
  reason = local_times.Problem.out_of_range.message
  with_tool(() => expect_wrong("--month 2200-01 -", "--month: {reason}"))
}

test "a wrong use of --billed, or a missing OLD, exits with 2" with scenarios {
  with_tool(() => {
    scenarios.write_file("old.json", example)
    expect_wrong("--billed old.json -", "--billed needs --month")
    expect_wrong("--month 2027-04 --timeline --billed old.json -", "can't go with --timeline")
    expect_wrong("--month 2027-04 --billed - -", "can't both be standard input")
    expect_wrong("--month 2027-04 --billed x -", `"x": no such file or folder`)
  })
}

test "a wrong use of --csv exits with 2" with scenarios {
  with_tool(() => {
    expect_wrong("--csv -", "--csv needs --month")
    expect_wrong("--month 2027-03 --timeline --csv -", "can't go with --timeline")
  })
}
