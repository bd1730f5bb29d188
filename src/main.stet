// The command that drives the library. It's the only module that reads or prints.
import cli
import io
import system
import zone { Zone }
import ./bills { Bill, TooLarge }
import ./calendar { Month }
import ./input
import ./ledger { Ledger }
import ./local_times { AllowedMonth }
import ./records { Records }
import ./report
import ./spans { Span, all_time }
import ./timeline { Clash, Stretch }

// Bills research groups for wind tunnel time.
data Options {
  file: cli.FileOrDash,  // the records as JSON, or - for standard input
  timeline: Bool,        // show who is charged for each stretch of time, in place of the bills
  month: AllowedMonth?,  // cover just this month
  // the records as last invoiced, for corrections, or - for standard input
  billed: cli.FileOrDash?,
  csv: Bool,  // print the month's bills as CSV
}
  where billed is none or (month is not none and not timeline),
    "--billed needs --month, and can't go with --timeline",
    not csv or (month is not none and not timeline),
    "--csv needs --month, and can't go with --timeline",
    not (file.text() == "-" and billed?.text() == "-"),
    "FILE and --billed can't both be standard input"

Options is cli.Cli {
  file as "FILE", month as "--month YYYY-MM", billed as "--billed OLD"
}

// What's wanted of today's records. It doesn't hold them, so they're freed before OLD is read.
type Content = bills(List<Bill>) | invoices(Month, Ledger) | timeline(List<Stretch>, Zone)

// What to print, and what to warn of on standard error.
type Output { text: Text, warning: Text? }

// Why a file's records can't be billed.
type Refusal { reason: Text }

// Exits with 1 if the records can't be billed, and with 2 for a wrong option or
// a failed read or write.
fn main() -> u8 {
  options = cli.read<Options>("tunnel-bills", prints_help: false) catch e {
    if e.reason is not :help { return cli.report(e) }
    print_help(e.help)
    return 0
  }

  output = render(options) catch e {
    return match e {
      Refusal(refusal) => io.report(1, "tunnel-bills: {system.unquoted_line(refusal.reason)}")
      io.Error(error) => io.report(2, "tunnel-bills: {error}")
    }
  }

  io.with_stdout(add => add(output.text)) catch e { return io.report(2, "tunnel-bills: {e}") }
  if output.warning is some(warning) { io.print_error("tunnel-bills: warning: {warning}") }
  0
}

// cli offers standard output for any option that takes a dash, but --billed is only read.
fn print_help(lines: [LogLine]) {
  for line in lines {
    Console.print("{line}".trim_suffix(" (- for standard input or output)"))
  }
}

fn render(options: Options) -> Output {
  // Today's file comes first, so that it's the one reported if both would be refused.
  (content, warning) = with_records(options.file, found => {
    (wanted, billed_time) = work_out(found, options)
    runs = if billed_time is some(period) { found.unattended_runs(period) } else { [] }
    (wanted, report.fan_warning(runs, found.calendar.zone))
  })

  text = match content {
    :bills(all) => report.bills_text(all)
    :invoices(month, today) => {
      all = month_bills(options, today, month)
      if options.csv { report.csv_text(month, all) } else { report.month_text(month, all) }
    }
    :timeline(stretches, clocks) => report.timeline_text(stretches, clocks)
  }

  Output { text, warning }
}

// Returns what the options ask for, and the time that it bills. A timeline bills none.
fn work_out(found: Records, options: Options) -> (Content, Span?) {
  clocks = found.calendar.zone
  match options.month {
    none if options.timeline => (:timeline(found.stretches(), clocks), none)
    none => (:bills(bills.of(found)), all_time)
    some(month) if options.timeline => (:timeline(found.stretches_in(month), clocks), none)
    some(month) => (:invoices(month, ledger.of(found)), found.calendar.span_of(month))
  }
}

fn month_bills(options: Options, today: Ledger, month: Month) -> List<Bill> {
  old_file = options.billed else return today.bills(month)
  billed = with_records(old_file, ledger.of) catch Refusal(refusal) {
    fail Refusal { reason: "{old_file.text()}: {refusal.reason}" }
  }

  today.corrected_bills(month, billed) catch e { fail too_large(e) }
}

// Reads a file's records for `work`, and words whatever is wrong with them as a Refusal.
fn with_records<T: Owned>(file: cli.FileOrDash, work: fn(Records) -> T fails Clash | TooLarge) -> T
    fails Refusal | io.Error {
  source = io.reader_or_stdin(file.path()).read_all()
  found = input.read(source) catch e {
    subject = if e.path.is_empty() { "the records" } else { "{e.path}:" }
    fail Refusal { reason: "{subject} {e.reason}" }
  }

  work(found) catch e {
    fail match e {
      Clash(clash) => Refusal { reason: clash_message(clash, found.calendar.zone) }
      TooLarge(bill) => too_large(bill)
    }
  }
}

fn too_large(bill: TooLarge) -> Refusal {
  Refusal { reason: "the bill for {bill.group} is too large to add up" }
}

fn clash_message(clash: Clash, clocks: Zone) -> Text {
  problem = match clash.kind {
    :both_hold => "both have the tunnel reserved"
    :both_occupy => "are both in the tunnel"
  }

  "{clash.groups.0} and {clash.groups.1} {problem} at {local_times.text(clash.at, clocks)}"
}
