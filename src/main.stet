// The command that drives the library. It's the only module that reads or prints.
import cli
import io
import system
import zone { Zone }
import ./bills
import ./calendar { Month }
import ./input
import ./ledger
import ./local_times
import ./records { Records }
import ./report
import ./timeline { Clash }

type ChosenMonth = Month where 1900 <= it.year <= 2199, "must be in the years 1900 to 2199"

// Bills research groups for wind tunnel time.
data Options {
  file: cli.FileOrDash,  // the records as JSON, or - for standard input
  timeline: Bool,        // show who is charged for each stretch of time, in place of the bills
  month: ChosenMonth?,   // cover just this month
}

Options is cli.Cli { file as "FILE", month as "--month YYYY-MM" }

// Exits with 1 if the records can't be billed, and with 2 for a wrong option or
// a failed read or write.
fn main() -> u8 {
  options = cli.read<Options>("tunnel-bills") catch e { return cli.report(e) }
  source = io.reader_or_stdin(options.file.path()).read_all() catch e {
    return io.report(2, "tunnel-bills: {e}")
  }

  found = input.read(source) catch e {
    return refuse(if e.path.is_empty() { "the records {e.reason}" } else { "{e.path}: {e.reason}" })
  }

  output = render(found, options.timeline, options.month) catch e {
    return refuse(match e {
      Clash(clash) => clash_message(clash, found.calendar.zone)
      bills.TooLarge(bill) => "the bill for {bill.group} is too large to add up"
    })
  }

  io.with_stdout(add => add(output)) catch e { return io.report(2, "tunnel-bills: {e}") }
  0
}

fn render(found: Records, is_timeline: Bool, chosen: Month?) -> Text {
  if is_timeline {
    stretches = if chosen is some(month) { found.stretches_in(month) } else { found.stretches() }
    return report.timeline_text(stretches, found.calendar.zone)
  }

  month = chosen else return report.bills_text(bills.of(found))
  report.month_text(month, ledger.of(found).bills(month))
}

fn clash_message(clash: Clash, clocks: Zone) -> Text {
  problem = match clash.kind {
    :both_hold => "both have the tunnel reserved"
    :both_occupy => "are both in the tunnel"
  }

  "{clash.groups.0} and {clash.groups.1} {problem} at {local_times.text(clash.at, clocks)}"
}

fn refuse(message: Str) -> u8 {
  io.report(1, "tunnel-bills: {system.unquoted_line(message)}")
}
