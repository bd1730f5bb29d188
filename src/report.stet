// Writes bills for people to read.
import unicode
import ./bills { Bill }
import ./rules { Cancellation, Reason, Use }

// One table for all of the bills, so that their columns line up.
pub fn bills_text(all: [Bill]) -> Text {
  var rows = List<List<Text>>()
  for bill in all {
    if not rows.is_empty() { rows.push([]) }
    rows.push([bill.group, "Hours", "Rate", "Amount"])
    for line in bill.charged {
      label = "  {use_label(line.use)}, {staffing_label(line.is_staffed)}"
      rows.push([label, hours(line.minutes), "{line.rate}", "{line.amount}"])
    }

    for line in bill.waived {
      rows.push(["  {reason_label(line.reason)}", hours(line.minutes), "", "free"])
    }

    rows.push(["  Total", "", "", "{bill.total}"])
  }

  unicode.format_table(rows, [:left, :right, :right, :right])
}

fn use_label(use: Use) -> Text {
  match use {
    :setup => "Setup"
    :running => "Running"
    :overrun_setup => "Overrun setup"
    :overrun_running => "Overrun running"
    :idle => "Idle"
    :canceled(cancellation) => "{with_notice(cancellation)}, {cancellation.percent}% fee"
  }
}

fn reason_label(reason: Reason) -> Text {
  match reason {
    :fault => "Lost to a facility fault"
    :displaced => "Displaced by another group"
    :canceled_in_time(cancellation) => with_notice(cancellation)
    :filled_again(cancellation) => "Canceled {cancellation.reservation}, filled again"
  }
}

fn with_notice(cancellation: Cancellation) -> Text {
  notice = cancellation.notice_days.with_noun("working day", "working days")
  "Canceled {cancellation.reservation}, {notice} ahead"
}

fn staffing_label(is_staffed: Bool) -> Str {
  if is_staffed { "staffed" } else { "unstaffed" }
}

fn hours(minutes: Int) -> Text { "{minutes / 60}:{(minutes % 60).zero_pad(2)}" }
