// Writes bills and timelines for people to read, and bills as CSV for accounts.
import unicode
import zone { Zone }
import ./bills { Bill, ChargedLine, Correction }
import ./calendar { Month }
import ./local_times
import ./rules { Cancellation, Reason, Scene, Use }
import ./spans { Span }
import ./tariff { Money }
import ./timeline { Stretch }

// One table for all of the bills, so that their columns line up.
pub fn bills_text(all: [Bill]) -> Text {
  var rows = List<List<Text>>()
  for bill in all {
    if not rows.is_empty() { rows.push([]) }
    rows.push([bill.group, "Hours", "Rate", "Amount"])
    for line in bill.charged {
      label = "  {charged_label(line)}"
      rows.push([label, hours(line.minutes), "{line.rate}", "{line.amount}"])
    }

    for line in bill.waived {
      rows.push(["  {reason_label(line.reason)}", hours(line.minutes), "", "free"])
    }

    for line in bill.corrections {
      rows.push(["  {correction_label(line)}", "", "", "{line.amount}"])
    }

    rows.push(["  Total", "", "", "{bill.total}"])
  }

  unicode.format_table(rows, [:left, :right, :right, :right])
}

pub fn month_text(month: Month, all: [Bill]) -> Text {
  heading = "Bills for {month}\n"
  if all.is_empty() { heading } else { "{heading}\n{bills_text(all)}" }
}

pub fn csv_text(month: Month, all: [Bill]) -> Text {
  var text = "month,group,item,minutes,rate,amount\n"
  for bill in all {
    group = csv_field(bill.group)
    for row in csv_rows(bill) {
      text.add("{month},{group},{csv_field(row.item)},{row.minutes},{row.rate},{row.amount}\n")
    }
  }

  text
}

data CsvRow { item: Text, minutes: Text = "", rate: Text = "", amount: Money }

fn csv_rows(bill: Bill) -> List<CsvRow> {
  claim result.sum(row => row.amount) == bill.total

  charged = bill.charged.map(line => CsvRow {
    item: charged_label(line),
    minutes: "{line.minutes}",
    rate: "{line.rate}",
    amount: line.amount,
  })

  charged
    + bill.corrections.map(line => CsvRow { item: correction_label(line), amount: line.amount })
}

// The csv library would also quote a name that starts with a byte-order mark, and accounts wants
// only these quoted.
const needs_quotes = ascii_set(",\"\r\n")

fn csv_field(text: Str) -> Text {
  if text.find_in(needs_quotes) is none { text } else { `"` + text.replace(`"`, `""`) + `"` }
}

// Shows when each line of the bills arose, so that a group can check its own.
pub fn timeline_text(stretches: [Stretch], clocks: Zone) -> Text {
  var rows: List<List<Text>> = [["From", "To", "Hours", "Staffing", "Group", "What"]]
  for stretch in stretches {
    happenings = happenings_in(stretch.scene)
    if happenings.is_empty() { continue }
    when: List<Text> = [
      local_times.text(stretch.span.from, clocks),
      local_times.text(stretch.span.to, clocks),
      hours(stretch.span.minutes()),
      staffing_label(stretch.scene.is_staffed),
    ]

    for i, (group, what) in happenings {
      rows.push((if i == 0 { when } else { when.map(_ => Text()) }) + [group, what])
    }
  }

  unicode.format_table(rows, [:left, :left, :right])
}

// Returns pairs of a group and a label, with the charge first.
fn happenings_in(scene: Scene) -> List<(Text, Text)> {
  var found = List<(Text, Text)>()
  if scene.charge() is some(charge) { found.push((charge.group, use_label(charge.use))) }
  for waiver in scene.waivers() {
    found.push((waiver.group, "{reason_label(waiver.reason)} (free)"))
  }

  // This may be the facility's own run, or a sign that an occupancy record is missing.
  if scene.is_fan_on and scene.occupant is none {
    found.push(("", "Fan on with nobody in the tunnel"))
  }

  found
}

// Words the warning for the runs, in order, that nobody was in the tunnel for, if there are any.
pub fn fan_warning(runs: [Span], clocks: Zone) -> Text? {
  first = local_times.text((try runs.first()).from, clocks)
  length = hours(runs.sum(run => run.minutes()))
  "the fan ran for {length} with nobody in the tunnel, first at {first}"
}

fn charged_label(line: ChargedLine) -> Text {
  "{use_label(line.use)}, {staffing_label(line.is_staffed)}"
}

fn use_label(use: Use) -> Text {
  match use {
    :setup => "Setup"
    :running => "Running"
    :overrun_setup => "Overrun setup"
    :overrun_running => "Overrun running"
    :idle => "Idle"
    :changeover => "Changeover"
    :canceled(cancellation) => "{with_notice(cancellation)}, {cancellation.percent}% fee"
  }
}

fn reason_label(reason: Reason) -> Text {
  match reason {
    :fault => "Lost to a facility fault"
    :displaced => "Displaced by another group"
    :canceled_in_time(cancellation) => with_notice(cancellation)
    :filled_again(id) => "Canceled {id}, filled again"
    :other_fee_charged(id) => "Canceled {id}, paid for by another cancellation"
  }
}

fn correction_label(line: Correction) -> Text { "Correction for {line.month}" }

fn with_notice(cancellation: Cancellation) -> Text {
  notice = cancellation.notice_days.with_noun("working day", "working days")
  "Canceled {cancellation.reservation}, {notice} ahead"
}

fn staffing_label(is_staffed: Bool) -> Str {
  if is_staffed { "staffed" } else { "unstaffed" }
}

fn hours(minutes: Int) -> Text { "{minutes / 60}:{(minutes % 60).zero_pad(2)}" }
