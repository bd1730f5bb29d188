// Reads the printed tables back, as a group would when it checks its bill.
import csv
import random
import time
import ./helpers { cells, march, minutes_in, read_timeline }
import ./ledger
import ./spans
import ./worlds { draw_revision, draw_world }

// A line of a printed bill. A free one ends in "(free)", as it does in the timeline.
data Printed { group: Text, label: Text, minutes: Int, prices: List<Text> }

fn read_bills(text: Str) -> List<Printed> {
  var lines = List<Printed>(), group = ""
  for row in text.lines() {
    match cells(row) {
      [] => {}
      [name, "Hours", "Rate", "Amount"] => group = name
      [label, amount] => lines.push(Printed { group, label, minutes: 0, prices: [amount] })
      [label, length, "free"] => lines.push(Printed {
        group,
        label: "{label} (free)",
        minutes: minutes_in(length),
        prices: [],
      })
      [label, length, rate, amount] =>
        lines.push(Printed { group, label, minutes: minutes_in(length), prices: [rate, amount] })
      else => panic("not a row of a bill")
    }
  }

  lines
}

// Returns the minutes that the timeline shows for each group and label.
fn add_up_timeline(text: Str, clocks: Zone) -> Map<(Text, Text), Int> {
  var sums = Map<(Text, Text), Int>(), end = Int.min_value()
  for stretch in read_timeline(text) {
    start = local_times.read(stretch.from, clocks)
    expect start >= end
    end = local_times.read(stretch.to, clocks)
    expect stretch.minutes == end - start
    expect stretch.lines.count(((_, what)) => not what.ends_with("(free)")) <= 1
    for (group, what) in stretch.lines {
      label = if what.ends_with("(free)") { what } else { "{what}, {stretch.staffing}" }
      sums.get_or_insert((group, label), 0) += stretch.minutes
    }
  }

  sums
}

test "the timeline adds up to the printed bills, line by line" (seed: u64) {
  records = draw_world(seed).records()
  clocks = records.calendar.zone
  lines = read_bills(bills_text(bills.of(records))).filter(line => line.label != "Total")
  billed = Map.of(lines, line => ((line.group, line.label), line.minutes))
  expect billed.size == lines.size
  expect add_up_timeline(timeline_text(records.stretches(), clocks), clocks) == billed
}

fn printed_lines(bill: Bill) -> List<Printed> {
  group = bill.group
  charged = bill.charged.map(line => Printed {
    group,
    label: use_label(line.use) + if line.is_staffed { ", staffed" } else { ", unstaffed" },
    minutes: line.minutes,
    prices: ["{line.rate}", "{line.amount}"],
  })

  waived = bill.waived.map(line => {
    Printed {
      group,
      label: "{reason_label(line.reason)} (free)",
      minutes: line.minutes,
      prices: [],
    }
  })

  charged + waived + [Printed { group, label: "Total", minutes: 0, prices: ["{bill.total}"] }]
}

test "the printed bills have every line, rate, amount and total" (seed: u64) {
  all = bills.of(draw_world(seed).records())
  expect read_bills(bills_text(all)) == all.flat_map(bill => printed_lines(bill))
}

// The example's bills have the other labels.
test "a free cancellation shows its notice, or that another one pays" {
  early = Cancellation {
    reservation: "R1",
    group: "a",
    at: march(1, 0),
    notice_days: 1,
    percent: 0,
  }

  expect reason_label(:canceled_in_time(early)) == "Canceled R1, 1 working day ahead"
  expect reason_label(:other_fee_charged("R1")) == "Canceled R1, paid for by another cancellation"
}

fn read_csv(text: Str, chosen: Month) -> List<Printed> {
  csv.rows(text, ',')[1..].map(row => {
    [month, group, label, minutes, rate, amount] = row else panic("not a row for accounts")
    expect month == "{chosen}"
    if minutes == "" and rate == "" {
      return Printed { group, label, minutes: 0, prices: [amount] }
    }

    Printed {
      group,
      label,
      minutes: minutes.to_int() else panic("not whole"),
      prices: [rate, amount],
    }
  })
}

fn Printed.amount(self) -> Money {
  Money.read(@prices[@prices.size - 1]) else panic("not money")
}

test "the CSV has the printed lines that aren't free, and adds up to the printed totals" (
  seed: u64,
) {
  var rng = random.stream(seed, 2)
  world = draw_world(seed)
  month = time.date(spans.moment(world.middle + each(2, 40) * worlds.day)).year_month()
  billed = ledger.of(draw_revision(edit rng, world).records())
  all = ledger.of(world.records()).corrected_bills(month, billed)
  lines = read_bills(bills_text(all))
  rows = read_csv(csv_text(month, all), month)
  expect rows == lines.filter(line => line.label != "Total" and not line.prices.is_empty())
  for total in lines.filter(line => line.label == "Total") {
    expect rows.filter(row => row.group == total.group).sum(row => row.amount()) == total.amount()
  }
}

test csv_field {
  " a;\tb' "  => " a;\tb' "
  "\u{feff}a" => "\u{feff}a"
  "a,b"       => `"a,b"`
  `5" fan`    => `"5"" fan"`
  "a\nb"      => "\"a\nb\""
  "a\rb"      => "\"a\rb\""
}
