// What the tests share. 1 March 2027 is a Monday.
import time
import tzdata
import ./calendar { Calendar, Month }
import ./spans { Minute, Span }
import ./tariff { FeeTier, Rates, Tariff }

// Reads a time in UTC, such as "2027-03-01T08:00".
pub fn utc(text: Str) -> Minute {
  moment = time.parse("{text}:00Z") else panic("not a time")
  moment.seconds() / 60
}

pub fn utc_span(from: Str, to: Str) -> Span { Span { from: utc(from), to: utc(to) } }

// The start of an hour on a day of March 2027, in UTC.
pub fn march(day: Int, hour: Int) -> Minute {
  utc("2027-03-01T00:00") + (day - 1) * 1440 + hour * 60
}

pub fn hours(day: Int, from: Int, to: Int) -> Span {
  Span { from: march(day, from), to: march(day, to) }
}

pub fn month_named(text: Str) -> Month { Month.parse(text) else panic("not a month") }

pub fn clock(text: Str) -> time.TimeOfDay { time.TimeOfDay.parse(text) else panic("not a time") }

// Staffed from Monday to Friday, 08:00 to 18:00. Friday 26 March 2027 is a holiday.
pub fn office(zone_name: Str = "UTC") -> Calendar {
  Calendar {
    zone: tzdata.load(zone_name) else panic("not a zone"),
    working_days: [:mon, :tue, :wed, :thu, :fri],
    holidays: Set.of([time.Date { year: 2027, month: 3, day: 26 }]),
    opens: clock("08:00"),
    closes: clock("18:00"),
  }
}

// The fee is 100% with under two days of notice, and 50% with under five.
pub fn sample_tariff() -> Tariff {
  Tariff {
    staffed: Rates { setup: 200.00, running: 500.00, idle: 100.00 },
    unstaffed: Rates { setup: 80.00, running: 350.00, idle: 10.00 },
    cancellation_fees: [
      FeeTier { notice_under: 5, percent: 50 },
      FeeTier { notice_under: 2, percent: 100 },
    ],
  }
}

pub const example: [u8] = embed "../examples/march.json"

// Adds a changeover to a file's tariff. Its length is written as given, so it may be a wrong one.
pub fn with_changeover(file: [u8], minutes: Str) -> Text {
  field = `"cancellation_fees"`
  file.utf8_lossy().replace(field, "\"changeover_minutes\": {minutes}, {field}")
}

// Splits a row of a printed table.
pub fn cells(row: Str) -> List<Text> {
  row.split_text("  ").filter(cell => not cell.is_blank()).map(cell => Text(cell.trim()))
}

pub fn minutes_in(cell: Str) -> Int {
  (whole, some(part)) = cell.cut(':') else panic("not hours and minutes")
  expect part.size == 2 and part < "60"
  (whole.to_int() else panic("not hours")) * 60 + (part.to_int() else panic("not minutes"))
}

// One stretch of a printed timeline. Each of its lines is a group and a label.
pub data PrintedStretch {
  from: Text,
  to: Text,
  minutes: Int,
  staffing: Text,
  lines: List<(Text, Text)> = [],
  is_unattended: Bool = false,
}

pub fn read_timeline(text: Str) -> List<PrintedStretch> {
  var stretches = List<PrintedStretch>()
  for row in text.lines()[1..] {
    var rest = cells(row)
    if not row.starts_with(" ") {
      [from, to, length, staffing, ..] = rest else panic("not the start of a stretch")
      stretches.push(PrintedStretch { from, to, minutes: minutes_in(length), staffing })
      rest.remove_range(0, 4)
    }

    edit stretch = stretches[stretches.size - 1]
    match rest {
      ["Fan on with nobody in the tunnel"] => stretch.is_unattended = true
      [group, label] => stretch.lines.push((group, label))
      else => panic("not a row of a timeline")
    }
  }

  stretches
}
