import tzdata
import ./helpers { clock, hours, march, month_named, office, utc, utc_span }

fn daily(zone_name: Str, opens: Str, closes: Str) -> Calendar {
  Calendar {
    ..office(zone_name),
    working_days: copy Weekday.all[..],
    opens: clock(opens),
    closes: clock(closes),
  }
}

test "nights, weekends and holidays aren't staffed" {
  expect office().staffed(Span { from: march(25, 12), to: march(29, 9) })
    == [hours(25, 12, 18), hours(29, 8, 9)]
  expect office().staffed(hours(1, 18, 32)).is_empty()
}

test "staffed hours follow the local clocks when they change" {
  expect office("Europe/Berlin").staffed(Span { from: march(25, 0), to: march(30, 0) })
    == [hours(25, 7, 17), hours(29, 6, 16)]
}

test "a night shift belongs to the day on which it opens" {
  nights = Calendar { ..office(), opens: clock("22:00"), closes: clock("06:00") }
  expect nights.staffed(Span { from: march(6, 1), to: march(8, 23) })
    == [hours(6, 1, 6), hours(8, 22, 23)]
}

test "a shift round the clock has 23 or 25 hours when the clocks change" {
  always = daily("Europe/Berlin", "00:00", "00:00")
  spring = utc_span("2027-03-27T23:00", "2027-03-28T22:00")
  autumn = utc_span("2027-10-30T22:00", "2027-10-31T23:00")
  expect always.staffed(spring) == [spring]
  expect always.staffed(autumn) == [autumn]
}

test "a shift opens when the clocks first reach its time" {
  early = daily("Europe/Berlin", "02:30", "04:00")
  expect early.staffed(hours(28, 0, 12)) == [hours(28, 1, 2)]
  expect early.staffed(utc_span("2027-10-31T00:00", "2027-10-31T12:00"))
    == [utc_span("2027-10-31T00:30", "2027-10-31T03:00")]
  expect daily("Europe/Berlin", "02:10", "02:50").staffed(hours(28, 0, 12)).is_empty()
}

test "notice counts only whole working days" {
  expect office().notice_days(march(1, 8), march(8, 8)) == 5
  expect office().notice_days(march(1, 8) + 1, march(8, 8)) == 4
  expect office().notice_days(march(5, 7), march(5, 18)) == 1
  expect office().notice_days(march(5, 7), march(5, 18) - 1) == 0
  expect office().notice_days(march(5, 17), march(8, 8)) == 0
  expect office().notice_days(march(25, 7), march(29, 8)) == 1
}

test "notice goes up as each whole shift closes" {
  expect office().notice_steps(march(24, 9), march(30, 18))
    == [march(25, 18), march(29, 18), march(30, 18)]
  expect office().notice_steps(march(24, 8), march(25, 18) - 1) == [march(24, 18)]
}

test "canceling at or after the start gives no notice" {
  expect office().notice_days(march(each(1, 9), 8), march(1, 8)) == 0
}

test "the first and last minutes have a calendar" {
  always = daily(each("Pacific/Kiritimati", "America/Anchorage"), "00:00", "00:00")
  day = each(
    utc_span("0001-01-01T00:00", "0001-01-02T00:00"),
    utc_span("9998-12-31T00:00", "9999-01-01T00:00"),
  )
  expect always.staffed(day).sum(shift => shift.minutes()) == 1440
}

// No real zone does this, but a caller can build one.
test "a shift is found however far the clocks go back after it" {
  back = (spans.moment(march(3, 20)), zone.Offset { seconds: -3 * 86_400, name: "late" })
  clocks = zone.Zone.from_changes(zone.Offset { seconds: 0, name: "UTC" }, [back])
  calendar = Calendar { ..office(), zone: clocks }
  expect calendar.staffed(hours(3, 0, 21)) == [hours(3, 8, 18)]
  expect calendar.notice_days(march(1, 0), march(3, 19)) == 3
  expect calendar.notice_days(march(1, 0), march(3, 21)) == 3
}

test "in every zone, a time that's skipped is reached as the clocks change" {
  end = spans.moment(utc("2100-01-01T00:00"))
  var skips = 0
  for name in tzdata.names() {
    calendar = office(name)
    var change = spans.moment(utc("1800-01-01T00:00"))
    while calendar.zone.next_change(change) is some(next) and next < end {
      change = next
      first = calendar.zone.to_local(change - 1s).plus(1s) else panic("not a time")
      last = calendar.zone.to_local(change).plus(-1s) else panic("not a time")
      if first.date.at(first.time) > last.date.at(last.time) { continue }
      skips += 1
      for wall in [first, last] {
        expect calendar.first_minute_at(wall.date, wall.time) == change.seconds().ceil_div(60)
      }
    }
  }

  expect skips > 10_000
}

test "a month follows the local clocks" {
  expect office("Europe/Berlin").span_of(month_named("2027-03"))
    == utc_span("2027-02-28T23:00", "2027-03-31T22:00")
  expect office("Pacific/Kiritimati").span_of(month_named("2199-12"))
    == utc_span("2199-11-30T10:00", "2199-12-31T10:00")
}

test "a month starts when the clocks first reach its first day" {
  (name, month, start) = each(
    ("America/Havana", "2020-11", "2020-11-01T04:00"),    // Midnight happens twice.
    ("America/St_Johns", "2009-11", "2009-11-01T02:30"),  // At 00:01 it's October again.
    ("America/Asuncion", "2023-10", "2023-10-01T04:00"),  // Midnight is skipped.
    ("Africa/Monrovia", "1970-02", "1970-02-01T00:45"),   // Midnight is at 00:44:30.
  )
  expect office(name).span_of(month_named(month))?.from == utc(start)
}

test "the months around a period have each of its minutes once" (from: Minute, length: u16) {
  calendar = office(each("Pacific/Kiritimati", "America/Anchorage", "America/St_Johns"))
  start = each(from, first_minute, all_time.to - 1)
  period = all_time.part(start, start + 1 + Int(length)) else return
  parts = months_around(period)
    .filter_map(month => { (try calendar.span_of(month)).part(period.from, period.to) })

  expect parts.map(part => part.from) + [period.to] == [period.from] + parts.map(part => part.to)
}

test "a month outside the range of minutes has none" {
  expect office().span_of(month_named(each("0000-01", "9999-02", "9999-12"))) is none
}
