import random
import time
import ./helpers { hours, month_named, office, sample_tariff, utc_span }
import ./records { Occupancy }
import ./spans { all_time }
import ./worlds { draw_revision, draw_world }

// A group is in the tunnel, at 200.00 an hour from 08:00 to 18:00 on a weekday, and else at 80.00.
fn stay(group: Text, from: Str, to: Str) -> Occupancy {
  Occupancy { group, span: utc_span(from, to) }
}

fn records_of(occupancy: List<Occupancy>, zone_name: Str = "UTC") -> Records {
  Records { calendar: office(zone_name), tariff: sample_tariff(), occupancy }
}

fn totals(all: [Bill]) -> List<Text> { all.map(bill => "{bill.group} {bill.total}") }

expect of(records_of([])).bills(month_named("2027-03")).is_empty()

test "a line that crosses a month's end is rounded in each month" {
  records = records_of([stay("a", "2027-03-31T23:59", "2027-04-01T00:01")])
  expect totals(bills.of(records)) == ["a 2.67"]
  expect totals(of(records).bills(month_named(each("2027-03", "2027-04")))) == ["a 1.33"]
}

test "a group has no bill in a month that its time only touches" {
  ledger = of(records_of([stay("a", "2027-03-01T00:00", "2027-04-01T00:00")]))
  expect ledger.bills(month_named(each("0000-01", "2027-02", "2027-04", "9999-12"))).is_empty()
}

test "the first and last minutes are in a month, on any clocks" {
  first = Occupancy { group: "a", span: Span { from: all_time.from, to: all_time.from + 60 } }
  last = Occupancy { group: "a", span: Span { from: all_time.to - 60, to: all_time.to } }
  expect totals(of(records_of([first], "America/Lima")).bills(month_named("0000-12")))
    == ["a 80.00"]
  expect totals(of(records_of([last], "Asia/Dubai")).bills(month_named("9999-01"))) == ["a 80.00"]
}

test "a clash or a bill that's too large leaves no month with bills" {
  var records = records_of([Occupancy { group: "a", span: hours(1, 8, 10) }])
  records.tariff.staffed.setup = Money.units(Int.max_value())
  expect of(records) fails TooLarge { group: "a" }

  records.occupancy.push(Occupancy { group: "b", span: hours(1, 9, 10) })
  expect of(records) fails Clash { kind: :both_occupy, .. }
}

test "a month that no file can be invoiced for is still corrected" {
  now = of(records_of([stay("a", "1899-12-31T20:00", "1899-12-31T21:00")]))
  expect now.corrected_bills(month_named("1900-01"), of(records_of([])))[0].corrections
    == [Correction { month: month_named("1899-12"), amount: 80.00 }]
}

test "each file has its own months, and corrections that cancel out still make a bill" {
  stays: List<Occupancy> = [stay("a", "2027-02-28T23:00", "2027-03-01T00:00")]
  (now, then) = (of(records_of(stays, "Europe/Berlin")), of(records_of(stays)))
  all = now.corrected_bills(month_named("2027-04"), then)
  expect totals(all) == ["a 0.00"]
  expect all[0].corrections == [
    Correction { month: month_named("2027-02"), amount: -80.00 },
    Correction { month: month_named("2027-03"), amount: 80.00 },
  ]
}

// In each of the months, a owes all that Money can hold.
fn dearest_in(months: [Str]) -> Ledger {
  var records = records_of(months.map(month => stay("a", "{month}-02T00:00", "{month}-02T01:00")))
  records.tariff.unstaffed.setup = Money.units(Int.max_value())
  of(records)
}

test "corrections are refused only if the final total is too large" {
  may = month_named("2027-05")
  twice = dearest_in(["2027-01", "2027-02"])
  expect twice.corrected_bills(may, dearest_in([])) fails TooLarge { group: "a" }
  expect dearest_in([]).corrected_bills(may, twice) fails TooLarge { group: "a" }
  expect twice.corrected_bills(may, dearest_in(["2027-03"]))[0].total.units == Int.max_value()
}

fn add_totals(edit sums: Map<Text, Money>, all: [Bill]) {
  for bill in all { sums.get_or_insert(bill.group, 0) += bill.total }
  sums.retain((_, sum) => sum != 0)
}

test "invoices in turn add up to the totals by the latest records" (seed: u64) {
  var rng = random.stream(seed, 2)
  world = draw_world(seed)
  first = time.date(spans.moment(world.middle - 3 * worlds.day)).year_month()
  months = first.through(first.plus_months(3) else panic("too late"))
  var invoiced = Map<Text, Money>(), owed = Map<Text, Money>(), latest = of(records_of([]))
  for month in months {
    revision = draw_revision(edit rng, world)

    // Another place's records may begin before the first of these months.
    now = of(if revision.place == world.place { revision.records() } else { world.records() })
    add_totals(edit invoiced, now.corrected_bills(month, latest))
    latest = now
  }

  for month in months { add_totals(edit owed, latest.bills(month)) }
  expect invoiced == owed
}

// A line's rate is in its key, so the minutes only match if their price does.
fn minutes_by_line(all: [Bill]) -> Map<Text, Int> {
  var sums = Map<Text, Int>()
  for bill in all {
    for line in bill.charged {
      sums.get_or_insert("{(bill.group, line.use, line.is_staffed, line.rate)}", 0) += line.minutes
    }

    for line in bill.waived {
      sums.get_or_insert("{(bill.group, line.reason)}", 0) += line.minutes
    }
  }

  sums
}

test "the months' lines add up to the whole file's, minute for minute" (seed: u64) {
  records = draw_world(seed).records()
  monthly = of(records).months.values().flat_map(all => all)
  expect minutes_by_line(monthly) == minutes_by_line(bills.of(records))
}
