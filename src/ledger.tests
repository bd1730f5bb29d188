import ./helpers { hours, month_named, office, sample_tariff, utc_span }
import ./records { Occupancy }
import ./spans { all_time }
import ./tariff { Money }

// A group is in the tunnel, at 200.00 an hour from 08:00 to 18:00 on a weekday, and else at 80.00.
fn stay(group: Text, from: Str, to: Str) -> Occupancy {
  Occupancy { group, span: utc_span(from, to) }
}

fn records_of(occupancy: List<Occupancy>, zone_name: Str = "UTC") -> Records {
  Records { calendar: office(zone_name), tariff: sample_tariff(), occupancy }
}

fn totals(all: [Bill]) -> List<Text> { all.map(bill => "{bill.group} {bill.total}") }

expect of(records_of([])).bills(month_named("2027-03")).is_empty()

test "a line that crosses a month's end is rounded in each month" {
  records = records_of([stay("a", "2027-03-31T23:59", "2027-04-01T00:01")])
  expect totals(bills.of(records)) == ["a 2.67"]
  expect totals(of(records).bills(month_named(each("2027-03", "2027-04")))) == ["a 1.33"]
}

test "a group has no bill in a month that its time only touches" {
  ledger = of(records_of([stay("a", "2027-03-01T00:00", "2027-04-01T00:00")]))
  expect ledger.bills(month_named(each("0000-01", "2027-02", "2027-04", "9999-12"))).is_empty()
}

test "the first and last minutes are in a month, on any clocks" {
  first = Occupancy { group: "a", span: Span { from: all_time.from, to: all_time.from + 60 } }
  last = Occupancy { group: "a", span: Span { from: all_time.to - 60, to: all_time.to } }
  expect totals(of(records_of([first], "America/Lima")).bills(month_named("0000-12")))
    == ["a 80.00"]
  expect totals(of(records_of([last], "Asia/Dubai")).bills(month_named("9999-01"))) == ["a 80.00"]
}

test "a clash or a bill that's too large leaves no month with bills" {
  var records = records_of([Occupancy { group: "a", span: hours(1, 8, 10) }])
  records.tariff.staffed.setup = Money.units(Int.max_value())
  expect of(records) fails TooLarge { group: "a" }

  records.occupancy.push(Occupancy { group: "b", span: hours(1, 9, 10) })
  expect of(records) fails Clash { kind: :both_occupy, .. }
}
