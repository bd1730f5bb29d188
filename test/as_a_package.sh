#!/bin/sh
# Adds the library to a new project, as its users would, and does there what README.md offers.
set -eu

library=$(cd "$(dirname "$0")/.." && pwd)
work=$(mktemp -d)
trap 'rm -rf "$work"' EXIT
cd "$work"

stet new . package empty --name user
stet add "$library" lab/tunnel
cp "$library"/examples/march.* .

cat > user.tests <<'END'
import time
import zone
import lab/tunnel { Calendar, Charge, FeeTier, Occupancy, Rates, Records, Reservation, Span, Tariff }

const example: [u8] = embed "march.json"
const example_bills: [u8] = embed "march.bills.txt"
const example_timeline: [u8] = embed "march.timeline.txt"

// The second hour of 1970 is reserved by a, but b is in the tunnel for half of it.
fn by_hand(idle: tunnel.Rate = 10.00) -> Records {
  rates = Rates { setup: 20.00, running: 50.00, idle }
  midnight = time.TimeOfDay.from_ms_since_midnight(0)
  Records {
    calendar: Calendar {
      zone: zone.Zone.from_changes(zone.Offset { seconds: 0, name: "UTC" }, []),
      working_days: [:thu],
      holidays: Set(),
      opens: midnight,
      closes: midnight,
    },
    tariff: Tariff {
      staffed: rates,
      unstaffed: rates,
      cancellation_fees: [FeeTier { notice_under: 2, percent: 100 }],
    },
    reservations: [Reservation { id: "R1", group: "a", span: Span { from: 60, to: 120 } }],
    occupancy: [Occupancy { group: "b", span: Span { from: 60, to: 90 } }],
  }
}

test "records are read, billed and printed" {
  records = tunnel.read(example)
  expect tunnel.bills_text(tunnel.bills_for(records)) == example_bills.utf8_lossy()
  expect tunnel.timeline_text(records) == example_timeline.utf8_lossy()
}

test "records are built by hand, and have bills and a timeline" {
  all = tunnel.bills_for(by_hand())
  expect all.map(bill => bill.total) == [5.00, 10.00]
  expect all[0].charged[0].use == :idle and all[0].waived[0].reason == :displaced

  scene = by_hand().stretches()[0].scene
  expect scene.charge() == Charge { group: "b", use: :overrun_setup }
  expect scene.waivers().map(waiver => waiver.group) == ["a"]
}

test "records that are built by hand may have a changeover" {
  var records = by_hand()
  minutes: tunnel.ChangeoverMinutes = 45
  records.tariff.changeover_minutes = minutes

  // b has no reservation, so it pays even for the 30 minutes that a still holds.
  line = tunnel.bills_for(records)[1].charged[1]
  expect (line.use, line.minutes, line.amount) == (:changeover, 45, 15.00)
}

test "a month is invoiced, corrected and written for accounts" {
  records = tunnel.read(example)
  march = tunnel.Month { year: 2027, month: 3 }
  expect tunnel.month_text(march, tunnel.ledger_for(records).bills(march))
    == "Bills for 2027-03\n\n" + example_bills.utf8_lossy()
  expect tunnel.month_timeline_text(records, march) == example_timeline.utf8_lossy()

  next = tunnel.Month { year: 1970, month: 2 }
  all = tunnel.ledger_for(by_hand(idle: 8.00)).corrected_bills(next, tunnel.ledger_for(by_hand()))
  expect all[0].corrections[0].amount == -1.00
  expect tunnel.csv_text(next, all).lines()[1] == "1970-02,a,Correction for 1970-01,,,-1.00"
}

test "each refusal can be told from the others" {
  expect tunnel.read("[]") fails tunnel.Invalid { .. }

  var crowded = by_hand()
  crowded.occupancy.push(Occupancy { group: "a", span: Span { from: 89, to: 120 } })
  expect tunnel.bills_for(crowded) fails tunnel.Clash { kind: :both_occupy, at: 89, .. }

  var dear = by_hand(idle: tunnel.Money.units(Int.max_value()))
  dear.reservations[0].span = Span { from: 60, to: 240 }
  expect tunnel.bills_for(dear) fails tunnel.TooLarge { group: "a" }
}
END

stet test
