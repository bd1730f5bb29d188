import ./helpers { hours, march, office, sample_tariff }

fn with_reservations(reservations: List<Reservation>) -> Records {
  Records { calendar: office(), tariff: sample_tariff(), reservations }
}

expect with_reservations([]).stretches().is_empty()

test "the booked and actual timelines are cut at each change, and at the staffed hours" {
  records = Records {
    ..with_reservations([Reservation { id: "R1", group: "a", span: hours(1, 6, 12) }]),
    occupancy: [Occupancy { group: "a", span: hours(1, 9, 14) }],
    fan_runs: [hours(1, 10, 14)],
    faults: [hours(1, 13, 14)],
  }

  overrun = Scene { is_staffed: true, is_fan_on: true, occupant: "a" }
  expect records.stretches().map(stretch => (stretch.span, stretch.scene)) == [
    (hours(1, 6, 8), Scene { holder: "a" }),
    (hours(1, 8, 9), Scene { is_staffed: true, holder: "a" }),
    (hours(1, 9, 10), Scene { is_staffed: true, holder: "a", occupant: "a" }),
    (hours(1, 10, 12), Scene { ..overrun, holder: "a" }),
    (hours(1, 12, 13), overrun),
    (hours(1, 13, 14), Scene { ..overrun, has_fault: true }),
  ]
}

test "a cancellation has its notice and its fee" {
  at = march(3, 7)
  records = with_reservations([
    Reservation { id: "R1", group: "a", span: hours(8, 8, 18), canceled_at: at },
  ])
  expect records.stretches().flat_map(stretch => stretch.scene.cancellations)
    == [Cancellation { reservation: "R1", group: "a", at, notice_days: 3, percent: 50 }]
}

test "canceling partway frees the rest for another group" {
  at = march(1, 12)
  records = with_reservations([
    Reservation { id: "R1", group: "a", span: hours(1, 8, 18), canceled_at: at },
    Reservation { id: "R2", group: "b", span: hours(1, 12, 18) },
  ])
  rest = Cancellation { reservation: "R1", group: "a", at, notice_days: 0, percent: 100 }
  expect records.stretches().map(stretch => (stretch.span, stretch.scene)) == [
    (hours(1, 8, 12), Scene { is_staffed: true, holder: "a" }),
    (hours(1, 12, 18), Scene { is_staffed: true, holder: "b", cancellations: [rest] }),
  ]
}

test "canceling at or after the end changes nothing" {
  kept = Reservation { id: "R1", group: "a", span: hours(1, 8, 18) }
  expect with_reservations([Reservation { ..kept, canceled_at: march(1, each(18, 30)) }])
      .stretches()
    == with_reservations([kept]).stretches()
}
