import ./calendar { Calendar }
import ./helpers { hours, march, office, sample_tariff }
import ./records { Occupancy, Reservation }
import ./rules { Cancellation }
import ./spans { Span }
import ./tariff { Rates, Tariff }
import ./worlds { Event, World, day, draw_world }

fn empty() -> Records { Records { calendar: office(), tariff: sample_tariff() } }

fn charges(bill: Bill) -> List<(Use, Bool, Size, Money)> {
  bill.charged.map(line => (line.use, line.is_staffed, line.minutes, line.amount))
}

// In 6,000ths of a cent.
fn cost_before_rounding(world: World, group: Str) -> Int {
  bill = of(world.records()).first_where(each => each.group == group) else return 0
  bill.charged.sum(line => line.rate.units * line.minutes * line.use.percent())
}

expect of(empty()).is_empty()

test "an overrun and a fault cost the next group nothing" {
  [a, b] = of(Records {
    ..empty(),
    reservations: [
      Reservation { id: "R2", group: "b", span: hours(1, 12, 20) },
      Reservation { id: "R1", group: "a", span: hours(1, 8, 12) },
    ],
    occupancy: [
      Occupancy { group: "a", span: hours(1, 8, 14) },
      Occupancy { group: "b", span: hours(1, 14, 19) },
    ],
    fan_runs: [hours(1, 9, 13), hours(1, 16, 19)],
    faults: [hours(1, 14, 16)],
  }) else panic("two groups have two bills")

  expect charges(a) == [
    (:setup, true, 60, 200.00),
    (:running, true, 180, 1500.00),
    (:overrun_setup, true, 60, 200.00),
    (:overrun_running, true, 60, 500.00),
  ]
  expect a.waived.is_empty() and a.total == 2400.00
  expect charges(b)
    == [(:running, true, 120, 1000.00), (:running, false, 60, 350.00), (:idle, false, 60, 10.00)]
  expect b.waived == [
    WaivedLine { reason: :fault, minutes: 120 },
    WaivedLine { reason: :displaced, minutes: 120 },
  ]
  expect b.total == 1360.00
}

test "a cancellation is forgiven to the extent that it's filled again" {
  at = march(3, 7)
  [a, b] = of(Records {
    ..empty(),
    reservations: [
      Reservation { id: "R1", group: "a", span: hours(8, 8, 20), canceled_at: at },
      Reservation { id: "R2", group: "b", span: hours(8, 10, 14) },
    ],
  }) else panic("two groups have two bills")

  late = Cancellation { reservation: "R1", group: "a", at, notice_days: 3, percent: 50 }
  expect charges(a) == [(:canceled(late), true, 360, 300.00), (:canceled(late), false, 120, 10.00)]
  expect a.waived == [WaivedLine { reason: :filled_again("R1"), minutes: 240 }]
  expect b.total == 400.00
}

test "time that two groups canceled, and nobody took, isn't called filled again" {
  days = Span { from: march(15, 8), to: march(16, 18) }
  [a, b] = of(Records {
    ..empty(),
    reservations: [
      Reservation { id: "R1", group: "a", span: days, canceled_at: march(12, 12) },
      Reservation { id: "R2", group: "b", span: hours(15, 8, 18), canceled_at: march(10, 7) },
    ],
  }) else panic("two groups have two bills")

  expect a.waived.is_empty() and b.total == 0.00
  expect b.waived.map(line => line.minutes) == [600]
  expect b.waived[0].reason is :other_fee_charged(_)
}

test "all the parts of a cancellation share one line for time that another one pays for" {
  week = Span { from: march(8, 8), to: march(12, 18) }
  [a, _] = of(Records {
    ..empty(),
    reservations: [
      Reservation { id: "R1", group: "a", span: week, canceled_at: march(5, 12) },
      Reservation { id: "R2", group: "b", span: week, canceled_at: march(8, 8) },
    ],
  }) else panic("two groups have two bills")

  expect a.waived == [WaivedLine { reason: :other_fee_charged("R1"), minutes: week.minutes() }]
}

// A file with a repeated id is refused, but a caller can build such records.
test "the order of the records doesn't decide a tie, even between cancellations with one id" {
  first = Reservation { id: "R", group: "a", span: hours(8, 8, 18), canceled_at: march(5, 7) }
  second = Reservation { ..first, group: "b" }
  reservations: List<Reservation> = if each(false, true) {
    [first, second]
  } else {
    [second, first]
  }

  expect of(Records { ..empty(), reservations }).map(bill => bill.total) == [0.00, 1000.00]
}

test "a canceled reservation that's listed twice has its free hours counted once" {
  early = Reservation { id: "R", group: "a", span: hours(22, 8, 18), canceled_at: march(1, 7) }
  expect of(Records { ..empty(), reservations: [early, early] })[0].waived[0].minutes == 600
}

test "a line is rounded once, however many stretches it has" {
  stays = [9, 10, 11].map(hour => Occupancy {
    group: "a",
    span: Span { from: march(1, hour), to: march(1, hour) + 1 },
  })

  expect of(Records { ..empty(), occupancy: stays })[0].total == 10.00
}

test "a cancellation that splits a line can add a cent by rounding" {
  kept = Reservation { id: "R1", group: "a", span: Span { from: march(1, 9), to: march(1, 9) + 2 } }
  no_show = Records { ..empty(), reservations: [kept] }
  canceled = Records {
    ..no_show,
    reservations: [Reservation { ..kept, canceled_at: march(1, 9) + 1 }],
  }

  expect of(no_show)[0].total == 3.33
  expect of(canceled)[0].total == 3.34
}

test "a caller's records may have any year and any length, unlike a file's" {
  set_time_limit(120s)
  always = Reservation { id: "R1", group: "a", span: Span { from: first_minute, to: last_minute } }
  rates = Rates { setup: 20.00, running: 50.00, idle: 0.60 }
  tariff = Tariff { ..sample_tariff(), staffed: rates, unstaffed: rates }
  calendar = Calendar { ..office(), working_days: [:mon] }
  expect of(Records { calendar, tariff, reservations: [always] })[0].total.units
    == always.span.minutes()
}

test "a line or a total that's too large is refused" {
  most: Rate = Money.units(Int.max_value())
  rates = Rates { setup: most, running: most, idle: most }
  expect of(Records {
    ..empty(),
    tariff: Tariff { ..sample_tariff(), staffed: rates, unstaffed: rates },
    occupancy: [Occupancy { group: "a", span: each(hours(1, 8, 10), hours(1, 7, 9)) }],
  }) fails TooLarge { group: "a" }
}

test "a reservation's charged lines go part by part, with staffed first in each" (seed: u64) {
  for bill in of(draw_world(seed).records()) {
    places = bill.charged.filter_map(line => {
      :canceled(part) = line.use else return none
      (part.reservation, -part.percent, not line.is_staffed)
    })

    expect places.is_sorted()
  }
}

test "the order of the records doesn't matter" (seed: u64) {
  records = draw_world(seed).records()
  backward = Records {
    ..records,
    reservations: records.reservations.reversed(),
    occupancy: records.occupancy.reversed(),
    fan_runs: records.fan_runs.reversed(),
    faults: records.faults.reversed(),
  }

  expect of(backward) == of(records)
}

test "listing every record twice changes no bill" (seed: u64) {
  records = draw_world(seed).records()
  twice = Records {
    ..records,
    reservations: records.reservations + records.reservations,
    occupancy: records.occupancy + records.occupancy,
    fan_runs: records.fan_runs + records.fan_runs,
    faults: records.faults + records.faults,
  }

  expect of(twice) == of(records)
}

test "canceling earlier never adds to a bill, before rounding" (seed: u64, minutes: u16) {
  world = draw_world(seed)
  for i, booking in world.bookings {
    var earlier = copy world
    earlier.bookings[i].canceled_at = (booking.canceled_at else booking.to) - Int(minutes)
    expect cost_before_rounding(earlier, booking.group)
      <= cost_before_rounding(world, booking.group)
  }
}

// The pieces' ids sort as the whole one's did, so that ties fall the same way.
test "booking the same time in pieces changes no bill, before rounding" (seed: u64, size: u16) {
  world = draw_world(seed)
  length = each(day, 60 + Int(size) % day)
  var pieces = World { ..world, bookings: [] }
  for booking in world.bookings {
    var from = booking.from
    while from < booking.to {
      to = min(from + length, booking.to)
      pieces.bookings.push(Event { ..booking, id: "{booking.id}/{from}", from, to })
      from = to
    }
  }

  for booking in world.bookings {
    expect cost_before_rounding(pieces, booking.group) == cost_before_rounding(world, booking.group)
  }
}
