import ./helpers { hours, march, office, sample_tariff }
import ./records { Occupancy, Reservation }
import ./spans { Span }
import ./tariff { Tariff }

fn stay(group: Str, from: Int, to: Int) -> Occupancy {
  Occupancy { group, span: hours(6, from, to) }
}

fn booking(group: Str, from: Int, to: Int) -> Reservation {
  Reservation { id: "R", group, span: hours(6, from, to) }
}

// On a Saturday, which has no shift, a leaves at 10:00. That's late unless a test gives it a
// reservation. A changeover takes four hours.
fn after_a_leaves() -> Records {
  Records {
    calendar: office(),
    tariff: Tariff { ..sample_tariff(), changeover_minutes: 240 },
    occupancy: [stay("a", 8, 10)],
  }
}

// Returns the hours and the charge of each stretch after a's first.
fn charges(records: Records) -> List<Text> {
  records.stretches()[1..].map(stretch => {
    (from, to) = (stretch.span.from - march(6, 0), stretch.span.to - march(6, 0))
    charge = stretch.scene.charge().map(paid => "{paid.group} {paid.use}") else "free"
    "{F64(from) / 60.0}-{F64(to) / 60.0} {charge}"
  })
}

test "a fault in a changeover is free, and doesn't make it end later" {
  expect charges(Records { ..after_a_leaves(), faults: [hours(6, 11, 12)] })
    == ["10-11 a changeover", "11-12 free", "12-14 a changeover"]
}

test "a group that moves in during a changeover pays as usual, in one stretch" {
  group = each("a", "b")
  expect charges(Records { ..after_a_leaves(), occupancy: [stay(group, 11, 15), stay("a", 8, 10)] })
    == ["10-11 a changeover", "11-15 {group} overrun_setup", "15-19 {group} changeover"]
}

test "after a visit that ends in its own time, kept or canceled, another holder pays as idle" {
  own = Reservation { ..booking("a", 8, 10), canceled_at: each(none, march(6, 8), march(-60, 8)) }
  expect charges(Records { ..after_a_leaves(), reservations: [own, booking("b", 11, 12)] })
    == ["10-11 a changeover", "11-12 b idle", "12-14 a changeover"]
}

test "after a visit that ends late, the holder is displaced until the changeover ends" {
  records = Records { ..after_a_leaves(), reservations: [booking("b", 10, 15)] }
  expect charges(records) == ["10-14 a changeover", "14-15 b idle"]
  expect records.stretches()[1].scene.waivers() == [rules.Waiver { group: "b", reason: :displaced }]
}

test "only a visit's last minute can make it late" {
  records = Records {
    ..after_a_leaves(),
    occupancy: [stay("a", 8, 9), stay("a", 9, 10)],
    reservations: [booking("a", 9, 10), booking("b", 10, 14)],
  }

  expect charges(records) == ["9-10 a setup", "10-14 b idle"]
}

test "a late visit displaces nobody once another has ended on time" {
  records = Records {
    ..after_a_leaves(),
    occupancy: [stay("a", 8, 10), stay("b", 10, 11)],
    reservations: [booking("b", 10, 11), booking("c", 11, 15)],
  }

  expect charges(records) == ["10-11 b setup", "11-15 c idle"]
}

test "a group that finishes early pays for its changeover, and then for idle time" {
  expect charges(Records { ..after_a_leaves(), reservations: [booking("a", 8, 16)] })
    == ["10-14 a changeover", "14-16 a idle"]
}

test "a changeover fills canceled time, whoever canceled it" {
  group = each("a", "b")
  canceled = Reservation { ..booking(group, 10, 14), canceled_at: march(6, 9) }
  records = Records { ..after_a_leaves(), reservations: [canceled] }
  expect charges(records) == ["10-14 a changeover"]
  expect records.stretches()[1].scene.waivers()
    == [rules.Waiver { group, reason: :filled_again("R") }]
}

test "of two changeovers the later one is charged, unless the earlier group holds the time" {
  records = Records {
    ..after_a_leaves(),
    occupancy: [stay("a", 8, 10), stay("b", 10, 11)],
    reservations: [booking("b", 10, 11), booking("a", 12, 13)],
  }

  expect charges(records)
    == ["10-11 b setup", "11-12 b changeover", "12-13 a changeover", "13-15 b changeover"]
}

test "a late visit's changeover is charged in place of the holder's own" {
  records = Records {
    ..after_a_leaves(),
    occupancy: [stay("a", 8, 10), stay("b", 10, 11)],
    reservations: [booking("a", 12, 13)],
  }

  expect charges(records)
    == ["10-11 b overrun_setup", "11-12 b changeover", "12-13 b changeover", "13-15 b changeover"]
}

test "a changeover stops where time runs out" {
  left = each(0, 1)
  last = Occupancy { group: "a", span: Span { from: all_time.to - 60, to: all_time.to - left } }
  stretches = Records { ..after_a_leaves(), occupancy: [last] }.stretches()
  expect stretches.filter(each => each.scene.changeover == "a").sum(each => each.span.minutes())
    == left
}
