// Checks that the drawn worlds have the cases that the generated tests are there to try.
import ./model {
  cancellations, changeovers_at, first_clashes, model_minutes, months_of, parts_of, shifts_of,
}
import ./worlds { Place, draw_careless_world, draw_world }

test "the drawn worlds have night shifts, round-the-clock shifts and every place" {
  all = List.filled_by(50, seed => draw_world(u64(seed)))
  expect all.any(world => world.staffing.closes < world.staffing.opens)
  expect all.any(world => world.staffing.closes == world.staffing.opens)
  expect Place.all.all(place => all.any(world => world.place == place))
}

test "the drawn worlds have every kind of line, and half a cent to round" {
  var names = "", has_half_cent = false
  for seed in 0..50 {
    for line, minutes in model_minutes(draw_world(u64(seed))) {
      names += ": {line.name}"
      if line.rate * minutes * line.percent % 6000 == 3000 { has_half_cent = true }
    }
  }

  kinds = [
    ": setup",
    ": running",
    "overrun_setup",
    "overrun_running",
    "idle",
    "fee",
    "fault",
    "displaced",
    "in time",
    "filled",
    "outranked",
    "changeover staffed",
    "changeover unstaffed",
  ]
  expect kinds.all(kind => names.contains(kind))
  expect has_half_cent
}

test "the drawn worlds have cancellations with two fees, and with a fee and a free part" {
  fees = List.filled_by(50, seed => draw_world(u64(seed))).flat_map(world => {
    shifts = shifts_of(world)
    world.bookings.map(booking => parts_of(world, shifts, booking).map(part => part.percent))
  })

  expect fees.any(percents => percents.count(percent => percent > 0) > 1)
  expect fees.any(percents => percents.size > 1 and percents.has(0))
}

test "the drawn worlds have a cancellation's part in two months" {
  expect List.filled_by(50, seed => draw_world(u64(seed))).any(world => {
    [_, second] = months_of(world).values() else return false
    cancellations(world, shifts_of(world)).any(part => part.first < second.from <= part.last)
  })
}

test "the drawn worlds have changeovers that meet each kind of record, and a month's end" {
  var met = Set<Text>()
  for seed in 0..100 {
    world = draw_world(u64(seed))
    for _, span in months_of(world) {
      if not changeovers_at(world, span.from).is_empty() { met.add("month") }
    }

    for stay in world.stays {
      leavers = changeovers_at(world, stay.to)
      if not leavers.has(stay.group) { continue }
      if world.stays.any(each => each.covers(stay.to)) {
        met.add("occupant")
      } else if world.faults.any(each => each.covers(stay.to)) {
        met.add("fault")
      } else {
        for booking in world.bookings.filter(each => each.covers(stay.to)) {
          kind = if booking.is_live(stay.to) { "held" } else { "canceled" }
          other = if leavers.has(booking.group) { "an earlier leaver" } else { "another" }
          met.add(
            if booking.group == stay.group { "{kind} by itself" } else { "{kind} by {other}" }
          )
        }
      }
    }
  }

  expect met.keys().sorted() == [
    "canceled by an earlier leaver",
    "canceled by another",
    "canceled by itself",
    "fault",
    "held by an earlier leaver",
    "held by another",
    "held by itself",
    "month",
    "occupant",
  ]
}

test "the drawn worlds have visits that end late and on time, with another group waiting" {
  var met = Set<Text>()
  for seed in 0..100 {
    world = draw_world(u64(seed))
    for stay in world.stays {
      leavers = changeovers_at(world, stay.to)
      holder = world.bookings.first_where(each => each.is_live(stay.to))?.group else continue
      if holder == stay.group or not leavers.has(stay.group) { continue }
      if (world.stays + world.faults).any(each => each.covers(stay.to)) { continue }
      own = world.bookings.filter(each => each.group == stay.group and each.covers(stay.to - 1))
      if own.is_empty() {
        met.add(if leavers.has(holder) { "late, in the holder's changeover" } else { "late" })
      } else {
        met.add(if own.any(each => each.is_live(stay.to - 1)) { "held" } else { "canceled" })
      }
    }
  }

  expect met.keys().sorted() == ["canceled", "held", "late", "late, in the holder's changeover"]
}

test "the careless worlds have both kinds of clash, and some have neither" {
  kinds = List.filled_by(50, seed => first_clashes(draw_careless_world(u64(seed))).first()?.kind)
  expect kinds.has(:both_hold) and kinds.has(:both_occupy) and kinds.has(none)
}
