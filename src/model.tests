// Compares whole bills with a slow model that goes through the records a minute at a time. The
// model is written from SPEC.md and NOTES.md, and calls none of the billing code.
import ./bills { Bill }
import ./helpers { march }
import ./records { Records }
import ./rules { Cancellation }
import ./worlds { Event, World, day, draw_world, hour }

// A line of a group's bill. A free one has no rate.
data Line { group: Text, name: Text, rate: Int = 0, percent: Int = 100 }

data Canceled { booking: Event, notice: Int, percent: Int }

// Day 0 was a Thursday.
fn is_working(date: Int) -> Bool { (date + 3).floor_mod(7) < 5 and date != march(26, 0) / day }

fn is_staffed(minute: Int) -> Bool {
  is_working(minute / day) and 8 * hour <= minute % day < 18 * hour
}

fn notice(at: Int, start: Int) -> Int {
  var days = 0
  for date in at / day..=start / day {
    if is_working(date) and at <= date * day + 8 * hour and date * day + 18 * hour <= start {
      days += 1
    }
  }

  days
}

// Returns the canceled bookings, each before any that it would pay in place of.
fn cancellations(world: World) -> List<Canceled> {
  found = world.bookings.filter_map(booking => {
    days = notice(try booking.canceled_at, booking.from)
    tier =
      world.tiers.sorted_by(each => each.notice_under).first_where(each => days < each.notice_under)
    Canceled { booking, notice: days, percent: tier?.percent else 0 }
  })

  found
    .sorted_by(each => (each.percent, each.booking.canceled_at else 0, each.booking.id))
    .reversed()
}

// Returns each line that gets this minute.
fn lines_at(world: World, canceled: [Canceled], minute: Int) -> List<Line> {
  (prices, staffing) = if is_staffed(minute) {
    (world.staffed, "staffed")
  } else {
    (world.unstaffed, "unstaffed")
  }

  holder = world.bookings.first_where(each => each.is_live(minute))?.group
  occupant = world.stays.first_where(each => each.covers(minute))?.group
  is_faulty = world.faults.any(each => each.covers(minute))

  var lines = List<Line>()
  if occupant is some(group) {
    prefix = if holder == group { "" } else { "overrun_" }
    if is_faulty {
      lines.push(Line { group, name: "fault" })
    } else if world.fans.any(each => each.covers(minute)) {
      lines.push(Line { group, name: "{prefix}running {staffing}", rate: prices.running })
    } else {
      lines.push(Line { group, name: "{prefix}setup {staffing}", rate: prices.setup })
    }
  }

  if holder is some(group) and occupant != group {
    if is_faulty {
      lines.push(Line { group, name: "fault" })
    } else if occupant is none {
      lines.push(Line { group, name: "idle {staffing}", rate: prices.idle })
    } else {
      lines.push(Line { group, name: "displaced" })
    }
  }

  var is_paid = holder is not none or occupant is not none
  for each in canceled {
    if not each.booking.covers(minute) or each.booking.is_live(minute) { continue }
    group = each.booking.group
    terms = "{each.booking.id}, {each.notice} days, {each.percent}%"
    if each.percent == 0 {
      lines.push(Line { group, name: "in time {terms}" })
    } else if is_faulty {
      lines.push_unique(Line { group, name: "fault" })
    } else if is_paid {
      lines.push(Line { group, name: "filled {terms}" })
    } else {
      name = "fee {terms} {staffing}"
      lines.push(Line { group, name, rate: prices.idle, percent: each.percent })
      is_paid = true
    }
  }

  lines
}

fn model_minutes(world: World) -> Map<Line, Int> {
  canceled = cancellations(world)
  var minutes = Map<Line, Int>()
  for minute in world.middle - 3 * day..world.middle + 5 * day {
    for line in lines_at(world, canceled, minute) { minutes.increment(line) }
  }

  minutes
}

fn describe(group: Str, name: Str, minutes: Int, rate: Int, cents: Int) -> Text {
  "{group}: {name}: {minutes} minutes at {rate}, {cents} cents"
}

fn model_lines(world: World) -> List<Text> {
  var lines = List<Text>(), totals = Map<Text, Int>()
  for line, minutes in model_minutes(world) {
    cents = (line.rate * minutes * line.percent + 3000) / 6000
    lines.push(describe(line.group, line.name, minutes, line.rate, cents))
    totals.get_or_insert(line.group, 0) += cents
  }

  (lines + totals.map((group, cents) => "{group}: total {cents}")).sorted()
}

fn terms_of(each: Cancellation) -> Text {
  "{each.reservation}, {each.notice_days} days, {each.percent}%"
}

fn real_lines(all: [Bill]) -> List<Text> {
  var lines = List<Text>()
  for bill in all {
    for line in bill.charged {
      use = if line.use is :canceled(each) { "fee {terms_of(each)}" } else { "{line.use}" }
      name = if line.is_staffed { "{use} staffed" } else { "{use} unstaffed" }
      lines.push(describe(bill.group, name, line.minutes, line.rate.units, line.amount.units))
    }

    for line in bill.waived {
      name = match line.reason {
        :fault => "fault"
        :displaced => "displaced"
        :canceled_in_time(each) => "in time {terms_of(each)}"
        :filled_again(each) => "filled {terms_of(each)}"
      }

      lines.push(describe(bill.group, name, line.minutes, 0, 0))
    }

    lines.push("{bill.group}: total {bill.total.units}")
  }

  lines.sorted()
}

test "the bills match the model" (seed: u64) {
  world = draw_world(seed)
  expect real_lines(bills.of(world.records())) == model_lines(world)
}

test "the drawn worlds have every kind of line, and half a cent to round" {
  var names = "", has_half_cent = false
  for seed in 0..50 {
    for line, minutes in model_minutes(draw_world(u64(seed))) {
      names += ": {line.name}"
      if line.rate * minutes * line.percent % 6000 == 3000 { has_half_cent = true }
    }
  }

  kinds = [
    ": setup", ": running", "overrun_setup", "overrun_running", "idle", "fee", "fault", "displaced",
    "in time", "filled",
  ]
  expect kinds.all(kind => names.contains(kind))
  expect has_half_cent
}

test "the order of the records doesn't matter" (seed: u64) {
  records = draw_world(seed).records()
  backward = Records {
    ..records,
    reservations: records.reservations.reversed(),
    occupancy: records.occupancy.reversed(),
    fan_runs: records.fan_runs.reversed(),
    faults: records.faults.reversed(),
  }

  expect bills.of(backward) == bills.of(records)
}
