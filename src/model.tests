// Compares whole bills with a slow model that goes through March an hour at a time. The model is
// written from SPEC.md and NOTES.md, and calls none of the billing code.
import random
import ./bills
import ./helpers { march, office, sample_tariff }
import ./records { Occupancy, Records, Reservation }
import ./spans { Span }

// Times are hours since Monday 1 March.
data Event { group: Text, from: Int, to: Int, canceled_at: Int? = none, id: Text = "" }

data World {
  bookings: List<Event> = [],
  stays: List<Event> = [],
  fans: List<Event> = [],
  faults: List<Event> = [],
}

const last_hour = 31 * 24

fn Event.covers(self, hour: Int) -> Bool { @from <= hour < @to }

fn Event.is_live(self, hour: Int) -> Bool { @covers(hour) and hour < (@canceled_at else last_hour) }

fn clashes(events: [Event], new: Event) -> Bool {
  for hour in new.from..new.to {
    if new.is_live(hour) and events.any(each => each.group != new.group and each.is_live(hour)) {
      return true
    }
  }

  false
}

// Crowds the events into the week around the holiday and the weekend, so that most overlap.
fn draw_event(edit rng: random.Rng, longest: Int) -> Event {
  from = 23 * 24 + rng.below(5 * 24)
  Event { group: ["a", "b", "c"][rng.below(3)], from, to: from + 1 + rng.below(longest) }
}

fn draw_world(seed: u64) -> World {
  var rng = random.new(seed), world = World {}
  for number in 0..rng.below(10) {
    var booking = Event { ..draw_event(edit rng, 60), id: "R{number}" }
    if rng.below(3) > 0 { booking.canceled_at = booking.from + 48 - 12 * rng.below(24) }
    if not clashes(world.bookings, booking) { world.bookings.push(booking) }
  }

  for _ in 0..rng.below(8) {
    stay = draw_event(edit rng, 30)
    if not clashes(world.stays, stay) { world.stays.push(stay) }
  }

  for _ in 0..rng.below(8) { world.fans.push(draw_event(edit rng, 12)) }
  for _ in 0..rng.below(4) { world.faults.push(draw_event(edit rng, 12)) }
  world
}

fn is_working(day: Int) -> Bool { day % 7 < 5 and day != 25 }

fn fee(booking: Event) -> Int {
  at = booking.canceled_at else panic("only a canceled booking has a fee")
  var notice = 0
  for day in 0..31 {
    if is_working(day) and at <= day * 24 + 8 and day * 24 + 18 <= booking.from { notice += 1 }
  }

  if notice < 2 { 100 } else if notice < 5 { 50 } else { 0 }
}

// Returns each line that gets this hour, as its group, its name and its price in cents.
fn model_hour(world: World, hour: Int) -> Set<(Text, Text, Int)> {
  is_staffed = is_working(hour / 24) and 8 <= hour % 24 < 18
  (setup, running, idle) = if is_staffed {
    (200_00, 500_00, 100_00)
  } else {
    (80_00, 350_00, 10_00)
  }

  holder = world.bookings.first_where(each => each.is_live(hour))?.group
  occupant = world.stays.first_where(each => each.covers(hour))?.group
  is_faulty = world.faults.any(each => each.covers(hour))

  var lines = Set<(Text, Text, Int)>()
  if occupant is some(group) {
    prefix = if holder == group { "" } else { "overrun_" }
    if is_faulty {
      lines.add((group, "fault", 0))
    } else if world.fans.any(each => each.covers(hour)) {
      lines.add((group, "{prefix}running {is_staffed}", running))
    } else {
      lines.add((group, "{prefix}setup {is_staffed}", setup))
    }
  }

  if holder is some(group) and occupant != group {
    if is_faulty {
      lines.add((group, "fault", 0))
    } else if occupant is none {
      lines.add((group, "idle {is_staffed}", idle))
    } else {
      lines.add((group, "displaced", 0))
    }
  }

  var is_paid = holder is not none or occupant is not none
  given_up = world.bookings.filter(each => each.covers(hour) and not each.is_live(hour))
  for booking in reverse given_up.sorted_by(each => (fee(each), each.canceled_at else 0, each.id)) {
    if fee(booking) == 0 {
      lines.add((booking.group, "in time {booking.id}", 0))
    } else if is_faulty {
      lines.add((booking.group, "fault", 0))
    } else if is_paid {
      lines.add((booking.group, "filled {booking.id}", 0))
    } else {
      lines.add((booking.group, "fee {booking.id} {is_staffed}", idle * fee(booking) / 100))
      is_paid = true
    }
  }

  lines
}

fn model_lines(world: World) -> List<Text> {
  var sums = Map<(Text, Text), (Int, Int)>()
  for hour in 23 * 24..last_hour {
    for (group, name, cents) in model_hour(world, hour) {
      edit sum = sums.get_or_insert((group, name), (0, 0))
      sum = (sum.0 + 60, sum.1 + cents)
    }
  }

  sums.map((key, sum) => "{key.0}: {key.1}: {sum.0} minutes, {sum.1} cents").sorted()
}

fn Event.span(self) -> Span { Span { from: march(1, @from), to: march(1, @to) } }

fn records_of(world: World) -> Records {
  Records {
    calendar: office(),
    tariff: sample_tariff(),
    reservations: world.bookings.map(each => Reservation {
      id: each.id,
      group: each.group,
      span: each.span(),
      canceled_at: if each.canceled_at is some(hour) { march(1, hour) } else { none },
    }),
    occupancy: world.stays.map(each => Occupancy { group: each.group, span: each.span() }),
    fan_runs: world.fans.map(each => each.span()),
    faults: world.faults.map(each => each.span()),
  }
}

fn real_lines(world: World) -> List<Text> {
  var lines = List<Text>()
  for bill in bills.of(records_of(world)) {
    for line in bill.charged {
      name = if line.use is :canceled(each) { "fee {each.reservation}" } else { "{line.use}" }
      lines.push(
        "{bill.group}: {name} {line.is_staffed}: {line.minutes} minutes, {line.amount.units} cents"
      )
    }

    for line in bill.waived {
      name = match line.reason {
        :fault => "fault"
        :displaced => "displaced"
        :canceled_in_time(each) => "in time {each.reservation}"
        :filled_again(each) => "filled {each.reservation}"
      }

      lines.push("{bill.group}: {name}: {line.minutes} minutes, 0 cents")
    }
  }

  lines.sorted()
}

test "the bills match the model" (seed: u64) {
  world = draw_world(seed)
  expect real_lines(world) == model_lines(world)
}

test "the drawn worlds have every kind of line" {
  var lines = ""
  for seed in 0..50 { lines += model_lines(draw_world(u64(seed))).join("\n") }
  kinds = [
    ": setup", ": running", "overrun_setup", "overrun_running", "idle", "fee", "fault", "displaced",
    "in time", "filled",
  ]
  expect kinds.all(kind => lines.contains(kind))
}

test "the order of the records doesn't matter" (seed: u64) {
  records = records_of(draw_world(seed))
  backward = Records {
    ..records,
    reservations: records.reservations.reversed(),
    occupancy: records.occupancy.reversed(),
    fan_runs: records.fan_runs.reversed(),
    faults: records.faults.reversed(),
  }

  expect bills.of(backward) == bills.of(records)
}
