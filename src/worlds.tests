// Draws a facility and a crowded week of its records, as plain numbers.
import random { Rng }
import ./helpers { march, office }
import ./records { Occupancy, Records, Reservation }
import ./spans { Span }
import ./tariff { FeeTier, Money, Rates, Tariff }

pub const hour = 60
pub const day = 24 * hour

// Times are minutes since 1970 in UTC.
pub data Event { group: Text, from: Int, to: Int, canceled_at: Int? = none, id: Text = "" }

// Prices are cents for an hour.
pub data Prices { setup: Int, running: Int, idle: Int }

pub data World {
  middle: Int,  // Every time is in the two weeks before this one, or in the week after.
  staffed: Prices,
  unstaffed: Prices,
  tiers: List<FeeTier>,
  bookings: List<Event> = [],
  stays: List<Event> = [],
  fans: List<Event> = [],
  faults: List<Event> = [],
}

pub fn Event.covers(self, minute: Int) -> Bool { @from <= minute < @to }

pub fn Event.is_live(self, minute: Int) -> Bool {
  @covers(minute) and minute < (@canceled_at else @to)
}

fn clashes(events: [Event], new: Event) -> Bool {
  events.any(each => {
    first = max(each.from, new.from)
    each.group != new.group and each.is_live(first) and new.is_live(first)
  })
}

fn pick<T: Copy>(edit rng: Rng, items: [T]) -> T { items[rng.below(items.size)] }

// Most times are on the hour or a minute from it, so that they often meet or only just miss.
fn draw_minutes(edit rng: Rng, hours: Int) -> Int {
  odd = rng.below(hour)
  rng.below(hours) * hour + pick(edit rng, [0, 0, 0, 1, 59, odd])
}

fn draw_event(edit rng: Rng, middle: Int, longest_hours: Int) -> Event {
  from = middle - 3 * day + draw_minutes(edit rng, 5 * 24)
  to = from + max(1, draw_minutes(edit rng, longest_hours))
  Event { group: pick(edit rng, ["a", "b", "c"]), from, to }
}

// Some cancellations are near the start or the end, and some share their minute with another.
fn draw_cancellation(edit rng: Rng, booking: Event, earlier: [Event]) -> Int? {
  match rng.below(6) {
    0 | 1 => none
    2 => earlier.last()?.canceled_at
    3 => booking.from + 2 * day - draw_minutes(edit rng, 3 * 24)
    else => booking.from - draw_minutes(edit rng, 10 * 24)
  }
}

// At 30 cents an hour, every odd number of minutes ends in half a cent.
fn draw_rate(edit rng: Rng) -> Int {
  any_rate = rng.below(1000_00)
  pick(edit rng, [0, 30, any_rate, any_rate, any_rate, any_rate])
}

fn draw_prices(edit rng: Rng) -> Prices {
  Prices { setup: draw_rate(edit rng), running: draw_rate(edit rng), idle: draw_rate(edit rng) }
}

fn draw_tiers(edit rng: Rng) -> List<FeeTier> {
  var tiers = List<FeeTier>(), notice_under = 0, percent = 100
  for _ in 0..rng.below(5) {
    notice_under += 1 + rng.below(3)
    if rng.below(3) > 0 { percent = rng.below(percent + 1) }
    tiers.push(FeeTier { notice_under, percent })
  }

  rng.shuffle(edit tiers)
  tiers
}

pub fn draw_world(seed: u64) -> World {
  var rng = random.new(seed)
  middle = march(27, 0)
  var world = World {
    middle,
    staffed: draw_prices(edit rng),
    unstaffed: draw_prices(edit rng),
    tiers: draw_tiers(edit rng),
  }

  for number in 0..rng.below(10) {
    var booking = Event { ..draw_event(edit rng, middle, 60), id: "R{number}" }
    booking.canceled_at = draw_cancellation(edit rng, booking, world.bookings)
    if not clashes(world.bookings, booking) { world.bookings.push(booking) }
  }

  for _ in 0..rng.below(8) {
    stay = draw_event(edit rng, middle, 30)
    if not clashes(world.stays, stay) { world.stays.push(stay) }
  }

  for _ in 0..rng.below(8) { world.fans.push(draw_event(edit rng, middle, 12)) }
  for _ in 0..rng.below(4) { world.faults.push(draw_event(edit rng, middle, 12)) }
  world
}

fn Event.span(self) -> Span { Span { from: @from, to: @to } }

fn Prices.rates(self) -> Rates {
  Rates { setup: Money.units(@setup), running: Money.units(@running), idle: Money.units(@idle) }
}

pub fn World.records(self) -> Records {
  Records {
    calendar: office(),
    tariff: Tariff {
      staffed: @staffed.rates(),
      unstaffed: @unstaffed.rates(),
      cancellation_fees: @tiers,
    },
    reservations: @bookings.map(each => Reservation {
      id: each.id,
      group: each.group,
      span: each.span(),
      canceled_at: if each.canceled_at is some(at) { at } else { none },
    }),
    occupancy: @stays.map(each => Occupancy { group: each.group, span: each.span() }),
    fan_runs: @fans.map(each => each.span()),
    faults: @faults.map(each => each.span()),
  }
}
