// Draws a facility and a crowded week of its records, as plain numbers.
import json
import random { Rng }
import time
import tzdata
import zone
import ./calendar { Calendar, Weekday }
import ./helpers { utc }
import ./records { Occupancy, Records, Reservation }
import ./spans { Span }
import ./tariff { FeeTier, Money, Rates, Tariff }

pub const hour = 60
pub const day = 24 * hour

// Times are minutes since 1970 in UTC.
pub data Event { group: Text, from: Int, to: Int, canceled_at: Int? = none, id: Text = "" }

// Prices are cents for an hour.
pub data Prices { setup: Int, running: Int, idle: Int }

// The clocks are `before` minutes ahead of UTC until `change`, and `after` from then on. These are
// written out, so that the model needs no time zone library.
pub table Place | zone: Str             | change: Str        | before: Int | after: Int {
  nowhere       | "UTC"                 | "2027-03-27T00:00" | 0           | 0
  spring        | "Europe/Berlin"       | "2027-03-28T01:00" | 60          | 120
  autumn        | "Europe/Berlin"       | "2027-10-31T01:00" | 120         | 60
  half_an_hour  | "Australia/Lord_Howe" | "2027-04-03T15:00" | 660         | 630
  no_midnight   | "America/Santiago"    | "2027-09-05T04:00" | -240        | -180
  two_midnights | "America/St_Johns"    | "2010-11-07T02:31" | -150        | -210
  day_skipped   | "Pacific/Apia"        | "2011-12-30T10:00" | -600        | 840
  day_repeated  | "Pacific/Kwajalein"   | "1969-09-30T13:00" | 660         | -720
  month_twice   | "America/St_Johns"    | "2009-11-01T02:31" | -150        | -210
  month_late    | "America/Asuncion"    | "2023-10-01T04:00" | -240        | -180
}

pub data Staffing {
  weekdays: List<Int>,  // Monday is 0.
  holidays: List<Int>,  // Days since 1970.
  opens: Int,           // Minutes since midnight.
  closes: Int,
}

pub data World {
  place: Place,
  middle: Int,  // Every time is in the two weeks before this one, or in the five days after.
  staffing: Staffing,
  staffed: Prices,
  unstaffed: Prices,
  tiers: List<FeeTier>,
  changeover: Int = 0,
  bookings: List<Event> = [],
  stays: List<Event> = [],
  fans: List<Event> = [],
  faults: List<Event> = [],
}

pub fn Event.covers(self, minute: Int) -> Bool { @from <= minute < @to }

pub fn Event.is_live(self, minute: Int) -> Bool {
  @covers(minute) and minute < (@canceled_at else @to)
}

fn clashes(events: [Event], new: Event) -> Bool {
  events.any(each => {
    first = max(each.from, new.from)
    each.group != new.group and each.is_live(first) and new.is_live(first)
  })
}

fn pick<T: Copy>(edit rng: Rng, items: [T]) -> T { items[rng.below(items.size)] }

// Most times are on the hour or a minute from it, so that they often meet or only just miss.
fn draw_minutes(edit rng: Rng, hours: Int) -> Int {
  odd = rng.below(hour)
  rng.below(hours) * hour + pick(edit rng, [0, 0, 0, 1, 59, odd])
}

fn draw_event(edit rng: Rng, middle: Int, longest_hours: Int) -> Event {
  from = middle - 3 * day + draw_minutes(edit rng, 5 * 24)
  to = from + max(1, draw_minutes(edit rng, longest_hours))
  Event { group: pick(edit rng, ["a", "b", "c"]), from, to }
}

// Some cancellations are near the start or the end, and some share their minute with another.
fn draw_cancellation(edit rng: Rng, booking: Event, earlier: [Event]) -> Int? {
  match rng.below(6) {
    0 | 1 => none
    2 => earlier.last()?.canceled_at
    3 => booking.from + 2 * day - draw_minutes(edit rng, 3 * 24)
    else => booking.from - draw_minutes(edit rng, 10 * 24)
  }
}

// At 30 cents an hour, every odd number of minutes ends in half a cent.
fn draw_rate(edit rng: Rng) -> Int {
  any_rate = rng.below(1000_00)
  pick(edit rng, [0, 30, any_rate, any_rate, any_rate, any_rate])
}

fn draw_prices(edit rng: Rng) -> Prices {
  Prices { setup: draw_rate(edit rng), running: draw_rate(edit rng), idle: draw_rate(edit rng) }
}

fn draw_tiers(edit rng: Rng) -> List<FeeTier> {
  var tiers = List<FeeTier>(), notice_under = 0, percent = 100
  for _ in 0..rng.below(5) {
    notice_under += 1 + rng.below(3)
    if rng.below(3) > 0 { percent = rng.below(percent + 1) }
    tiers.push(FeeTier { notice_under, percent })
  }

  rng.shuffle(edit tiers)
  tiers
}

// Many shifts open or close at a time that the clocks skip or repeat.
fn draw_clock(edit rng: Rng, place: Place) -> Int {
  near_change = utc(place.change) + place.before + pick(edit rng, [-60, -30, -1, 0, 1, 30, 60])
  anywhere = draw_minutes(edit rng, 24)
  pick(edit rng, [0, near_change.floor_mod(day), anywhere])
}

fn draw_staffing(edit rng: Rng, place: Place) -> Staffing {
  var staffing = Staffing { weekdays: [], holidays: [], opens: 8 * hour, closes: 18 * hour }
  for weekday in 0..7 {
    if rng.below(4) > 0 { staffing.weekdays.push(weekday) }
  }

  for _ in 0..rng.below(3) {
    staffing.holidays.push(utc(place.change) / day + rng.between(-7, 3))
  }

  if rng.below(4) > 0 {
    staffing.opens = draw_clock(edit rng, place)
    staffing.closes = draw_clock(edit rng, place)
  }

  staffing
}

pub fn draw_world(seed: u64) -> World {
  var rng = random.new(seed)
  place = pick(edit rng, Place.all)
  middle = utc(place.change).floor_div(hour) * hour
  var world = World {
    place,
    middle,
    staffing: draw_staffing(edit rng, place),
    staffed: draw_prices(edit rng),
    unstaffed: draw_prices(edit rng),
    tiers: draw_tiers(edit rng),
  }

  for number in 0..rng.below(10) {
    var booking = Event { ..draw_event(edit rng, middle, 60), id: "R{number}" }
    booking.canceled_at = draw_cancellation(edit rng, booking, world.bookings)
    if not clashes(world.bookings, booking) { world.bookings.push(booking) }
  }

  for _ in 0..rng.below(8) {
    stay = draw_event(edit rng, middle, 30)
    if not clashes(world.stays, stay) { world.stays.push(stay) }
  }

  for _ in 0..rng.below(8) { world.fans.push(draw_event(edit rng, middle, 12)) }
  for _ in 0..rng.below(4) { world.faults.push(draw_event(edit rng, middle, 12)) }
  if rng.below(3) > 0 {
    add_changeovers(edit rng, edit world)
    add_handover(edit rng, edit world)
  }

  world
}

// Short stays soon after others make visits of several stays, and changeovers that overlap. Some
// fall in time that the earlier group still holds.
fn add_changeovers(edit rng: Rng, edit world: World) {
  any_length = draw_minutes(edit rng, 24)
  world.changeover = pick(edit rng, [1, hour, day, any_length, any_length])
  for number in 0..rng.below(4) {
    earlier = rng.choice(world.stays) else return
    booking = Event { ..earlier, to: earlier.to + 3 * hour, id: "S{number}" }
    if rng.below(2) == 0 and not clashes(world.bookings, booking) { world.bookings.push(booking) }
    from = earlier.to + draw_minutes(edit rng, 2)
    to = from + max(1, draw_minutes(edit rng, 2))
    stay = Event { group: pick(edit rng, ["a", "b", "c"]), from, to }
    if not clashes(world.stays, stay) { world.stays.push(stay) }
  }
}

// Books the tunnel back to back, so that a stay ends just on time, or a minute early or late.
fn add_handover(edit rng: Rng, edit world: World) {
  stay = rng.choice(world.stays) else return
  at = stay.to + pick(edit rng, [-1, 0, 1])
  own = Event { group: stay.group, from: at - hour, to: at, id: "H0" }
  next = Event { group: pick(edit rng, ["a", "b", "c"]), from: at, to: at + 2 * hour, id: "H1" }
  for booking in [own, next] {
    if not clashes(world.bookings, booking) { world.bookings.push(booking) }
  }
}

// Adds a booking or a stay, which may clash. Many overlap another by one minute, or only touch it.
pub fn draw_careless_world(seed: u64) -> World {
  var world = draw_world(seed), rng = random.stream(seed, 1)
  edit events = if rng.below(2) == 0 { world.bookings } else { world.stays }
  var added = Event { ..draw_event(edit rng, world.middle, 12), id: "added" }
  if rng.below(2) == 0 and rng.choice(events) is some(other) {
    from = other.canceled_at else other.to
    added.from = from.clamp(other.from + 1, other.to) - rng.below(2)
    added.to = added.from + rng.between(1, hour)
  }

  events.insert(rng.below(events.size + 1), added)
  world
}

// The same facility's file at another time. Records may be gone or new, and a rate, the staffing or
// the changeover may differ. Now and then it's another world altogether.
pub fn draw_revision(edit rng: Rng, world: World) -> World {
  var revised = copy world
  match rng.below(8) {
    0 => return draw_world(u64(rng.below(1000)))
    1 => revised.staffed = draw_prices(edit rng)
    2 => revised.staffing = draw_staffing(edit rng, world.place)
    3 => revised.changeover = draw_minutes(edit rng, 24)
    else => revised.faults.push(draw_event(edit rng, world.middle, 30))
  }

  revised.bookings.retain(_ => rng.below(6) > 0)
  revised.stays.retain(_ => rng.below(6) > 0)
  revised
}

fn Event.span(self) -> Span { Span { from: @from, to: @to } }

fn Prices.rates(self) -> Rates {
  Rates { setup: Money.units(@setup), running: Money.units(@running), idle: Money.units(@idle) }
}

fn clock(minutes: Int) -> time.TimeOfDay { time.TimeOfDay.from_ms_since_midnight(minutes * 60_000) }

pub fn World.records(self) -> Records {
  Records {
    calendar: Calendar {
      zone: tzdata.load(@place.zone) else panic("not a zone"),
      working_days: @staffing.weekdays.map(weekday => Weekday.all[weekday]),
      holidays: Set.of(@staffing.holidays.map(date => time.Date.from_day_number(date))),
      opens: clock(@staffing.opens),
      closes: clock(@staffing.closes),
    },
    tariff: Tariff {
      staffed: @staffed.rates(),
      unstaffed: @unstaffed.rates(),
      cancellation_fees: @tiers,
      changeover_minutes: @changeover,
    },
    reservations: @bookings.map(each => Reservation {
      id: each.id,
      group: each.group,
      span: each.span(),
      canceled_at: if each.canceled_at is some(at) { at } else { none },
    }),
    occupancy: @stays.map(each => Occupancy { group: each.group, span: each.span() }),
    fan_runs: @fans.map(each => each.span()),
    faults: @faults.map(each => each.span()),
  }
}

// Writes the local time, or UTC within a day of the clock change. A place's offsets hold only for
// the weeks around that, so a time that's further off is in UTC too.
fn World.written(self, minute: Int) -> Text {
  change = utc(@place.change)
  if not (day < (minute - change).abs() < 20 * day) {
    return zone.format(`"%FT%H:%MZ"`, spans.moment(minute))
  }

  offset = if minute < change { @place.before } else { @place.after }
  zone.format(`"%FT%H:%M"`, spans.moment(minute + offset))
}

fn object(fields: [(Str, Text)]) -> Text {
  "\{" + fields.map(((name, value)) => "{json.quote(name)}: {value}").join(", ") + "}"
}

fn array(items: [Text]) -> Text { "[" + items.join(", ") + "]" }

fn World.events_json(self, events: [Event], has_group: Bool = false) -> Text {
  array(events.map(event => {
    var fields: List<(Str, Text)> = [("from", @written(event.from)), ("to", @written(event.to))]
    if has_group { fields.push(("group", json.quote(event.group))) }
    if event.id != "" { fields.push(("id", json.quote(event.id))) }
    if event.canceled_at is some(at) { fields.push(("canceled_at", @written(at))) }
    object(fields)
  }))
}

fn Prices.json(self) -> Text {
  object([
    ("setup", "{Money.units(@setup)}"),
    ("running", "{Money.units(@running)}"),
    ("idle", "{Money.units(@idle)}"),
  ])
}

fn Staffing.json(self) -> Text {
  object([
    ("working_days", array(@weekdays.map(weekday => json.quote(Weekday.all[weekday].name)))),
    ("holidays", array(@holidays.map(date => json.quote("{time.Date.from_day_number(date)}")))),
    ("opens", json.quote("{clock(@opens)}")),
    ("closes", json.quote("{clock(@closes)}")),
  ])
}

// The file that the manager would write.
pub fn World.json(self) -> Text {
  fees = @tiers.map(tier => {
    object([("notice_under", "{tier.notice_under}"), ("percent", "{tier.percent}")])
  })

  tariff = object([
    ("staffed", @staffed.json()),
    ("unstaffed", @unstaffed.json()),
    ("cancellation_fees", array(fees)),
    ("changeover_minutes", "{@changeover}"),
  ])

  object([
    ("time_zone", json.quote(@place.zone)),
    ("staffing", @staffing.json()),
    ("tariff", tariff),
    ("reservations", @events_json(@bookings, has_group: true)),
    ("occupancy", @events_json(@stays, has_group: true)),
    ("fan_runs", @events_json(@fans)),
    ("faults", @events_json(@faults)),
  ])
}
