// Compares whole bills with a slow model that goes through the records a minute at a time. The
// model is written from SPEC.md, README.md and NOTES.md, and calls none of the billing code.
import random
import time
import ./bills { Bill }
import ./calendar { Month }
import ./helpers { month_named, utc, utc_span }
import ./ledger
import ./rules { Cancellation }
import ./spans { Span, all_time }
import ./timeline { Clash, Stretch }
import ./worlds { Event, World, day, draw_careless_world, draw_revision, draw_world }

// A line of a group's bill. A free one has no rate.
pub data Line { group: Text, name: Text, rate: Int = 0, percent: Int = 100 }

// The minutes of a canceled booking that have one fee, and the notice of the first.
pub data Part { booking: Event, first: Int, last: Int, notice: Int, percent: Int }

// The first and last minutes of a day's staffed hours.
pub data Shift { first: Int, last: Int }

// Watches the clocks, and keeps the latest time that they've reached, so that going back over a
// shift's times doesn't open it again.
pub fn shifts_of(world: World) -> List<Shift> {
  staffing = world.staffing
  length = (staffing.closes - staffing.opens - 1).floor_mod(day) + 1
  change = utc(world.place.change)
  var shifts = Map<Int, Shift>(), reached = Int.min_value()
  for minute in world.middle - 15 * day..world.middle + 6 * day {
    offset = if minute < change { world.place.before } else { world.place.after }
    reached = max(reached, minute + offset)
    date = (reached - staffing.opens).floor_div(day)
    weekday = (date + 3).floor_mod(7)  // Day 0 was a Thursday.
    is_working = staffing.weekdays.has(weekday) and not staffing.holidays.has(date)
    if is_working and reached < date * day + staffing.opens + length {
      shifts.get_or_insert(date, Shift { first: minute, last: minute }).last = minute
    }
  }

  shifts.values()
}

// Returns each month's share of the minutes that records can cover. Clocks that go back over a
// month's start don't bring the last month back.
pub fn months_of(world: World) -> Map<Month, Span> {
  change = utc(world.place.change)
  var months = Map<Month, Span>(), reached = Int.min_value()
  for minute in world.middle - 3 * day..world.middle + 5 * day {
    offset = if minute < change { world.place.before } else { world.place.after }
    reached = max(reached, minute + offset)
    month = time.Date.from_day_number(reached.floor_div(day)).year_month()
    months[month] = Span { from: months.get(month)?.from else minute, to: minute + 1 }
  }

  months
}

// Gives each canceled minute its own notice, and gathers those with the same fee.
pub fn parts_of(world: World, shifts: [Shift], booking: Event) -> List<Part> {
  at = booking.canceled_at else return []
  tiers = world.tiers.sorted_by(each => each.notice_under)
  var parts = Map<Int, Part>()
  for minute in max(at, booking.from)..booking.to {
    notice = shifts.count(shift => at <= shift.first and shift.last < minute)
    percent = tiers.first_where(each => notice < each.notice_under)?.percent else 0
    if not parts.has(percent) {
      parts[percent] = Part { booking, first: minute, last: minute, notice, percent }
    }

    if edit parts.get(percent) is some(part) { part.last = minute }
  }

  parts.values()
}

// Returns the parts of the canceled bookings, each before any that it would pay in place of.
pub fn cancellations(world: World, shifts: [Shift]) -> List<Part> {
  world.bookings
    .flat_map(booking => parts_of(world, shifts, booking))
    .sorted_by(each => (each.percent, each.booking.canceled_at else 0, each.booking.id))
    .reversed()
}

// Returns the groups whose changeovers have this minute, in the order that they left. A group
// doesn't leave at the end of a stay that another of its own carries on.
pub fn changeovers_at(world: World, minute: Int) -> List<Text> {
  world.stays
    .filter(stay => 0 <= minute - stay.to < world.changeover)
    .filter(stay => not world.stays.any(next => next.group == stay.group and next.covers(stay.to)))
    .sorted_by(stay => stay.to)
    .map(stay => stay.group)
}

// Returns the group of the tunnel's latest visit, if that ended late and its changeover has this
// minute.
fn late_leaver_at(world: World, minute: Int) -> Text? {
  begun = world.stays.filter(stay => stay.from <= minute)
  last = try begun.max_by(stay => stay.to)
  is_late = not world.bookings.any(each => each.group == last.group and each.covers(last.to - 1))
  if is_late and 0 <= minute - last.to < world.changeover { last.group } else { none }
}

// Returns each line that gets this minute.
fn lines_at(world: World, shifts: [Shift], canceled: [Part], minute: Int) -> List<Line> {
  (prices, staffing) = if shifts.any(shift => shift.first <= minute <= shift.last) {
    (world.staffed, "staffed")
  } else {
    (world.unstaffed, "unstaffed")
  }

  holder = world.bookings.first_where(each => each.is_live(minute))?.group
  occupant = world.stays.first_where(each => each.covers(minute))?.group
  is_faulty = world.faults.any(each => each.covers(minute))
  leavers = changeovers_at(world, minute)

  var lines = List<Line>()
  if occupant is some(group) {
    prefix = if holder == group { "" } else { "overrun_" }
    if is_faulty {
      lines.push(Line { group, name: "fault" })
    } else if world.fans.any(each => each.covers(minute)) {
      lines.push(Line { group, name: "{prefix}running {staffing}", rate: prices.running })
    } else {
      lines.push(Line { group, name: "{prefix}setup {staffing}", rate: prices.setup })
    }
  }

  if holder is some(group) and occupant != group {
    if is_faulty {
      lines.push(Line { group, name: "fault" })
    } else if late_leaver_at(world, minute) is some(late) and late != group {
      lines.push(Line { group: late, name: "changeover {staffing}", rate: prices.setup })
      lines.push(Line { group, name: "displaced" })
    } else if occupant is none and leavers.has(group) {
      lines.push(Line { group, name: "changeover {staffing}", rate: prices.setup })
    } else if occupant is none {
      lines.push(Line { group, name: "idle {staffing}", rate: prices.idle })
    } else {
      lines.push(Line { group, name: "displaced" })
    }
  }

  if not is_faulty and holder is none and occupant is none and leavers.last() is some(group) {
    lines.push(Line { group, name: "changeover {staffing}", rate: prices.setup })
  }

  var has_fee = false
  for each in canceled {
    if minute < each.first or minute > each.last { continue }
    group = each.booking.group
    terms = "{each.booking.id}, {each.notice} days, {each.percent}%"
    if each.percent == 0 {
      lines.push(Line { group, name: "in time {terms}" })
    } else if is_faulty {
      lines.push_unique(Line { group, name: "fault" })
    } else if holder is not none or occupant is not none or not leavers.is_empty() {
      lines.push(Line { group, name: "filled {each.booking.id}" })
    } else if has_fee {
      lines.push(Line { group, name: "outranked {each.booking.id}" })
    } else {
      name = "fee {terms} {staffing}"
      lines.push(Line { group, name, rate: prices.idle, percent: each.percent })
      has_fee = true
    }
  }

  lines
}

pub fn model_minutes(world: World, period: Span = all_time) -> Map<Line, Int> {
  shifts = shifts_of(world)
  canceled = cancellations(world, shifts)
  var minutes = Map<Line, Int>()
  for minute in world.middle - 3 * day..world.middle + 5 * day {
    if not period.has(minute) { continue }
    for line in lines_at(world, shifts, canceled, minute) { minutes.increment(line) }
  }

  minutes
}

fn describe(group: Str, name: Str, minutes: Int, rate: Int, cents: Int) -> Text {
  "{group}: {name}: {minutes} minutes at {rate}, {cents} cents"
}

fn cents_for(line: Line, minutes: Int) -> Int { (line.rate * minutes * line.percent + 3000) / 6000 }

// Returns the cents by which each group's total for each month before `chosen` has changed.
fn model_changes(now: World, then: World, chosen: Month) -> Map<(Text, Month), Int> {
  var changes = Map<(Text, Month), Int>()
  for (world, sign) in [(now, 1), (then, -1)] {
    for month, span in months_of(world) {
      if month >= chosen { continue }
      for line, minutes in model_minutes(world, span) {
        changes.get_or_insert((line.group, month), 0) += sign * cents_for(line, minutes)
      }
    }
  }

  changes
}

fn model_lines(
  world: World,
  period: Span = all_time,
  changes: Map<(Text, Month), Int> = Map(),
) -> List<Text> {
  var lines = List<Text>(), totals = Map<Text, Int>()
  for (group, month), cents in changes {
    if cents == 0 { continue }
    lines.push("{group}: {month} changed by {cents}")
    totals.get_or_insert(group, 0) += cents
  }

  for line, minutes in model_minutes(world, period) {
    cents = cents_for(line, minutes)
    lines.push(describe(line.group, line.name, minutes, line.rate, cents))
    totals.get_or_insert(line.group, 0) += cents
  }

  (lines + totals.map((group, cents) => "{group}: total {cents}")).sorted()
}

// Returns each way to report the first minute that two groups share.
pub fn first_clashes(world: World) -> List<Clash> {
  var found = List<Clash>()
  for at in world.middle - 3 * day..world.middle + 5 * day {
    found += rivals_at(world.bookings, at).map(groups => Clash { kind: :both_hold, groups, at })
    found += rivals_at(world.stays, at).map(groups => Clash { kind: :both_occupy, groups, at })
    if not found.is_empty() { break }
  }

  found
}

fn rivals_at(events: [Event], minute: Int) -> List<(Text, Text)> {
  groups = events.filter(each => each.is_live(minute)).map(each => each.group)
  groups.flat_map(a => groups.filter(b => b != a).map(b => (a, b)))
}

fn terms_of(each: Cancellation) -> Text {
  "{each.reservation}, {each.notice_days} days, {each.percent}%"
}

fn real_lines(all: [Bill]) -> List<Text> {
  var lines = List<Text>()
  for bill in all {
    for line in bill.charged {
      use = if line.use is :canceled(each) { "fee {terms_of(each)}" } else { "{line.use}" }
      name = if line.is_staffed { "{use} staffed" } else { "{use} unstaffed" }
      lines.push(describe(bill.group, name, line.minutes, line.rate.units, line.amount.units))
    }

    for line in bill.waived {
      name = match line.reason {
        :fault => "fault"
        :displaced => "displaced"
        :canceled_in_time(each) => "in time {terms_of(each)}"
        :filled_again(id) => "filled {id}"
        :other_fee_charged(id) => "outranked {id}"
      }

      lines.push(describe(bill.group, name, line.minutes, 0, 0))
    }

    for line in bill.corrections {
      lines.push("{bill.group}: {line.month} changed by {line.amount.units}")
    }

    lines.push("{bill.group}: total {bill.total.units}")
  }

  lines.sorted()
}

test "the bills match the model" (seed: u64) {
  world = draw_world(seed)
  expect real_lines(bills.of(world.records())) == model_lines(world)
}

test "each month's bills match the model" (seed: u64) {
  world = draw_world(seed)
  monthly = ledger.of(world.records())
  for month, span in months_of(world) {
    expect real_lines(monthly.bills(month)) == model_lines(world, span)
  }
}

test "each month's corrected bills match the model" (seed: u64) {
  var rng = random.stream(seed, 2)
  now = draw_world(seed)
  then = draw_revision(edit rng, now)
  var months = months_of(now)

  // No world has records in this month, so its bills have only corrections.
  months[month_named("2030-01")] = utc_span("2030-01-02T00:00", "2030-01-30T00:00")
  for month, span in months {
    all = ledger.of(now.records()).corrected_bills(month, ledger.of(then.records()))
    expect real_lines(all) == model_lines(now, span, model_changes(now, then, month))
  }
}

test "records are refused at the first minute that two groups share, and else billed" (seed: u64) {
  world = draw_careless_world(seed)
  clashes = first_clashes(world)
  all = bills.of(world.records()) catch Clash(clash) {
    expect clashes.has(clash)
    return
  }

  expect clashes.is_empty()
  expect real_lines(all) == model_lines(world)
}

// The proofs and the bills see staffing only where a minute is charged, but the timeline shows
// more.
test "every stretch of the timeline is staffed just when the model says" (seed: u64) {
  world = draw_world(seed)
  shifts = shifts_of(world)
  for stretch in world.records().stretches() {
    for minute in stretch.span.from..stretch.span.to {
      expect stretch.scene.is_staffed == shifts.any(shift => shift.first <= minute <= shift.last)
    }
  }
}

test "a month's timeline is the whole one, cut where the model's months meet" (seed: u64) {
  world = draw_world(seed)
  records = world.records()
  for month, span in months_of(world) {
    expected = records.stretches().filter_map(each => {
      Stretch { ..each, span: try each.span.part(span.from, span.to) }
    })

    expect records.stretches_in(month) == expected
  }
}

// Whole bills seldom begin or end at a clock change, which is where a shift is most easily missed.
test "the calendar matches the model in short periods around a clock change" (seed: u64) {
  world = draw_world(seed)
  shifts = shifts_of(world)
  calendar = world.records().calendar
  edges = [-1500, -61, -30, -1, 0, 1, 30, 61, 1500].map(step => utc(world.place.change) + step)
  for i, from in edges {
    for to in edges[i + 1..] {
      touched = shifts.filter(shift => from <= shift.last and shift.first < to)
      expect calendar.staffed(Span { from, to })
        == touched.map(shift => Span { from: max(from, shift.first), to: min(to, shift.last + 1) })
      expect calendar.notice_days(from, to)
        == shifts.count(shift => from <= shift.first and shift.last < to)
      expect calendar.notice_steps(from, to).map(step => step - 1)
        == shifts.filter(shift => from <= shift.first and shift.last < to).map(shift => shift.last)
    }
  }
}
