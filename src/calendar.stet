// The facility's working days, staffed hours and months, on its local clocks.
import time
import zone
import ./spans { Minute, Span, all_time, first_minute }

pub type Weekday = mon | tue | wed | thu | fri | sat | sun
pub type Month = time.YearMonth

// Each working day has one shift. If `closes` isn't after `opens`, the shift ends on the next day.
pub data Calendar {
  zone: zone.Zone,
  working_days: List<Weekday>,
  holidays: Set<time.Date>,
  opens: time.TimeOfDay,
  closes: time.TimeOfDay,
}

const minutes_per_day = 24 * 60

// A Zone's clocks are always less than this many days from UTC.
const max_days_off = 8

// Days since 1970, for each date that has a next one.
const first_day = -719_528
const end_day = 2_932_896
type Day = Int where first_day <= it < end_day

// Whether a minute is in the shift of any working day.
pub spec fn Calendar.is_staffed(self, minute: Int) -> Bool {
  opaque
  any day: Day { @works_on(day) and @opening(day) <= minute < @closing(day) }
}

// The number of working days whose whole shift lies between two minutes.
pub spec fn Calendar.days_between(self, from: Int, to: Int) -> Int {
  opaque

  claim 0 <= result <= end_day - first_day

  range_list(first_day, end_day).count(day => @is_between(day, from, to))
}

spec fn Calendar.is_between(self, day: Int, from: Int, to: Int) -> Bool {
  first_day <= day < end_day and @works_on(day) and from <= @opening(day) < @closing(day) <= to
}

// Day 0 was a Thursday.
spec fn Calendar.works_on(self, day: Day) -> Bool {
  weekday: Weekday = match day.floor_mod(7) {
    0 => :thu
    1 => :fri
    2 => :sat
    3 => :sun
    4 => :mon
    5 => :tue
    else => :wed
  }

  @working_days.has(weekday) and not @holidays.has(time.date_of_epoch_day(day))
}

spec fn Calendar.opening(self, day: Day) -> Int {
  @first_minute_at(time.date_of_epoch_day(day), @opens)
}

spec fn Calendar.closing(self, day: Day) -> Int {
  is_overnight = @closes.ms_since_midnight() <= @opens.ms_since_midnight()
  @first_minute_at(time.date_of_epoch_day(if is_overnight { day + 1 } else { day }), @closes)
}

// Whether the clocks have reached a month's first day by this minute, and no later month's.
pub spec fn Calendar.is_in(self, month: Month, minute: Int) -> Bool {
  opaque
  @has_begun(month, minute) and every later: Month {
    if number_of(later) > number_of(month) { not @has_begun(later, minute) }
  }
}

spec fn Calendar.has_begun(self, month: Month, minute: Int) -> Bool {
  midnight = time.TimeOfDay { hour: 0, minute: 0, second: 0, ms: 0 }
  @first_minute_at(time.Date { year: month.year, month: month.month, day: 1 }, midnight) <= minute
}

// Months are numbered from January of the year 0.
pub spec fn number_of(month: Month) -> Int { month.year * 12 + month.month - 1 }

pub spec fn month_numbered(number: Int) -> Month {
  Month { year: max(0, min(number.floor_div(12), 9999)), month: number.floor_mod(12) + 1 }
}

// Returns the staffed parts of `period`, in order.
pub fn Calendar.staffed(self, period: Span) -> List<Span> {
  claim every minute: Int {
    (any span in result { span.has(minute) }) == (period.has(minute) and @is_staffed(minute))
  }

  var found = List<Span>()
  (first, end) = days_around(period)
  for day in first..end {
    invariant every minute: Int {
      (any span in found { span.has(minute) })
        == (period.has(minute) and any done in first..day {
          @works_on(done) and @opening(done) <= minute < @closing(done)
        })
    }

    if not @is_working_day(day) { continue }
    if period.part(@opens_on(day), @closes_on(day)) is some(part) { found.push(part) }
  }

  found
}

// Counts the working days whose whole shift lies between a cancellation and the start of a minute.
pub fn Calendar.notice_days(self, canceled_at: Minute, minute: Minute) -> Size {
  claim result == @days_between(canceled_at, minute)

  @notice_steps(canceled_at, minute).size
}

// Returns the minutes, in order and up to `until`, at which a cancellation gains a day of notice.
// Each is the close of a shift that hadn't opened before the cancellation.
pub fn Calendar.notice_steps(self, canceled_at: Minute, until: Minute) -> List<Minute> {
  claim result.is_sorted() and every step in result { step <= until }
  claim every minute in first_minute..=until {
    result.count(step => step <= minute) == @days_between(canceled_at, minute)
  }

  var steps = List<Minute>()
  if canceled_at >= until { return steps }
  (first, end) = days_around(Span { from: canceled_at, to: until })
  for day in first..end {
    invariant every step in steps { step <= until }
    invariant every minute in first_minute..=until {
      steps.count(step => step <= minute)
        == range_list(first_day, day).count(done => @is_between(done, canceled_at, minute))
    }

    if not @is_working_day(day) { continue }
    opens = @opens_on(day)
    if opens < canceled_at or opens >= until { continue }
    closes = @closes_on(day)
    if opens < closes <= until { steps.push(closes) }  // A clock change can skip a whole shift.
  }

  // The days after the last one add nothing.
  prove every day in range_list(end, end_day) { not @is_between(day, canceled_at, until) }
  prove range_list(first_day, end_day) == range_list(first_day, end) + range_list(end, end_day)
  steps.sorted()
}

pub proof fn canceling_earlier_gives_no_less_notice(
  calendar: Calendar,
  earlier: Int,
  later: Int,
  start: Int,
) {
  require earlier <= later
  claim calendar.days_between(later, start) <= calendar.days_between(earlier, start)
}

// Returns a month's minutes, or none if it's outside their range. It ends as the next one starts.
pub fn Calendar.span_of(self, month: Month) -> Span? {
  claim every minute: Int {
    (result is some(span) and span.has(minute)) == (all_time.has(minute) and @is_in(month, minute))
  }

  all_time.part(@start_of(month), @start_of(try month.plus_months(1)))
}

fn Calendar.start_of(self, month: Month) -> Int {
  claim every minute: Int { @has_begun(month, minute) == (result <= minute) }

  @first_minute_at(month.first_day(), time.TimeOfDay.from_ms_since_midnight(0))
}

// Returns, in order, all the months that may touch `period` on any clocks.
pub fn months_around(period: Span) -> List<Month> {
  claim every calendar: Calendar {
    every month: Month {
      every minute in period.from..period.to {
        if calendar.is_in(month, minute) { result.has(month) }
      }
    }
  }

  (first, end) = days_around(period)
  months_through(month_of(first), month_of(end))
}

fn month_of(day: Day) -> Month { time.Date.from_day_number(day).year_month() }

pub proof fn a_minute_is_in_one_month(calendar: Calendar, minute: Int) {
  require all_time.has(minute)
  claim any month: Month { calendar.is_in(month, minute) }
  claim every a: Month {
    every b: Month {
      if calendar.is_in(a, minute) and calendar.is_in(b, minute) { a == b }
    }
  }

  is_in_a_later_month(calendar, Month { year: 0, month: 1 }, minute)
}

proof fn months_begin_in_order(calendar: Calendar, a: Month, b: Month, minute: Int) {
  about calendar.has_begun(a, minute), calendar.has_begun(b, minute)
  claim if number_of(a) <= number_of(b) and calendar.has_begun(b, minute) {
    calendar.has_begun(a, minute)
  }
}

proof fn is_in_a_later_month(calendar: Calendar, begun: Month, minute: Int) {
  require all_time.has(minute), calendar.has_begun(begun, minute)
  decreases 120_000 - number_of(begun)
  claim any month: Month { calendar.is_in(month, minute) }

  if begun.plus_months(1) is some(next) and calendar.has_begun(next, minute) {
    is_in_a_later_month(calendar, next, minute)
  }
}

pub fn months_through(first: Month, last: Month) -> List<Month> {
  claim result.size == max(0, number_of(last) - number_of(first) + 1)
  claim every i in 0..result.size { number_of(result[i]) == number_of(first) + i }
  claim every month: Month {
    if number_of(first) <= number_of(month) <= number_of(last) {
      result[number_of(month) - number_of(first)] == month
    }
  }

  first.through(last)
}

// Returns the first day whose shift may touch `period`, and the day after the last. The local dates
// at the period's ends wouldn't do, since clocks can go back to an earlier date.
fn days_around(period: Span) -> (Day, Day) {
  // A night shift may have begun the day before.
  first = period.from.floor_div(minutes_per_day) - max_days_off - 1
  (first, period.to.floor_div(minutes_per_day) + max_days_off + 1)
}

proof fn shift_is_near(calendar: Calendar, day: Day) {
  about calendar.works_on(day)
  claim calendar.opening(day) >= (day - max_days_off) * minutes_per_day
  claim calendar.closing(day) <= (day + 2 + max_days_off) * minutes_per_day
}

fn Calendar.is_working_day(self, day: Day) -> Bool {
  claim result == @works_on(day)

  date = time.Date.from_day_number(day)
  @working_days.has(Weekday.all[date.weekday() - 1]) and not @holidays.has(date)
}

// This isn't a Minute, since a shift may reach past their range.
fn Calendar.opens_on(self, day: Day) -> Int {
  claim result == @opening(day)

  @first_minute_at(time.Date.from_day_number(day), @opens)
}

fn Calendar.closes_on(self, day: Day) -> Int {
  claim result == @closing(day)

  @first_minute_at(time.Date.from_day_number(if @opens < @closes { day } else { day + 1 }), @closes)
}

// Returns the first minute that starts with the clocks showing this time or a later one.
fn Calendar.first_minute_at(self, date: time.Date, clock: time.TimeOfDay) -> Int {
  spec wall = zone.LocalTime { date, time: clock }

  // If the clocks ever show this time, the minute starts within 60 s of when they first do.
  claim every shown: Moment {
    if 0 < date.year < 9999 and @zone.shows(shown, wall) {
      (result - 1) * 60_000_000 < shown.micros() and any first: Moment {
        @zone.shows(first, wall) and first.micros() <= result * 60_000_000
      }
    }
  }

  claim (result * 60_000 - date.at(clock).ms()).abs() <= max_days_off * minutes_per_day * 60_000

  reached = match @zone.to_moment(zone.LocalTime { date, time: clock }) {
    :unique(moment) | :ambiguous(moment, _) => moment
    // The clocks jump over this time, at a change that's between these two.
    :skipped(before, after) => min(@zone.next_change(before) else after, after)
  }

  reached.ms().ceil_div(60_000)
}
