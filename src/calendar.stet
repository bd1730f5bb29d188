// The facility's working days and staffed hours, on its local clocks.
import time
import zone
import ./spans { Minute, Span }

pub type Weekday = mon | tue | wed | thu | fri | sat | sun

// Each working day has one shift. If `closes` isn't after `opens`, the shift ends on the next day.
pub data Calendar {
  zone: zone.Zone,
  working_days: List<Weekday>,
  holidays: Set<time.Date>,
  opens: time.TimeOfDay,
  closes: time.TimeOfDay,
}

// Returns the staffed parts of `period`, in order.
pub fn Calendar.staffed(self, period: Span) -> List<Span> {
  @shifts_around(period).filter_map(((opens, closes)) => period.part(opens, closes))
}

// Counts the working days whose whole shift lies between a cancellation and the start of its
// reservation.
pub fn Calendar.notice_days(self, canceled_at: Minute, start: Minute) -> Size {
  if canceled_at >= start { return 0 }
  shifts = @shifts_around(Span { from: canceled_at, to: start })
  shifts.count(((opens, closes)) => canceled_at <= opens and closes <= start)
}

fn Calendar.is_working_day(self, date: time.Date) -> Bool {
  @working_days.has(Weekday.all[date.weekday() - 1]) and not @holidays.has(date)
}

// Returns when each shift that may touch `period` opens and closes. They aren't Spans, since one
// may reach past the range of a Minute.
fn Calendar.shifts_around(self, period: Span) -> List<(Int, Int)> {
  // A night shift may have begun the day before. Clocks that go back over midnight can show an
  // earlier date than they already have, hence the day after.
  first = add_days(@zone.to_local(spans.moment(period.from)).date, -1)
  last = add_days(@zone.to_local(spans.moment(period.to)).date, 1)
  first.through(last).filter_map(date => @shift_on(date))
}

fn Calendar.shift_on(self, date: time.Date) -> (Int, Int)? {
  if not @is_working_day(date) { return none }
  opens = @first_minute_at(date, @opens)
  closes = @first_minute_at(if @opens < @closes { date } else { add_days(date, 1) }, @closes)
  if opens < closes { (opens, closes) } else { none }  // A clock change can skip a whole shift.
}

// Returns the first minute that starts with the clocks showing this time or a later one.
fn Calendar.first_minute_at(self, date: time.Date, clock: time.TimeOfDay) -> Int {
  reached = match @zone.to_moment(zone.LocalTime { date, time: clock }) {
    :unique(moment) | :ambiguous(moment, _) => moment
    :skipped(before, _) => @zone.next_change(before) else panic("a change skipped this time")
  }

  reached.ms().ceil_div(60_000)
}

fn add_days(date: time.Date, days: Int) -> time.Date {
  date.plus_days(days) else panic("the days around a Minute have dates")
}
