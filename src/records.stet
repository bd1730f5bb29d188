// What the facility manager recorded, and the timeline that follows from it.
import ./calendar { Calendar }
import ./rules { Cancellation, Charge, Scene }
import ./spans { Minute, Span }
import ./tariff { Tariff }
import ./timeline { Fact, Mark, Stretch, is_marked, shows }

// A cancellation gives up the minutes from `canceled_at` on. The group still holds any before it.
pub data Reservation { id: Text, group: Text, span: Span, canceled_at: Minute? = none }

pub data Occupancy { group: Text, span: Span }

// Each list may be in any order. Groups are compared exactly.
pub data Records {
  calendar: Calendar,
  tariff: Tariff,
  reservations: List<Reservation> = [],
  occupancy: List<Occupancy> = [],
  fan_runs: List<Span> = [],
  faults: List<Span> = [],
}

// Returns the booked and actual time as one timeline. Fails with a `timeline.Clash` if two groups
// hold, or are in the tunnel for, the same minute.
pub fn Records.stretches(self) -> List<Stretch> {
  var marks = @marks()
  if period_of(marks) is some(period) {
    marks += @calendar.staffed(period).map(span => Mark { span, fact: :staffed })
  }

  timeline.lay_out(marks)
}

fn Records.marks(self) -> List<Mark> {
  @reservations.filter_map(reservation => reservation.held())
    + @reservations.filter_map(reservation => @given_up(reservation))
    + @occupancy.map(stay => Mark { span: stay.span, fact: :occupied(stay.group) })
    + @fan_runs.map(span => Mark { span, fact: :fan_on })
    + @faults.map(span => Mark { span, fact: :fault })
}

fn Reservation.held(self) -> Mark? {
  Mark { span: try @span.part(@span.from, @canceled_at else @span.to), fact: :held(@group) }
}

fn Records.given_up(self, reservation: Reservation) -> Mark? {
  at = try reservation.canceled_at
  span = try reservation.span.part(at, reservation.span.to)
  notice_days = @calendar.notice_days(at, reservation.span.from)
  cancellation = Cancellation {
    reservation: reservation.id,
    group: reservation.group,
    at,
    notice_days,
    percent: @tariff.fee_percent(notice_days),
  }

  Mark { span, fact: :canceled(cancellation) }
}

fn period_of(marks: [Mark]) -> Span? {
  first = try marks.min_by(mark => mark.span.from)
  last = try marks.max_by(mark => mark.span.to)
  Span { from: first.span.from, to: last.span.to }
}
