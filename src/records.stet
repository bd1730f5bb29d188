// What the facility manager recorded, and the timeline that follows from it.
import ./calendar { Calendar }
import ./promises
import ./rules { Cancellation, Scene }
import ./spans { Minute, Span }
import ./tariff { Tariff }
import ./timeline { Clash, Fact, Mark, Stretch, is_marked, shows }

// A cancellation gives up the minutes from `canceled_at` on. The group still holds any before it.
pub data Reservation { id: Text, group: Text, span: Span, canceled_at: Minute? = none }

pub data Occupancy { group: Text, span: Span }

// Each list may be in any order. Groups are compared exactly.
pub data Records {
  calendar: Calendar,
  tariff: Tariff,
  reservations: List<Reservation> = [],
  occupancy: List<Occupancy> = [],
  fan_runs: List<Span> = [],
  faults: List<Span> = [],
}

// Returns the booked and actual time as one timeline. Fails with a `timeline.Clash` if two groups
// hold, or are in the tunnel for, the same minute.
pub fn Records.stretches(self) -> List<Stretch> {
  // No minute is in two stretches, so none is charged twice.
  claim if succeeds {
    every i in 0..result.size {
      every j in i + 1..result.size { result[i].span.to <= result[j].span.from }
    }
  }

  claim if succeeds {
    every minute: Int {
      if promises.is_taken(self, minute) {
        any stretch in result { stretch.span.has(minute) }
      }
    }
  }

  claim if succeeds {
    every stretch in result {
      every minute in stretch.span.from..stretch.span.to {
        promises.is_fair(self, stretch.scene.charge(), minute)
      }
    }
  }

  claim if fails Clash(clash) {
    (a, b) = clash.groups
    a != b and match clash.kind {
      :both_hold => promises.holds(self, a, clash.at) and promises.holds(self, b, clash.at)
      :both_occupy => promises.occupies(self, a, clash.at) and promises.occupies(self, b, clash.at)
    }
  }

  marks = @marks()
  stretches = timeline.lay_out(marks)
  prove every stretch in stretches {
    every minute in stretch.span.from..stretch.span.to {
      promises.is_fair(self, stretch.scene.charge(), minute)
    }
  } by {
    charge_is_fair(self, marks, stretch.scene, minute)
  }

  stretches
}

proof fn charge_is_fair(records: Records, marks: [Mark], scene: Scene, minute: Int) {
  require agree(records, marks, minute)
  require every fact: Fact { shows(scene, fact) == is_marked(marks, fact, minute) }
  claim promises.is_fair(records, scene.charge(), minute)

  prove every stay in records.occupancy {
    if stay.span.has(minute) { shows(scene, :occupied(stay.group)) }
  }

  prove every each in records.reservations {
    if promises.is_held(each, minute) { shows(scene, :held(each.group)) }
  }
}

// Whether the marks say what the records do about a minute.
spec fn agree(records: Records, marks: [Mark], minute: Int) -> Bool {
  is_marked(marks, :fault, minute) == promises.is_faulty(records, minute)
    and is_marked(marks, :fan_on, minute) == promises.is_fan_on(records, minute)
    and (every group: Text {
      is_marked(marks, :held(group), minute) == promises.holds(records, group, minute)
    })
    and (every group: Text {
      is_marked(marks, :occupied(group), minute) == promises.occupies(records, group, minute)
    })
    and every cancellation: Cancellation {
      if is_marked(marks, :canceled(cancellation), minute) {
        any reservation in records.reservations {
          reservation.group == cancellation.group and promises.is_given_up(reservation, minute)
        }
      }
    }
}

fn Records.marks(self) -> List<Mark> {
  claim every minute: Int { agree(self, result, minute) }

  recorded = @reservations.filter_map(reservation => reservation.held())
    + @reservations.filter_map(reservation => @given_up(reservation))
    + @occupancy.map(stay => Mark { span: stay.span, fact: :occupied(stay.group) })
    + @fan_runs.map(span => Mark { span, fact: :fan_on })
    + @faults.map(span => Mark { span, fact: :fault })
  recorded + @staffing(recorded)
}

fn Records.staffing(self, recorded: [Mark]) -> List<Mark> {
  claim every mark in result { mark.fact is :staffed }

  period = period_of(recorded) else return []
  @calendar.staffed(period).map(span => Mark { span, fact: :staffed })
}

fn Reservation.held(self) -> Mark? {
  claim if result is some(mark) { mark.fact == :held(@group) }
  claim every minute: Int {
    (result is some(mark) and mark.span.has(minute)) == promises.is_held(self, minute)
  }

  Mark { span: try @span.part(@span.from, @canceled_at else @span.to), fact: :held(@group) }
}

fn Records.given_up(self, reservation: Reservation) -> Mark? {
  claim if result is some(mark) {
    mark.fact is :canceled(each) and each.group == reservation.group
  }

  claim every minute: Int {
    (result is some(mark) and mark.span.has(minute)) == promises.is_given_up(reservation, minute)
  }

  at = try reservation.canceled_at
  span = try reservation.span.part(at, reservation.span.to)
  notice_days = @calendar.notice_days(at, reservation.span.from)
  cancellation = Cancellation {
    reservation: reservation.id,
    group: reservation.group,
    at,
    notice_days,
    percent: @tariff.fee_percent(notice_days),
  }

  Mark { span, fact: :canceled(cancellation) }
}

fn period_of(marks: [Mark]) -> Span? {
  first = try marks.min_by(mark => mark.span.from)
  last = try marks.max_by(mark => mark.span.to)
  Span { from: first.span.from, to: last.span.to }
}
