// What the facility manager recorded, and the timeline that follows from it.
part lemmas/scenes

import ./calendar { Calendar, Month }
import ./cancellations
import ./changeovers
import ./fairness
import ./promises
import ./rules { Cancellation, Charge, Scene }
import ./spans { Minute, Span, all_time }
import ./tariff { Tariff }
import ./timeline { Clash, Fact, Mark, Stretch, is_covered, is_marked, shows }

// A cancellation gives up the minutes from `canceled_at` on. The group still holds any before it.
pub data Reservation { id: Text, group: Text, span: Span, canceled_at: Minute? = none }

pub data Occupancy { group: Text, span: Span }

// Each list may be in any order. Groups are compared exactly.
pub data Records {
  calendar: Calendar,
  tariff: Tariff,
  reservations: List<Reservation> = [],
  occupancy: List<Occupancy> = [],
  fan_runs: List<Span> = [],
  faults: List<Span> = [],
}

// Returns the booked and actual time as one timeline. Fails if two groups hold, or are in the
// tunnel for, the same minute.
pub fn Records.stretches(self) -> List<Stretch> fails Clash {
  claim if succeeds { is_timeline_of(self, result) }
  claim if succeeds {
    every stretch in result {
      every minute in stretch.span.from..stretch.span.to {
        fairness.is_fair(self, stretch.scene.charge(), minute)
      }
    }
  }

  claim if succeeds {
    every minute: Int { promises.is_undisputed(self, minute) }
  }

  claim if fails Clash(clash) { promises.has_clash(self, clash) }

  marks = @marks()
  stretches = timeline.lay_out(marks)
  prove every stretch in stretches {
    every minute in stretch.span.from..stretch.span.to {
      is_exact(self, stretch.scene, minute)
        and fairness.is_fair(self, stretch.scene.charge(), minute)
    }
  } by {
    charge_is_owed_and_fair(self, marks, stretch.scene, minute)
  }

  stretches
}

// Returns the timeline, cut at a month's ends. It fails for a clash in any month.
pub fn Records.stretches_in(self, month: Month) -> List<Stretch> fails Clash {
  all = @stretches()
  timeline.cut(all, @calendar.span_of(month) else return [])
}

// Returns the parts of `period` in which the fan ran with nobody in the tunnel. Laying out the
// timeline again for this would take nearly as long as the bills do.
internal fn Records.unattended_runs(self, period: Span) -> List<Span> {
  claim spans.is_in_order(result)
  claim every minute: Int {
    spans.is_in_any(result, minute) == (period.has(minute) and promises.is_unattended(self, minute))
  }

  fan_off = period.without(@fan_runs)
  period.without(fan_off + @occupancy.map(stay => stay.span))
}

// Whether the stretches are in order, have every minute that's claimed, and charge what's owed.
// Being in order, they share no minute, so none is charged twice.
pub spec fn is_timeline_of(records: Records, stretches: [Stretch]) -> Bool {
  timeline.is_in_order(stretches)
    and (every minute: Int {
      if promises.is_claimed(records, minute) {
        any stretch in stretches { stretch.span.has(minute) }
      }
    })
    and every stretch in stretches {
      every minute in stretch.span.from..stretch.span.to {
        is_exact(records, stretch.scene, minute)
      }
    }
}

// Whether the scene charges just what's owed for a minute, and knows if that's in staffed hours.
pub spec fn is_exact(records: Records, scene: Scene, minute: Int) -> Bool {
  opaque
  (every charge: Charge {
    (scene.charge() == charge) == promises.owes(records, charge, minute)
  }) and if scene.charge() is not none { scene.is_staffed == records.calendar.is_staffed(minute) }
}

// Whether the marks have just the faults, reservations and stays that the records have for a
// minute. Those decide who pays for it.
internal spec fn agree_on_who_pays(records: Records, marks: [Mark], minute: Int) -> Bool {
  is_marked(marks, :fault, minute) == promises.is_faulty(records, minute)
    and (every group: Text {
      is_marked(marks, :held(group), minute) == promises.holds(records, group, minute)
    })
    and (every terms: Cancellation {
      is_marked(marks, :canceled(terms), minute) == promises.is_canceled(records, terms, minute)
    })
    and every group: Text {
      is_marked(marks, :occupied(group), minute) == promises.occupies(records, group, minute)
    }
}

// Whether the marks say all that the records do about a minute.
spec fn agree(records: Records, marks: [Mark], minute: Int) -> Bool {
  agree_on_who_pays(records, marks, minute)
    and is_marked(marks, :fan_on, minute) == promises.is_fan_on(records, minute)
    and (every group: Text {
      is_marked(marks, :changeover(group), minute)
        == promises.owes_changeover(records, group, minute)
    })
    and if promises.is_claimed(records, minute) {
      is_covered(marks, minute)
        and is_marked(marks, :staffed, minute) == records.calendar.is_staffed(minute)
    }
}

fn Records.marks(self) -> List<Mark> {
  claim if succeeds {
    every minute: Int { agree(self, result, minute) }
  }

  claim if succeeds { timeline.are_changeovers_apart(result) }
  claim if fails Clash(clash) { promises.has_clash(self, clash) }

  held = @held_marks()
  canceled = cancellations.marks(self)
  stays = @occupancy.map(stay => Mark { span: stay.span, fact: :occupied(stay.group) })
  fans = @fan_runs.map(span => Mark { span, fact: :fan_on })
  faults = @faults.map(span => Mark { span, fact: :fault })
  after_stays = if @tariff.changeover_minutes > 0 {
    changeovers.marks(self, held + canceled + stays + faults)
  } else {
    []
  }

  recorded = held + canceled + stays + fans + faults + after_stays
  prove every minute: Int {
    if promises.is_claimed(self, minute) { is_covered(recorded, minute) }
  }

  all = recorded + @staffing(recorded)

  // Each kind of fact comes from just one of those lists.
  prove every minute: Int {
    is_marked(all, :fault, minute) == promises.is_faulty(self, minute)
  }

  prove every minute: Int {
    is_marked(all, :fan_on, minute) == promises.is_fan_on(self, minute)
  }

  prove every minute: Int {
    every group: Text {
      is_marked(all, :held(group), minute) == promises.holds(self, group, minute)
    }
  }

  prove every minute: Int {
    every group: Text {
      is_marked(all, :changeover(group), minute) == promises.owes_changeover(self, group, minute)
    }
  }

  all
}

fn Records.held_marks(self) -> List<Mark> {
  claim every mark in result { mark.fact is :held(_) }
  claim every minute: Int {
    every group: Text {
      is_marked(result, :held(group), minute) == promises.holds(self, group, minute)
    }
  }

  claim every minute: Int {
    every each in @reservations {
      if promises.is_held(each, minute) { is_covered(result, minute) }
    }
  }

  @reservations.filter_map(reservation => reservation.held())
}

fn Records.staffing(self, recorded: [Mark]) -> List<Mark> {
  claim every mark in result { mark.fact is :staffed }
  claim every minute: Int {
    if is_covered(recorded, minute) {
      is_marked(result, :staffed, minute) == @calendar.is_staffed(minute)
    }
  }

  period = period_of(recorded) else return []
  @calendar.staffed(period).map(span => Mark { span, fact: :staffed })
}

fn Reservation.held(self) -> Mark? {
  claim if result is some(mark) { mark.fact == :held(@group) }
  claim every minute: Int {
    (result is some(mark) and mark.span.has(minute)) == promises.is_held(self, minute)
  }

  Mark { span: try @span.part(@span.from, @canceled_at else @span.to), fact: :held(@group) }
}

fn period_of(marks: [Mark]) -> Span? {
  first = try marks.min_by(mark => mark.span.from)
  last = try marks.max_by(mark => mark.span.to)
  Span { from: first.span.from, to: last.span.to }
}
