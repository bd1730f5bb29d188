// What a group owes for each minute, in terms of the manager's own records. `Records.stretches` and
// `bills.of` are proved to charge just this, and fairness.stet has the harms. Nothing here runs.
import ./records { Occupancy, Records, Reservation }
import ./rules { Cancellation, Charge, Item, outranks }
import ./spans { Span, all_time }
import ./tariff { Percent, Tariff }
import ./timeline { Clash }

pub spec fn is_faulty(records: Records, minute: Int) -> Bool {
  any fault in records.faults { fault.has(minute) }
}

pub spec fn is_fan_on(records: Records, minute: Int) -> Bool {
  any run in records.fan_runs { run.has(minute) }
}

// Whether the fan is on with nobody in the tunnel.
pub spec fn is_unattended(records: Records, minute: Int) -> Bool {
  is_fan_on(records, minute) and every stay in records.occupancy { not stay.span.has(minute) }
}

pub spec fn occupies(records: Records, group: Text, minute: Int) -> Bool {
  any stay in records.occupancy { stay.group == group and stay.span.has(minute) }
}

pub spec fn is_given_up(reservation: Reservation, minute: Int) -> Bool {
  reservation.span.has(minute) and reservation.canceled_at is some(at) and at <= minute
}

pub spec fn is_held(reservation: Reservation, minute: Int) -> Bool {
  reservation.span.has(minute) and not is_given_up(reservation, minute)
}

pub spec fn holds(records: Records, group: Text, minute: Int) -> Bool {
  any reservation in records.reservations {
    reservation.group == group and is_held(reservation, minute)
  }
}

// Whether a group reserved a minute, canceled or not.
pub spec fn has_reserved(records: Records, group: Text, minute: Int) -> Bool {
  any each in records.reservations { each.group == group and each.span.has(minute) }
}

// Whether any group is in the tunnel or holds it.
pub spec fn is_taken(records: Records, minute: Int) -> Bool {
  (any stay in records.occupancy { stay.span.has(minute) })
    or (any reservation in records.reservations { is_held(reservation, minute) })
}

// Whether a minute is within a changeover's length of the stay's end.
pub spec fn is_just_after(records: Records, stay: Occupancy, minute: Int) -> Bool {
  stay.span.to <= minute < stay.span.to + records.tariff.changeover_minutes
}

// Whether a group has just left the tunnel empty, outside a fault, and is the one to pay. That's
// the last to leave if it was late or nobody holds the minute, and otherwise the holder.
pub spec fn owes_changeover(records: Records, group: Text, minute: Int) -> Bool {
  opaque
  all_time.has(minute)
    and not is_faulty(records, minute)
    and (every stay in records.occupancy { not stay.span.has(minute) })
    and any stay in records.occupancy {
      stay.group == group
        and is_just_after(records, stay, minute)
        and if follows_late_visit(records, minute) or not is_taken(records, minute) {
          is_latest(records, stay, minute)
        } else {
          holds(records, group, minute)
        }
    }
}

// Whether the tunnel's latest visit is over, and its group hadn't reserved its last minute.
pub spec fn follows_late_visit(records: Records, minute: Int) -> Bool {
  opaque
  any stay in records.occupancy {
    stay.span.to <= minute
      and is_latest(records, stay, minute)
      and not has_reserved(records, stay.group, stay.span.to - 1)
  }
}

// Whether no stay that has begun by this minute ends later than `stay`. Two groups can only tie in
// records that are refused, and their names decide so that the rule has one answer even there.
pub spec fn is_latest(records: Records, stay: Occupancy, minute: Int) -> Bool {
  every other in records.occupancy {
    minute < other.span.from or (other.span.to, other.group[..]) <= (stay.span.to, stay.group[..])
  }
}

pub spec fn is_changeover(records: Records, minute: Int) -> Bool {
  any group: Text { owes_changeover(records, group, minute) }
}

// Whether no two groups hold a minute, and no two are in the tunnel for it.
pub spec fn is_undisputed(records: Records, minute: Int) -> Bool {
  every a: Text {
    every b: Text {
      both_hold = holds(records, a, minute) and holds(records, b, minute)
      both_occupy = occupies(records, a, minute) and occupies(records, b, minute)
      a == b or not (both_hold or both_occupy)
    }
  }
}

// Whether the clash's two groups really share its minute.
pub spec fn has_clash(records: Records, clash: Clash) -> Bool {
  (a, b) = clash.groups
  a != b and match clash.kind {
    :both_hold => holds(records, a, clash.at) and holds(records, b, clash.at)
    :both_occupy => occupies(records, a, clash.at) and occupies(records, b, clash.at)
  }
}

// The fee for a minute that was canceled at `at`, by the minute's own notice.
pub spec fn fee_for(records: Records, at: Int, minute: Int) -> Percent {
  records.tariff.fee_percent(records.calendar.days_between(at, minute))
}

// The start of a minute's part: the run of minutes with its fee, going back no further than
// `first`.
pub spec fn part_start(records: Records, at: Int, first: Int, minute: Int) -> Int {
  opaque

  decreases minute - first

  if minute > first and fee_for(records, at, minute - 1) == fee_for(records, at, minute) {
    part_start(records, at, first, minute - 1)
  } else {
    minute
  }
}

// Whether these are the reservation's own time of canceling, the minute's fee and its part's
// notice.
pub spec fn are_terms_of(
  records: Records,
  reservation: Reservation,
  terms: Cancellation,
  minute: Int,
) -> Bool {
  start = part_start(records, terms.at, max(terms.at, reservation.span.from), minute)
  terms.reservation == reservation.id
    and terms.group == reservation.group
    and reservation.canceled_at == terms.at
    and terms.notice_days == records.calendar.days_between(terms.at, start)
    and terms.percent == fee_for(records, terms.at, minute)
}

pub spec fn is_canceled(records: Records, terms: Cancellation, minute: Int) -> Bool {
  any reservation in records.reservations {
    is_given_up(reservation, minute) and are_terms_of(records, reservation, terms, minute)
  }
}

// Whether any group reserved a minute, canceled or not, was in the tunnel for it, or owes for it as
// changeover.
pub spec fn is_claimed(records: Records, minute: Int) -> Bool {
  (any stay in records.occupancy { stay.span.has(minute) })
    or (any reservation in records.reservations { reservation.span.has(minute) })
    or is_changeover(records, minute)
}

// Whether a group owes this charge for a minute. This is the whole rule.
pub spec fn owes(records: Records, charge: Charge, minute: Int) -> Bool {
  is_in = occupies(records, charge.group, minute)
  is_holder = holds(records, charge.group, minute)
  is_running = is_fan_on(records, minute)
  not is_faulty(records, minute) and match charge.use {
    :setup => is_in and is_holder and not is_running
    :running => is_in and is_holder and is_running
    :overrun_setup => is_in and not is_holder and not is_running
    :overrun_running => is_in and not is_holder and is_running
    :idle => is_holder
      and not is_changeover(records, minute)
      and every stay in records.occupancy { not stay.span.has(minute) }
    :changeover => owes_changeover(records, charge.group, minute)
    :canceled(terms) => terms.group == charge.group and owes_fee(records, terms, minute)
  }
}

pub spec fn owes_fee(records: Records, terms: Cancellation, minute: Int) -> Bool {
  not is_taken(records, minute)
    and not is_changeover(records, minute)
    and is_canceled(records, terms, minute)
    and terms.percent > 0
    and every other: Cancellation {
      if is_canceled(records, other, minute) { other == terms or outranks(terms, other) }
    }
}

pub spec fn owes_item(records: Records, item: Item, minute: Int) -> Bool {
  opaque
  owes(records, item.charge, minute) and records.calendar.is_staffed(minute) == item.is_staffed
}

pub spec fn minutes_owed(records: Records, period: Span, item: Item) -> Int {
  opaque

  claim result >= 0

  range_list(period.from, period.to).count(minute => owes_item(records, item, minute))
}

// The item's price for an hour, in cents.
pub spec fn rate_owed(tariff: Tariff, item: Item) -> Int {
  claim result >= 0

  rates = if item.is_staffed { tariff.staffed } else { tariff.unstaffed }
  match item.charge.use {
    :setup => rates.setup.units
    :running => rates.running.units
    :overrun_setup => rates.setup.units
    :overrun_running => rates.running.units
    :idle => rates.idle.units
    :changeover => rates.setup.units
    :canceled(_) => rates.idle.units
  }
}

pub spec fn percent_owed(charge: Charge) -> Int {
  if charge.use is :canceled(terms) { terms.percent } else { 100 }
}

// Half a cent rounds up.
pub spec fn cents_owed(records: Records, period: Span, item: Item) -> Int {
  opaque

  claim result >= 0

  exact = rate_owed(records.tariff, item) * minutes_owed(records, period, item)
    * percent_owed(item.charge)
  (exact + 3000) / 6000
}

pub spec fn cents_owed_by(records: Records, period: Span, group: Text, items: [Item]) -> Int {
  items.sum(item => if item.charge.group == group { cents_owed(records, period, item) } else { 0 })
}

// Whether some of what a group owes, counted once each, is already more than Money can hold.
pub spec fn owes_too_much(records: Records, period: Span, group: Text) -> Bool {
  opaque
  any items: List<Item> {
    cents_owed_by(records, period, group, items) > Int.max_value() and every i in 0..items.size {
      every j in 0..i { items[i] != items[j] }
    }
  }
}
