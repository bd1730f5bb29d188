// The harms that must never happen, whatever the rule for a minute is. `Records.stretches` is
// proved to keep `is_fair`, and the proofs here rule out the rest for `promises.owes`, which the
// bills are proved to follow. Nothing here runs.
part lemmas/bookings

import ./calendar
import ./promises {
  are_terms_of, fee_for, is_canceled, is_given_up, is_held, is_taken, occupies, owes, owes_fee,
  part_start,
}
import ./records { Records, Reservation }
import ./rules { Cancellation, Charge, Item, outranks }
import ./tariff
import ./spans { Minute, all_time }

// Whether a minute's charge, or its lack of one, wrongs neither a group nor the facility.
pub spec fn is_fair(records: Records, charge: Charge?, minute: Int) -> Bool {
  spares_lost_time(records, charge, minute)
    and forgives_refilled_time(records, charge, minute)
    and names_the_use(records, charge, minute)
    and charges_taken_time(records, charge, minute)
    and charges_canceled_time(records, charge, minute)
}

// Nobody pays during a fault, or while another group is in the tunnel.
spec fn spares_lost_time(records: Records, charge: Charge?, minute: Int) -> Bool {
  if charge is some(paid) {
    not promises.is_faulty(records, minute) and every stay in records.occupancy {
      if stay.span.has(minute) { stay.group == paid.group }
    }
  }
}

// A group pays a cancellation fee only for a minute that it gave up and nobody took.
spec fn forgives_refilled_time(records: Records, charge: Charge?, minute: Int) -> Bool {
  if charge is some(paid) and paid.use is :canceled(_) {
    not is_taken(records, minute) and any reservation in records.reservations {
      reservation.group == paid.group and is_given_up(reservation, minute)
    }
  }
}

// Any other charge says truly what its group was doing.
spec fn names_the_use(records: Records, charge: Charge?, minute: Int) -> Bool {
  if charge is some(paid) {
    is_in = occupies(records, paid.group, minute)
    is_holder = promises.holds(records, paid.group, minute)
    is_running = promises.is_fan_on(records, minute)
    match paid.use {
      :setup => is_in and is_holder and not is_running
      :running => is_in and is_holder and is_running
      :overrun_setup => is_in and not is_holder and not is_running
      :overrun_running => is_in and not is_holder and is_running
      :idle => not is_in and is_holder
      :changeover => not is_in and any stay in records.occupancy {
        stay.group == paid.group and promises.is_just_after(records, stay, minute)
      }
      :canceled(_) => true
    }
  }
}

// Outside faults, a minute that's occupied or held is paid for.
spec fn charges_taken_time(records: Records, charge: Charge?, minute: Int) -> Bool {
  if is_taken(records, minute) and not promises.is_faulty(records, minute) { charge is not none }
}

// Outside faults, a canceled minute that nobody took is paid for, with no less than its own fee.
spec fn charges_canceled_time(records: Records, charge: Charge?, minute: Int) -> Bool {
  every reservation in records.reservations {
    if is_given_up(reservation, minute) and reservation.canceled_at is some(at) {
      share = if charge is some(paid) { promises.percent_owed(paid) } else { 0 }
      is_taken(records, minute)
        or promises.is_faulty(records, minute)
        or share >= fee_for(records, at, minute)
    }
  }
}

pub proof fn no_minute_is_owed_twice(records: Records, a: Charge, b: Charge, minute: Int) {
  require promises.is_undisputed(records, minute),
    owes(records, a, minute),
    owes(records, b, minute)
  claim a == b
}

// A group pays for changeover only while it's out of the tunnel, and within that many minutes of
// being in it.
pub proof fn changeover_follows_leaving(records: Records, group: Text, minute: Int) {
  require owes(records, Charge { group, use: :changeover }, minute)
  claim not occupies(records, group, minute)
  claim any earlier in minute - records.tariff.changeover_minutes..minute {
    occupies(records, group, earlier)
  }

  prove every stay in records.occupancy { occupies(records, stay.group, stay.span.to - 1) }
}

pub proof fn no_minutes_means_no_changeover(records: Records, minute: Int) {
  require records.tariff.changeover_minutes == 0
  claim not promises.is_changeover(records, minute)
}

// The facility loses no minute of a changeover, except to a fault or to a group that pays for it.
pub proof fn untaken_time_after_a_stay_is_changeover(records: Records, minute: Int) {
  require not is_taken(records, minute), not promises.is_faulty(records, minute)
  claim every stay in records.occupancy {
    if all_time.has(minute) and promises.is_just_after(records, stay, minute) {
      promises.is_changeover(records, minute)
    }
  }

  ended = records.occupancy.filter(stay => stay.span.to <= minute)
  if ended.max_by(stay => (stay.span.to, stay.group[..])) is some(last) {
    prove if all_time.has(minute) and promises.is_just_after(records, last, minute) {
      promises.owes_changeover(records, last.group, minute)
    }
  }
}

// Nobody pays for another group's empty reservation, except for the changeover after the tunnel's
// latest visit, if that ended late.
pub proof fn only_the_holder_pays_for_empty_time(
  records: Records,
  holder: Text,
  charge: Charge,
  minute: Int,
) {
  require promises.is_undisputed(records, minute), promises.holds(records, holder, minute)
  require owes(records, charge, minute), not occupies(records, charge.group, minute)
  claim charge.group == holder
    or (charge.use is :changeover and any stay in records.occupancy {
      stay.group == charge.group
        and promises.is_latest(records, stay, minute)
        and not promises.has_reserved(records, stay.group, stay.span.to - 1)
    })
}

// A group left at `left`, from a minute that it had never reserved, and nobody has been in since.
// Whoever holds the time, that group pays for the changeover outside faults, and no other pays.
pub proof fn only_a_late_group_pays_for_the_wait(
  records: Records,
  group: Text,
  left: Int,
  charge: Charge,
  minute: Int,
) {
  require promises.is_undisputed(records, left - 1), occupies(records, group, left - 1)
  require every each in records.reservations { each.group != group or not each.span.has(left - 1) }
  require every stay in records.occupancy { stay.span.to <= left or minute < stay.span.from }
  require all_time.has(minute), left <= minute < left + records.tariff.changeover_minutes
  claim owes(records, charge, minute)
    == (charge == Charge { group, use: :changeover } and not promises.is_faulty(records, minute))

  prove every stay in records.occupancy { occupies(records, stay.group, stay.span.to - 1) }
  prove promises.is_faulty(records, minute) or promises.owes_changeover(records, group, minute)
}

// If a group cancels a reservation earlier, or cancels one that it kept, then each minute that it
// pays for is one that it would have paid at least as much for anyway.
pub proof fn canceling_earlier_never_costs_more(
  later: Records,
  earlier: Records,
  index: Int,
  charge: Charge,
  minute: Int,
) {
  require cancels_earlier(earlier, later, index)
  require charge.group == later.reservations[index].group, owes(earlier, charge, minute)
  claim owes_at_least(later, charge, minute)

  same_but_for_one(later, earlier, index, minute)
  group = charge.group
  match charge.use {
    :setup | :running | :idle | :changeover => is_no_cheaper(later, charge, charge, minute)
    :overrun_setup => {
      use: rules.Use = if promises.holds(later, group, minute) { :setup } else { :overrun_setup }
      is_no_cheaper(later, Charge { group, use }, charge, minute)
    }
    :overrun_running => {
      use: rules.Use = if promises.holds(later, group, minute) {
        :running
      } else {
        :overrun_running
      }

      is_no_cheaper(later, Charge { group, use }, charge, minute)
    }
    :canceled(terms) => if is_held(later.reservations[index], minute) {
      // A fee is owed, so no group has just left, and the holder would have paid for idle time.
      untaken_time_after_a_stay_is_changeover(earlier, minute)
      is_no_cheaper(later, Charge { group, use: :idle }, charge, minute)
    } else {
      fee_is_no_higher(later, earlier, index, terms, minute)
    }
  }
}

// Whether the records are the same, but that one reservation is canceled earlier in the first.
pub spec fn cancels_earlier(earlier: Records, later: Records, index: Int) -> Bool {
  was = later.reservations.get(index) else return false
  at = earlier.reservations.get(index)?.canceled_at else return false
  (if was.canceled_at is some(then) { at < then })
    and earlier.reservations
      == later.reservations.with_item_at(index, Reservation { ..was, canceled_at: at })
    and identical(earlier, Records { ..later, reservations: earlier.reservations })
}

// Whether the charge's group owes something for the minute that costs at least as much.
pub spec fn owes_at_least(records: Records, charge: Charge, minute: Int) -> Bool {
  opaque
  any other: Charge {
    other.group == charge.group
      and owes(records, other, minute)
      and cost(records, other, minute) >= cost(records, charge, minute)
  }
}

// What a charge costs in a minute, in 6,000ths of a cent.
pub spec fn cost(records: Records, charge: Charge, minute: Int) -> Int {
  item = Item { charge, is_staffed: records.calendar.is_staffed(minute) }
  promises.rate_owed(records.tariff, item) * promises.percent_owed(charge)
}

proof fn is_no_cheaper(records: Records, other: Charge, charge: Charge, minute: Int) {
  require other.group == charge.group, owes(records, other, minute)
  require cost(records, other, minute) >= cost(records, charge, minute)
  claim owes_at_least(records, charge, minute)
}

proof fn same_but_for_one(later: Records, earlier: Records, index: Int, minute: Int) {
  require cancels_earlier(earlier, later, index)

  spec was = later.reservations[index]
  claim every group: Text {
    if promises.holds(earlier, group, minute) { promises.holds(later, group, minute) }
  }

  claim if is_held(was, minute) { promises.holds(later, was.group, minute) }
  claim if is_taken(later, minute) and not is_held(was, minute) { is_taken(earlier, minute) }
}

proof fn fee_is_no_higher(
  later: Records,
  earlier: Records,
  index: Int,
  terms: Cancellation,
  minute: Int,
) {
  require cancels_earlier(earlier, later, index), not is_held(later.reservations[index], minute)

  spec charge = Charge { group: terms.group, use: :canceled(terms) }

  require terms.group == later.reservations[index].group, owes(earlier, charge, minute)

  claim owes_at_least(later, charge, minute)

  (was, now) = (later.reservations[index], earlier.reservations[index])
  if is_given_up(was, minute) and was.canceled_at is some(then) and now.canceled_at is some(at) {
    (old_terms, new_terms) =
      (terms_of(later, was, then, minute), terms_of(earlier, now, at, minute))

    // The later cancellation has no more notice, so its fee is no lower.
    calendar.canceling_earlier_gives_no_less_notice(later.calendar, at, then, minute)
    prove outranks(old_terms, new_terms)  // If the fees are the same, the later one pays.

    // So the group paid for this minute anyway, by that cancellation or by another of its own.
    dearest = if outranks(terms, old_terms) { terms } else { old_terms }
    is_no_cheaper(later, Charge { group: terms.group, use: :canceled(dearest) }, charge, minute)
  }
}

spec fn terms_of(
  records: Records,
  reservation: Reservation,
  at: Minute,
  minute: Int,
) -> Cancellation {
  notice_days = records.calendar.days_between(
    at,
    part_start(records, at, max(at, reservation.span.from), minute),
  )
  percent = fee_for(records, at, minute)
  Cancellation { reservation: reservation.id, group: reservation.group, at, notice_days, percent }
}

// However reservations divide a group's time, and whatever their ids, a minute has the same fee.
// It can fall on another group only if that one canceled the minute at the very same time.
pub proof fn splitting_never_changes_a_fee(
  one: Records,
  other: Records,
  terms: Cancellation,
  minute: Int,
) {
  require books_alike(one, other, minute), owes_fee(one, terms, minute)
  claim any paid: Cancellation {
    owes_fee(other, paid, minute)
      and paid.percent == terms.percent
      and is_booked(one, paid.group, terms.at, minute)
  }

  is_canceled_alike(one, other, terms, minute)
  has_dearest(other, minute)
  prove not is_taken(other, minute)
  if dearest_of(other, minute) is some(paid) { is_canceled_alike(other, one, paid, minute) }
}

// Waiting longer for a canceled minute is more notice, so it never means a higher fee.
pub proof fn later_minutes_never_cost_more(records: Records, at: Int, sooner: Int, later: Int) {
  require sooner <= later
  claim fee_for(records, at, later) <= fee_for(records, at, sooner)
}

// All of a cancellation's minutes with one fee are in one part, and so share their lines.
pub proof fn a_fee_has_one_part(records: Records, at: Int, first: Int, sooner: Int, later: Int) {
  require first <= sooner <= later, fee_for(records, at, sooner) == fee_for(records, at, later)
  decreases later - sooner
  claim part_start(records, at, first, sooner) == part_start(records, at, first, later)

  if sooner < later { a_fee_has_one_part(records, at, first, sooner, later - 1) }
}

pub spec fn is_booked(records: Records, group: Text, canceled_at: Minute?, minute: Int) -> Bool {
  any each in records.reservations {
    each.group == group and each.canceled_at == canceled_at and each.span.has(minute)
  }
}

// Whether only the reservations differ, and the same groups booked a minute in both, and canceled
// it at the same times.
pub spec fn books_alike(one: Records, other: Records, minute: Int) -> Bool {
  identical(other, Records { ..one, reservations: other.reservations })
    and (every each in one.reservations {
      if each.span.has(minute) { is_booked(other, each.group, each.canceled_at, minute) }
    })
    and (every each in other.reservations {
      if each.span.has(minute) { is_booked(one, each.group, each.canceled_at, minute) }
    })
}
