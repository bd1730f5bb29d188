// What the groups and the facility are promised about each minute, in terms of the manager's own
// records. `Records.stretches` is proved to keep these. Nothing here runs.
import ./records { Records, Reservation }
import ./rules { Charge }

pub spec fn is_faulty(records: Records, minute: Int) -> Bool {
  any fault in records.faults { fault.has(minute) }
}

pub spec fn is_fan_on(records: Records, minute: Int) -> Bool {
  any run in records.fan_runs { run.has(minute) }
}

pub spec fn occupies(records: Records, group: Text, minute: Int) -> Bool {
  any stay in records.occupancy { stay.group == group and stay.span.has(minute) }
}

pub spec fn is_given_up(reservation: Reservation, minute: Int) -> Bool {
  reservation.span.has(minute) and reservation.canceled_at is some(at) and at <= minute
}

pub spec fn is_held(reservation: Reservation, minute: Int) -> Bool {
  reservation.span.has(minute) and not is_given_up(reservation, minute)
}

pub spec fn holds(records: Records, group: Text, minute: Int) -> Bool {
  any reservation in records.reservations {
    reservation.group == group and is_held(reservation, minute)
  }
}

// Whether any group is in the tunnel or holds it.
pub spec fn is_taken(records: Records, minute: Int) -> Bool {
  (any stay in records.occupancy { stay.span.has(minute) })
    or (any reservation in records.reservations { is_held(reservation, minute) })
}

// Nobody pays during a fault, or while another group is in the tunnel.
pub spec fn spares_lost_time(records: Records, charge: Charge?, minute: Int) -> Bool {
  if charge is some(paid) {
    not is_faulty(records, minute) and every stay in records.occupancy {
      if stay.span.has(minute) { stay.group == paid.group }
    }
  }
}

// A group pays a cancellation fee only for a minute that it gave up and nobody took.
pub spec fn forgives_refilled_time(records: Records, charge: Charge?, minute: Int) -> Bool {
  if charge is some(paid) and paid.use is :canceled(_) {
    not is_taken(records, minute) and any reservation in records.reservations {
      reservation.group == paid.group and is_given_up(reservation, minute)
    }
  }
}

// Any other charge says truly what its group was doing.
pub spec fn names_the_use(records: Records, charge: Charge?, minute: Int) -> Bool {
  if charge is some(paid) {
    is_in = occupies(records, paid.group, minute)
    is_holder = holds(records, paid.group, minute)
    is_running = is_fan_on(records, minute)
    match paid.use {
      :setup => is_in and is_holder and not is_running
      :running => is_in and is_holder and is_running
      :overrun_setup => is_in and not is_holder and not is_running
      :overrun_running => is_in and not is_holder and is_running
      :idle => not is_in and is_holder
      :canceled(_) => true
    }
  }
}

// Outside faults, a minute that's occupied or held is paid for.
pub spec fn charges_taken_time(records: Records, charge: Charge?, minute: Int) -> Bool {
  if is_taken(records, minute) and not is_faulty(records, minute) { charge is not none }
}

pub spec fn is_fair(records: Records, charge: Charge?, minute: Int) -> Bool {
  spares_lost_time(records, charge, minute)
    and forgives_refilled_time(records, charge, minute)
    and names_the_use(records, charge, minute)
    and charges_taken_time(records, charge, minute)
}
