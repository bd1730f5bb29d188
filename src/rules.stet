// Who pays for one minute, given all that's known about it, and who is let off.
import ./spans { Minute }
import ./tariff { Percent, Rate, Rates }

// The terms of one part of a cancellation, which is all of its minutes with one fee. The notice is
// that of the part's first minute.
pub data Cancellation {
  reservation: Text,
  group: Text,
  at: Minute,
  notice_days: Size,
  percent: Percent,
}

// Whether `a` pays in place of `b` for a minute that both gave up. The last two only matter to a
// caller who repeats an id, and keep the order of the records from deciding.
pub spec fn outranks(a: Cancellation, b: Cancellation) -> Bool {
  if a.percent != b.percent { return a.percent > b.percent }
  if a.at != b.at { return a.at > b.at }
  if a.reservation != b.reservation { return a.reservation > b.reservation }
  if a.group != b.group { return a.group > b.group }
  a.notice_days > b.notice_days
}

// All that's known about a minute.
pub data Scene {
  is_staffed: Bool = false,
  has_fault: Bool = false,
  is_fan_on: Bool = false,
  holder: Text? = none,                    // The group that has it reserved, and hasn't canceled.
  occupant: Text? = none,                  // The group that's in the tunnel.
  cancellations: List<Cancellation> = [],  // The reservations of it that were given up.
  changeover: Text? = none,                // The group that has just left, and pays for the crew.
}

// What a group pays for. An overrun is any time in the tunnel that the group doesn't hold.
pub type Use =
  | setup
  | running
  | overrun_setup
  | overrun_running
  | idle
  | changeover
  | canceled(Cancellation)

// Why a group doesn't pay for time that it reserved or was in the tunnel for. Each has one line of
// a bill. The last two hold just a reservation's id, since they don't depend on its fee.
pub type Reason =
  | fault
  | displaced
  | canceled_in_time(Cancellation)
  | filled_again(Text)
  | other_fee_charged(Text)  // Nobody took the time, but another cancellation pays for it.

pub data Charge { group: Text, use: Use }
pub data Waiver { group: Text, reason: Reason }

// What a charged line of a bill is for.
pub data Item { charge: Charge, is_staffed: Bool }

pub fn Use.rate(self, rates: Rates) -> Rate {
  claim if self is :canceled(_) { result == rates.idle }

  match self {
    :setup | :overrun_setup | :changeover => rates.setup
    :running | :overrun_running => rates.running
    :idle | :canceled(_) => rates.idle
  }
}

// The share of the rate that's charged.
pub fn Use.percent(self) -> Percent {
  if self is :canceled(cancellation) { cancellation.percent } else { 100 }
}

table occupant_use(is_holder: Bool, is_fan_on: Bool) -> Use {
  true  | false => :setup
  true  | true  => :running
  false | false => :overrun_setup
  false | true  => :overrun_running
}

// Whether a group reserved the minute, canceled or not.
internal fn Scene.is_reserved_by(self, group: Text) -> Bool {
  @holder == group or @cancellations.any(own => own.group == group)
}

// Returns the minute's only charge, if it has one.
pub fn Scene.charge(self) -> Charge? {
  // What must never happen.
  claim if @has_fault { result is none }
  claim if result is some(charge) and @occupant is some(group) { charge.group == group }
  claim if result is some(charge) and charge.use is :canceled(paid) {
    @occupant is none
      and @holder is none
      and @changeover is none
      and @cancellations.has(paid)
      and charge.group == paid.group
  }

  // What must be paid.
  claim if not @has_fault and @occupant is some(group) {
    result == Charge { group, use: occupant_use(@holder == group, @is_fan_on) }
  }

  claim if not @has_fault and @occupant is none and @changeover is some(group) {
    result == Charge { group, use: :changeover }
  }

  claim if not @has_fault and @occupant is none and @changeover is none and @holder is some(group) {
    result == Charge { group, use: :idle }
  }

  claim if not @has_fault and @occupant is none and @holder is none and @changeover is none {
    match result {
      none => @cancellations.all(other => other.percent == 0)
      some(charge) => charge.use is :canceled(paid)
        and paid.percent > 0
        and @cancellations.all(other => other.percent <= paid.percent)
        and every other in @cancellations { other == paid or outranks(paid, other) }
    }
  }

  if @has_fault { return none }
  if @occupant is some(group) {
    return Charge { group, use: occupant_use(@holder == group, @is_fan_on) }
  }

  if @changeover is some(group) { return Charge { group, use: :changeover } }
  if @holder is some(group) { return Charge { group, use: :idle } }
  dearest = try @cancellations.max_by(each => {
    (each.percent, each.at, each.reservation[..], each.group[..], each.notice_days)
  })

  if dearest.percent == 0 { return none }
  Charge { group: dearest.group, use: :canceled(dearest) }
}

// Whether what a waiver tells its group about the minute is so.
spec fn Scene.bears_out(self, waiver: Waiver) -> Bool {
  group = waiver.group
  is_taken = @occupant is not none or @holder is not none or @changeover is not none
  match waiver.reason {
    :fault => @has_fault
      and (@occupant == group or @holder == group or @cancellations.any(own => own.group == group))
    :displaced =>
      @holder == group and (@occupant else @changeover) is some(other) and other != group
    :canceled_in_time(own) => @cancellations.has(own) and own.group == group and own.percent == 0
    :filled_again(id) => is_taken
      and any own in @cancellations { own.reservation == id and own.group == group }
    :other_fee_charged(id) => @charge() is some(charge)
      and charge.use is :canceled(paid)
      and any own in @cancellations { own.reservation == id and own.group == group and own != paid }
  }
}

// Explains, once each, the claims on the minute that aren't charged for. Waivers have no price.
pub fn Scene.waivers(self) -> List<Waiver> {
  claim every waiver in result { @bears_out(waiver) }

  var waivers = Set<Waiver>()
  if @has_fault {
    for group in [@occupant, @holder] {
      invariant every waiver in waivers { @bears_out(waiver) }

      waivers.add(Waiver { group: group else continue, reason: :fault })
    }
  } else if @holder is some(group)
      and (@occupant else @changeover) is some(other)
      and other != group {
    waivers.add(Waiver { group, reason: :displaced })
  }

  charged = @charge().map(charge => charge.use)
  for cancellation in @cancellations {
    invariant every waiver in waivers { @bears_out(waiver) }

    group = cancellation.group
    if cancellation.percent == 0 {
      waivers.add(Waiver { group, reason: :canceled_in_time(cancellation) })
    } else if @has_fault {
      waivers.add(Waiver { group, reason: :fault })
    } else if @holder is not none or @occupant is not none or @changeover is not none {
      waivers.add(Waiver { group, reason: :filled_again(cancellation.reservation) })
    } else if charged != Use.canceled(cancellation) {
      waivers.add(Waiver { group, reason: :other_fee_charged(cancellation.reservation) })
    }
  }

  waivers.keys()
}
