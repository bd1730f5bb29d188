// Why a scene that shows just what's marked keeps the promises about its minute.
part of records

proof fn charge_is_owed_and_fair(records: Records, marks: [Mark], scene: Scene, minute: Int) {
  require agree(records, marks, minute)
  require every fact: Fact { shows(scene, fact) == is_marked(marks, fact, minute) }
  claim is_exact(records, scene, minute)
  claim fairness.is_fair(records, scene.charge(), minute)

  scene_has_the_groups(records, marks, scene, minute)
  prove if scene.changeover is some(group) {
    shows(scene, :changeover(group)) and promises.owes_changeover(records, group, minute)
  }
}

// A scene's holder, occupant and cancellations account for every stay and reservation of its
// minute.
internal proof fn scene_has_the_groups(records: Records, marks: [Mark], scene: Scene, minute: Int) {
  require agree_on_who_pays(records, marks, minute)
  require every fact: Fact { shows(scene, fact) == is_marked(marks, fact, minute) }
  claim if scene.occupant is some(group) {
    shows(scene, :occupied(group)) and promises.occupies(records, group, minute)
  }

  claim if scene.holder is some(group) {
    shows(scene, :held(group)) and promises.holds(records, group, minute)
  }

  claim every terms in scene.cancellations { promises.is_canceled(records, terms, minute) }
  claim every stay in records.occupancy {
    if stay.span.has(minute) { shows(scene, :occupied(stay.group)) }
  }

  claim every each in records.reservations {
    if promises.is_held(each, minute) { shows(scene, :held(each.group)) }
  }

  claim every each in records.reservations {
    if promises.is_given_up(each, minute) {
      any terms in scene.cancellations { promises.are_terms_of(records, each, terms, minute) }
    }
  } by {
    has_terms(records, each, minute)
  }
}

// Each reservation that gave a minute up has terms.
proof fn has_terms(records: Records, reservation: Reservation, minute: Int) {
  require records.reservations.has(reservation), promises.is_given_up(reservation, minute)
  claim any terms: Cancellation {
    promises.are_terms_of(records, reservation, terms, minute)
      and promises.is_canceled(records, terms, minute)
  }

  if reservation.canceled_at is some(at) {
    start = promises.part_start(records, at, max(at, reservation.span.from), minute)
    terms = Cancellation {
      reservation: reservation.id,
      group: reservation.group,
      at,
      notice_days: records.calendar.days_between(at, start),
      percent: promises.fee_for(records, at, minute),
    }

    prove promises.are_terms_of(records, reservation, terms, minute)
      and promises.is_canceled(records, terms, minute)
  }
}
