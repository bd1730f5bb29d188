// Why a scene that shows just what's marked keeps the promises about its minute.
part of records

proof fn charge_is_owed(records: Records, marks: [Mark], scene: Scene, minute: Int) {
  require agree(records, marks, minute)
  require every fact: Fact { shows(scene, fact) == is_marked(marks, fact, minute) }
  claim is_exact(records, scene, minute)

  scene_is_recorded(records, marks, scene, minute)
}

proof fn scene_is_recorded(records: Records, marks: [Mark], scene: Scene, minute: Int) {
  require agree(records, marks, minute)
  require every fact: Fact { shows(scene, fact) == is_marked(marks, fact, minute) }
  claim scene.has_fault == promises.is_faulty(records, minute)
  claim scene.is_fan_on == promises.is_fan_on(records, minute)
  claim every group: Text {
    (scene.holder == group) == promises.holds(records, group, minute)
  }

  claim every group: Text {
    (scene.occupant == group) == promises.occupies(records, group, minute)
  }

  claim every group: Text {
    (scene.changeover == group) == promises.owes_changeover(records, group, minute)
  }

  claim promises.is_changeover(records, minute) == (scene.changeover is not none)
  claim every terms: Cancellation {
    scene.cancellations.has(terms) == promises.is_canceled(records, terms, minute)
  }

  claim (scene.occupant is none) == every stay in records.occupancy { not stay.span.has(minute) }
  claim promises.is_taken(records, minute)
    == (scene.occupant is not none or scene.holder is not none)
  claim if promises.is_claimed(records, minute) {
    scene.is_staffed == records.calendar.is_staffed(minute)
  }

  claim promises.is_undisputed(records, minute)
  claim every stay in records.occupancy {
    if stay.span.has(minute) { scene.occupant == stay.group }
  }

  prove if scene.occupant is some(group) {
    shows(scene, :occupied(group)) and promises.occupies(records, group, minute)
  }

  prove if scene.holder is some(group) {
    shows(scene, :held(group)) and promises.holds(records, group, minute)
  }

  prove if scene.changeover is some(group) {
    shows(scene, :changeover(group)) and promises.owes_changeover(records, group, minute)
  }

  prove every stay in records.occupancy {
    if stay.span.has(minute) { shows(scene, :occupied(stay.group)) }
  }

  prove every each in records.reservations {
    if promises.is_held(each, minute) { shows(scene, :held(each.group)) }
  }
}

// Each reservation that gave a minute up has terms.
proof fn has_terms(records: Records, reservation: Reservation, minute: Int) {
  require records.reservations.has(reservation), promises.is_given_up(reservation, minute)
  claim any terms: Cancellation {
    promises.are_terms_of(records, reservation, terms, minute)
      and promises.is_canceled(records, terms, minute)
  }

  if reservation.canceled_at is some(at) {
    start = promises.part_start(records, at, max(at, reservation.span.from), minute)
    terms = Cancellation {
      reservation: reservation.id,
      group: reservation.group,
      at,
      notice_days: records.calendar.days_between(at, start),
      percent: promises.fee_for(records, at, minute),
    }

    prove promises.are_terms_of(records, reservation, terms, minute)
      and promises.is_canceled(records, terms, minute)
  }
}

proof fn charge_is_fair(records: Records, marks: [Mark], scene: Scene, minute: Int) {
  require agree(records, marks, minute)
  require every fact: Fact { shows(scene, fact) == is_marked(marks, fact, minute) }
  claim promises.is_fair(records, scene.charge(), minute)

  scene_is_recorded(records, marks, scene, minute)
  prove every each in records.reservations {
    if promises.is_given_up(each, minute) {
      any terms in scene.cancellations { promises.are_terms_of(records, each, terms, minute) }
    }
  } by {
    has_terms(records, each, minute)
  }
}
