// Why one pass over the timeline finds just the changeovers that are owed.
part of records

// Whether the marks are just the changeovers that are owed before `end`.
spec fn are_changeovers(records: Records, marks: [Mark], end: Int) -> Bool {
  (every mark in marks { mark.fact is :changeover(_) })
    and timeline.are_changeovers_apart(marks)
    and every minute: Int {
      every group: Text {
        is_marked(marks, :changeover(group), minute)
          == (minute < end and promises.owes_changeover(records, group, minute))
      }
    }
}

// Whether the marks have the records' faults, reservations and stays for a minute.
spec fn has_priors(records: Records, marks: [Mark], minute: Int) -> Bool {
  is_marked(marks, :fault, minute) == promises.is_faulty(records, minute)
    and (every group: Text {
      is_marked(marks, :held(group), minute) == promises.holds(records, group, minute)
    })
    and (every terms: Cancellation {
      is_marked(marks, :canceled(terms), minute) == promises.is_canceled(records, terms, minute)
    })
    and every group: Text {
      is_marked(marks, :occupied(group), minute) == promises.occupies(records, group, minute)
    }
}

// The same, of a scene.
spec fn shows_priors(records: Records, scene: Scene, minute: Int) -> Bool {
  opaque
  scene.has_fault == promises.is_faulty(records, minute)
    and (every group: Text {
      (scene.holder == group) == promises.holds(records, group, minute)
    })
    and (every group: Text {
      scene.is_reserved_by(group) == promises.has_reserved(records, group, minute)
    })
    and every group: Text {
      (scene.occupant == group) == promises.occupies(records, group, minute)
    }
}

proof fn scene_has_priors(records: Records, marks: [Mark], scene: Scene, minute: Int) {
  require has_priors(records, marks, minute)
  require every fact: Fact { shows(scene, fact) == is_marked(marks, fact, minute) }
  claim shows_priors(records, scene, minute)

  prove every each in records.reservations {
    if promises.is_given_up(each, minute) {
      any terms in scene.cancellations { terms.group == each.group }
    }
  } by {
    has_terms(records, each, minute)
  }
}

// Where the first `count` stretches end.
spec fn end_of(stretches: [Stretch], count: Int) -> Int {
  if 0 < count <= stretches.size { stretches[count - 1].span.to } else { all_time.from }
}

spec fn is_unbroken(stretches: [Stretch]) -> Bool {
  end_of(stretches, stretches.size) == all_time.to
    and every i in 0..stretches.size { stretches[i].span.from == end_of(stretches, i) }
}

proof fn all_time_is_unbroken(stretches: [Stretch]) {
  require timeline.is_in_order(stretches)
  require every minute in all_time.from..all_time.to {
    any stretch in stretches { stretch.span.has(minute) }
  }

  claim is_unbroken(stretches)

  prove every i in 0..=stretches.size {
    end_of(stretches, i) == all_time.to
      or any stretch in stretches { stretch.span.has(end_of(stretches, i)) }
  }
}

// Whether `left_at` has the end of each group's last minute in the tunnel before `now`, and `last`
// is the group with the latest.
spec fn knows_leavers(records: Records, left_at: Map<Text, Minute>, last: Text?, now: Int) -> Bool {
  opaque
  (every group: Text {
    if left_at.get(group) is some(at) { at <= now and promises.occupies(records, group, at - 1) }
  })
    and every stay in records.occupancy {
      if stay.span.from < now {
        left_at.get(stay.group) is some(at)
          and at >= min(stay.span.to, now)
          and last is some(group)
          and left_at.get(group) is some(latest)
          and (group == stay.group or latest > at)
      }
    }
}

// Whether the last group to leave hadn't reserved its last minute in the tunnel.
spec fn left_late(records: Records, left_at: Map<Text, Minute>, last: Text?) -> Bool {
  last is some(group)
    and left_at.get(group) is some(at)
    and not promises.has_reserved(records, group, at - 1)
}

proof fn stays_are_the_occupants(records: Records, stretch: Stretch) {
  require every minute in stretch.span.from..stretch.span.to {
    shows_priors(records, stretch.scene, minute)
  }

  claim every stay in records.occupancy {
    if stay.span.from < stretch.span.to and stretch.span.from < stay.span.to {
      stretch.scene.occupant == stay.group
    }
  } by {
    prove if stretch.span.from < stay.span.to {
      promises.occupies(records, stay.group, max(stay.span.from, stretch.span.from))
    }
  }

  claim if stretch.scene.occupant is some(group) {
    promises.occupies(records, group, stretch.span.to - 1)
  }
}

proof fn candidate_owes_changeover(
  records: Records,
  left_at: Map<Text, Minute>,
  last: Text?,
  stretch: Stretch,
  group: Text,
  minute: Int,
) {
  require knows_leavers(records, left_at, last, stretch.span.from), stretch.span.has(minute)
  require every each in stretch.span.from..stretch.span.to {
    shows_priors(records, stretch.scene, each)
  }

  claim promises.owes_changeover(records, group, minute)
    == (stretch.scene.changeover_candidate(last, left_late(records, left_at, last)) == group
      and left_at.get(group) is some(at)
      and at <= minute < at + records.tariff.changeover_minutes)

  stays_are_the_occupants(records, stretch)
  prove every each in records.reservations {
    if promises.is_held(each, minute) { promises.holds(records, each.group, minute) }
  }

  prove if stretch.scene.holder is some(holder) { promises.holds(records, holder, minute) }
  prove if stretch.scene.occupant is some(occupant) { promises.occupies(records, occupant, minute) }
}
