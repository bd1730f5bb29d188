// Why one pass over the timeline finds just the changeovers that are owed.
part of changeovers

// Whether the marks are just the changeovers that are owed before `end`.
spec fn are_changeovers(records: Records, marks: [Mark], end: Int) -> Bool {
  (every mark in marks { mark.fact is :changeover(_) })
    and timeline.are_changeovers_apart(marks)
    and every minute: Int {
      every group: Text {
        is_marked(marks, :changeover(group), minute)
          == (minute < end and promises.owes_changeover(records, group, minute))
      }
    }
}

// Where the first `count` stretches end.
spec fn end_of(stretches: [Stretch], count: Int) -> Int {
  if 0 < count <= stretches.size { stretches[count - 1].span.to } else { all_time.from }
}

spec fn is_unbroken(stretches: [Stretch]) -> Bool {
  end_of(stretches, stretches.size) == all_time.to
    and every i in 0..stretches.size { stretches[i].span.from == end_of(stretches, i) }
}

proof fn all_time_is_unbroken(stretches: [Stretch]) {
  require timeline.is_in_order(stretches)
  require every minute in all_time.from..all_time.to {
    any stretch in stretches { stretch.span.has(minute) }
  }

  claim is_unbroken(stretches)

  prove every i in 0..=stretches.size {
    end_of(stretches, i) == all_time.to
      or any stretch in stretches { stretch.span.has(end_of(stretches, i)) }
  }
}

// Whether the departures have the end of each group's last minute in the tunnel before `now`, and
// know whose was the latest, and whether it was late.
spec fn are_departures(records: Records, departures: Departures, now: Int) -> Bool {
  opaque
  left_at = departures.left_at
  (every group: Text {
    if left_at.get(group) is some(at) { at <= now and promises.occupies(records, group, at - 1) }
  })
    and (if departures.latest is some(visit) {
      left_at.get(visit.group) is some(at)
        and visit.ended_late == not promises.has_reserved(records, visit.group, at - 1)
    })
    and every stay in records.occupancy {
      if stay.span.from < now {
        left_at.get(stay.group) is some(at)
          and at >= min(stay.span.to, now)
          and departures.latest is some(visit)
          and left_at.get(visit.group) is some(latest)
          and (visit.group == stay.group or latest > at)
      }
    }
}

proof fn stays_are_the_occupants(records: Records, marks: [Mark], stretch: Stretch) {
  require every minute: Int { agree_on_who_pays(records, marks, minute) }
  require timeline.is_faithful(stretch, marks)
  claim every stay in records.occupancy {
    if stay.span.from < stretch.span.to and stretch.span.from < stay.span.to {
      stretch.scene.occupant == stay.group
    }
  } by {
    first = max(stay.span.from, stretch.span.from)
    if stretch.span.has(first) { scene_has_the_groups(records, marks, stretch.scene, first) }
  }

  claim if stretch.scene.occupant is some(group) {
    promises.occupies(records, group, stretch.span.to - 1)
      and stretch.scene.is_reserved_by(group)
        == promises.has_reserved(records, group, stretch.span.to - 1)
  } by {
    scene_has_the_groups(records, marks, stretch.scene, stretch.span.to - 1)
  }
}

proof fn candidate_owes_changeover(
  records: Records,
  marks: [Mark],
  departures: Departures,
  stretch: Stretch,
  group: Text,
  minute: Int,
) {
  require are_departures(records, departures, stretch.span.from), stretch.span.has(minute)
  require every each: Int { agree_on_who_pays(records, marks, each) }
  require timeline.is_faithful(stretch, marks)
  claim promises.owes_changeover(records, group, minute)
    == (departures.candidate(stretch.scene) == group
      and departures.left_at.get(group) is some(at)
      and at <= minute < at + records.tariff.changeover_minutes)

  stays_are_the_occupants(records, marks, stretch)
  scene_has_the_groups(records, marks, stretch.scene, minute)
}
