// Why one pass over the timeline finds just the changeovers that are owed.
part of records

// Whether the marks are just the changeovers that are owed before `end`.
spec fn are_changeovers(records: Records, marks: [Mark], end: Int) -> Bool {
  (every mark in marks { mark.fact is :changeover(_) })
    and timeline.are_changeovers_apart(marks)
    and every minute: Int {
      every group: Text {
        is_marked(marks, :changeover(group), minute)
          == (minute < end and promises.owes_changeover(records, group, minute))
      }
    }
}

// Where the first `count` stretches end.
spec fn end_of(stretches: [Stretch], count: Int) -> Int {
  if 0 < count <= stretches.size { stretches[count - 1].span.to } else { all_time.from }
}

spec fn is_unbroken(stretches: [Stretch]) -> Bool {
  end_of(stretches, stretches.size) == all_time.to
    and every i in 0..stretches.size { stretches[i].span.from == end_of(stretches, i) }
}

proof fn all_time_is_unbroken(stretches: [Stretch]) {
  require timeline.is_in_order(stretches)
  require every minute in all_time.from..all_time.to {
    any stretch in stretches { stretch.span.has(minute) }
  }

  claim is_unbroken(stretches)

  prove every i in 0..=stretches.size {
    end_of(stretches, i) == all_time.to
      or any stretch in stretches { stretch.span.has(end_of(stretches, i)) }
  }
}

// Whether `left_at` has the end of each group's last minute in the tunnel before `now`, and `last`
// is the group with the latest.
spec fn knows_leavers(records: Records, left_at: Map<Text, Minute>, last: Text?, now: Int) -> Bool {
  opaque
  (every group: Text {
    if left_at.get(group) is some(at) { at <= now and promises.occupies(records, group, at - 1) }
  })
    and every stay in records.occupancy {
      if stay.span.from < now {
        left_at.get(stay.group) is some(at)
          and at >= min(stay.span.to, now)
          and last is some(group)
          and left_at.get(group) is some(latest)
          and (group == stay.group or latest > at)
      }
    }
}

// Whether the last group to leave hadn't reserved its last minute in the tunnel.
spec fn left_late(records: Records, left_at: Map<Text, Minute>, last: Text?) -> Bool {
  last is some(group)
    and left_at.get(group) is some(at)
    and not promises.has_reserved(records, group, at - 1)
}

proof fn stays_are_the_occupants(records: Records, marks: [Mark], stretch: Stretch) {
  require every minute: Int { agree_on_who_pays(records, marks, minute) }
  require timeline.is_faithful(stretch, marks)
  claim every stay in records.occupancy {
    if stay.span.from < stretch.span.to and stretch.span.from < stay.span.to {
      stretch.scene.occupant == stay.group
    }
  } by {
    first = max(stay.span.from, stretch.span.from)
    if stretch.span.has(first) { scene_has_the_groups(records, marks, stretch.scene, first) }
  }

  claim if stretch.scene.occupant is some(group) {
    promises.occupies(records, group, stretch.span.to - 1)
      and stretch.scene.is_reserved_by(group)
        == promises.has_reserved(records, group, stretch.span.to - 1)
  } by {
    scene_has_the_groups(records, marks, stretch.scene, stretch.span.to - 1)
  }
}

proof fn candidate_owes_changeover(
  records: Records,
  marks: [Mark],
  left_at: Map<Text, Minute>,
  last: Text?,
  stretch: Stretch,
  group: Text,
  minute: Int,
) {
  require knows_leavers(records, left_at, last, stretch.span.from), stretch.span.has(minute)
  require every each: Int { agree_on_who_pays(records, marks, each) }
  require timeline.is_faithful(stretch, marks)
  claim promises.owes_changeover(records, group, minute)
    == (stretch.scene.changeover_candidate(last, left_late(records, left_at, last)) == group
      and left_at.get(group) is some(at)
      and at <= minute < at + records.tariff.changeover_minutes)

  stays_are_the_occupants(records, marks, stretch)
  scene_has_the_groups(records, marks, stretch.scene, minute)
}
