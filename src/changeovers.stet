// Works out who pays for the changeover after each visit to the tunnel.
part lemmas/changeovers

import ./promises
import ./records { Records, agree_on_who_pays, scene_has_the_groups }
import ./rules { Scene }
import ./spans { Minute, all_time }
import ./tariff { ChangeoverMinutes }
import ./timeline { Clash, Mark, Stretch, is_marked }

// Who has left the tunnel, as of some point in the timeline.
type Departures {
  left_at: Map<Text, Minute> = Map(),  // When each group last left.
  latest: Visit? = none,
}

// A visit ends late if its group hadn't reserved its last minute.
data Visit { group: Text, ended_late: Bool }

// Returns marks for just the minutes of each changeover that are charged, so that the rest don't
// cut the timeline. `recorded` has the reservations, stays and faults.
internal fn marks(records: Records, recorded: [Mark]) -> List<Mark> {
  proved require every minute: Int { agree_on_who_pays(records, recorded, minute) }
  proved require every mark in recorded { mark.fact is not :changeover(_) }
  claim if succeeds { are_changeovers(records, result, all_time.to) }
  claim if fails Clash(clash) { promises.has_clash(records, clash) }

  // A changeover can go on after the last record.
  stretches = timeline.lay_out(recorded, covering: all_time)
  proof all_time_is_unbroken(stretches)
  var found = List<Mark>(), departures = Departures {}
  for at, stretch in stretches {
    invariant are_departures(records, departures, end_of(stretches, at))
    invariant are_changeovers(records, found, end_of(stretches, at))

    proof stays_are_the_occupants(records, recorded, stretch)
    charged = departures.changeover_in(stretch, records.tariff.changeover_minutes)
    prove every minute in stretch.span.from..stretch.span.to {
      every group: Text {
        promises.owes_changeover(records, group, minute)
          == (charged is some(mark) and mark.fact == :changeover(group) and mark.span.has(minute))
      }
    } by {
      candidate_owes_changeover(records, recorded, departures, stretch, group, minute)
    }

    if take charged is some(mark) { found.push(mark) }
    departures.note(stretch)
  }

  found
}

// Counts any occupant as leaving at the stretch's end. If it stays on, the next stretch corrects
// that.
fn Departures.note(edit self, stretch: Stretch) {
  group = stretch.scene.occupant else return
  @left_at[group] = stretch.span.to
  @latest = Visit { group, ended_late: not stretch.scene.is_reserved_by(group) }
}

fn Departures.changeover_in(self, stretch: Stretch, length: ChangeoverMinutes) -> Mark? {
  group = try @candidate(stretch.scene)
  left = try @left_at.get(group)
  Mark { span: try stretch.span.part(left, left + length), fact: :changeover(group) }
}

// Returns the only group that may be charged for a changeover in this scene. Nobody pays during a
// fault, and an occupant pays for the minute itself. So does a holder, unless the latest visit
// ended late.
fn Departures.candidate(self, scene: Scene) -> Text? {
  if scene.has_fault or scene.occupant is not none { return none }
  latest = try @latest
  if latest.ended_late { latest.group } else { scene.holder else latest.group }
}
