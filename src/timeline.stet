// Lays overlapping facts on one timeline, cut wherever one of them begins or ends.
import ./rules { Cancellation, Scene }
import ./spans { Minute, Span }

pub type Fact =
  | staffed
  | fault
  | fan_on
  | held(Text)
  | occupied(Text)
  | changeover(Text)
  | canceled(Cancellation)

// A fact, and when it's true.
pub data Mark { span: Span, fact: Fact }

// A span in which nothing changes.
pub data Stretch { span: Span, scene: Scene }

// Two groups have the same minute.
pub data Clash { kind: ClashKind, groups: (Text, Text), at: Minute }
pub type ClashKind = both_hold | both_occupy

pub spec fn is_marked(marks: [Mark], fact: Fact, minute: Int) -> Bool {
  any mark in marks { mark.fact == fact and mark.span.has(minute) }
}

pub spec fn is_covered(marks: [Mark], minute: Int) -> Bool {
  any mark in marks { mark.span.has(minute) }
}

pub spec fn shows(scene: Scene, fact: Fact) -> Bool {
  match fact {
    :staffed => scene.is_staffed
    :fault => scene.has_fault
    :fan_on => scene.is_fan_on
    :held(group) => scene.holder == group
    :occupied(group) => scene.occupant == group
    :changeover(group) => scene.changeover == group
    :canceled(cancellation) => scene.cancellations.has(cancellation)
  }
}

pub spec fn is_real(clash: Clash, marks: [Mark]) -> Bool {
  (a, b) = clash.groups
  a != b and match clash.kind {
    :both_hold => is_marked(marks, :held(a), clash.at) and is_marked(marks, :held(b), clash.at)
    :both_occupy =>
      is_marked(marks, :occupied(a), clash.at) and is_marked(marks, :occupied(b), clash.at)
  }
}

pub spec fn is_in_order(stretches: [Stretch]) -> Bool {
  every i in 0..stretches.size {
    every j in i + 1..stretches.size { stretches[i].span.to <= stretches[j].span.from }
  }
}

// Whether the scene shows just what's marked, in every minute of the stretch.
pub spec fn is_faithful(stretch: Stretch, marks: [Mark]) -> Bool {
  every minute in stretch.span.from..stretch.span.to {
    every fact: Fact { shows(stretch.scene, fact) == is_marked(marks, fact, minute) }
  }
}

// A scene has room for one group's changeover.
pub spec fn are_changeovers_apart(marks: [Mark]) -> Bool {
  every minute: Int {
    every a: Text {
      every b: Text {
        if is_marked(marks, :changeover(a), minute) and is_marked(marks, :changeover(b), minute) {
          a == b
        }
      }
    }
  }
}

// Returns stretches in order, from the first marked minute to the last, and on to the ends of
// `covering` if those are further out.
pub fn lay_out(marks: [Mark], covering: Span? = none) -> List<Stretch> {
  proved require are_changeovers_apart(marks)
  claim if succeeds { is_in_order(result) }
  claim if succeeds {
    every mark in marks {
      every minute in mark.span.from..mark.span.to {
        any stretch in result { stretch.span.has(minute) }
      }
    }
  }

  claim if succeeds and covering is some(period) {
    every minute in period.from..period.to {
      any stretch in result { stretch.span.has(minute) }
    }
  }

  claim if succeeds {
    every stretch in result { is_faithful(stretch, marks) }
  }

  claim if fails Clash(clash) { is_real(clash, marks) }

  waiting = marks.sorted_by(mark => mark.span.from)
  pieces = spans_between(edges_of(marks, covering))
  var stretches = List<Stretch>(), active = List<Mark>(), next = 0
  for at, span in pieces {
    invariant stretches.size == at and every i in 0..at { stretches[i].span == pieces[i] }
    invariant every done in stretches { is_faithful(done, marks) }
    invariant 0 <= next <= waiting.size
    invariant every mark in active {
      marks.has(mark) and at > 0 and mark.span.from <= pieces[at - 1].from
    }

    invariant every mark in waiting[..next] {
      active.has(mark) or (at > 0 and mark.span.to <= pieces[at - 1].from)
    }

    while next < waiting.size and waiting[next].span.from <= span.from {
      invariant 0 <= next <= waiting.size
      invariant every mark in active { marks.has(mark) and mark.span.from <= span.from }
      invariant every mark in waiting[..next] { active.has(mark) or mark.span.to <= span.from }

      active.push(waiting[next])
      next += 1
    }

    active.retain(mark => mark.span.to > span.from)
    prove every mark in waiting {
      if mark.span.has(span.from) { active.has(mark) }
    }

    prove every mark in marks {
      if mark.span.has(span.from) { active.has(mark) }
    }

    prove every mark in marks {
      every minute in span.from..span.to { mark.span.has(minute) == mark.span.has(span.from) }
    }

    prove every mark in active {
      if mark.fact is :changeover(group) { is_marked(marks, :changeover(group), span.from) }
    }

    stretch = Stretch { span, scene: scene_of(active, span.from) }
    prove every fact: Fact {
      shows(stretch.scene, fact) == is_marked(marks, fact, span.from)
    }

    prove is_faithful(stretch, marks)
    stretches.push(stretch)
  }

  stretches
}

// Whether the pieces have just the stretches' minutes in `period`, in order and with their scenes.
pub spec fn is_cut(pieces: [Stretch], stretches: [Stretch], period: Span) -> Bool {
  is_in_order(pieces)
    and (every piece in pieces {
      period.covers(piece.span) and any whole in stretches {
        whole.span.covers(piece.span) and identical(whole.scene, piece.scene)
      }
    })
    and every whole in stretches {
      every minute in period.from..period.to {
        if whole.span.has(minute) {
          any piece in pieces { piece.span.has(minute) }
        }
      }
    }
}

// Cuts a timeline at the ends of `period`, and returns what's between them.
pub fn cut(stretches: [Stretch], period: Span) -> List<Stretch> {
  proved require is_in_order(stretches)
  claim is_cut(result, stretches, period)

  // Searching keeps a cut for every month from costing a pass over the timeline each.
  first = stretches.partition_point(stretch => stretch.span.to <= period.from)
  end = stretches.partition_point(stretch => stretch.span.from < period.to)
  stretches[first..end].filter_map(stretch => stretch.part(period))
}

fn Stretch.part(self, period: Span) -> Stretch? {
  Stretch { span: try @span.part(period.from, period.to), scene: @scene }
}

// Returns each minute at which a mark or `covering` begins or ends, in order.
fn edges_of(marks: [Mark], covering: Span?) -> List<Minute> {
  claim every mark in marks { result.has(mark.span.from) and result.has(mark.span.to) }
  claim if covering is some(period) { result.has(period.from) and result.has(period.to) }
  claim result.is_sorted()

  ends: List<Minute> = if covering is some(period) { [period.from, period.to] } else { [] }
  (marks.map(mark => mark.span.from) + marks.map(mark => mark.span.to) + ends).sorted()
}

fn spans_between(edges: [Minute]) -> List<Span> {
  proved require edges.is_sorted()
  claim spans.is_in_order(result)
  claim every span in result {
    every edge in edges { edge <= span.from or span.to <= edge }
  }

  claim if edges.size > 0 {
    every minute in edges[0]..edges[edges.size - 1] {
      any span in result { span.has(minute) }
    }
  }

  var pieces = List<Span>()
  if edges.is_empty() { return pieces }
  for i in 1..edges.size {
    // The spans so far leave no gap.
    invariant every minute in edges[0]..edges[i - 1] {
      any span in pieces { span.has(minute) }
    }

    if edges[i - 1] < edges[i] { pieces.push(Span { from: edges[i - 1], to: edges[i] }) }
  }

  pieces
}

fn scene_of(active: [Mark], at: Minute) -> Scene {
  proved require every a in active {
    every b in active {
      if a.fact is :changeover(_) and b.fact is :changeover(_) { a.fact == b.fact }
    }
  }

  claim if succeeds {
    every fact: Fact {
      shows(result, fact) == any mark in active { mark.fact == fact }
    }
  }

  claim if fails Clash(clash) and active.all(mark => mark.span.has(at)) { is_real(clash, active) }

  var scene = Scene {}
  for mark in active {
    match mark.fact {
      :staffed => scene.is_staffed = true
      :fault => scene.has_fault = true
      :fan_on => scene.is_fan_on = true
      :held(group) => scene.holder = only_group(scene.holder, group, :both_hold, at)
      :occupied(group) => scene.occupant = only_group(scene.occupant, group, :both_occupy, at)
      :changeover(group) => scene.changeover = group
      :canceled(cancellation) => scene.cancellations.push(cancellation)
    }
  }

  scene
}

// A group's own records may overlap, since they can only mean one thing.
fn only_group(earlier: Text?, group: Text, kind: ClashKind, at: Minute) -> Text {
  if earlier is some(other) and other != group { fail Clash { kind, groups: (other, group), at } }
  group
}
