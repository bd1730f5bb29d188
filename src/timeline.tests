fn mark(from: Minute, to: Minute, fact: Fact) -> Mark { Mark { span: Span { from, to }, fact } }

fn stretch(from: Minute, to: Minute, scene: Scene) -> Stretch {
  Stretch { span: Span { from, to }, scene }
}

expect lay_out([]).is_empty()

test "marks in any order are cut where they begin and end" {
  expect lay_out([mark(40, 50, :fault), mark(10, 30, :occupied("b")), mark(0, 20, :held("a"))]) == [
    stretch(0, 10, Scene { holder: "a" }),
    stretch(10, 20, Scene { holder: "a", occupant: "b" }),
    stretch(20, 30, Scene { occupant: "b" }),
    stretch(30, 40, Scene {}),
    stretch(40, 50, Scene { has_fault: true }),
  ]
}

test "the timeline goes on with empty time, to cover a period" {
  marks = [mark(10, 20, :fault)]
  faulty = stretch(10, 20, Scene { has_fault: true })
  expect lay_out(marks, covering: Span { from: 0, to: 30 })
    == [stretch(0, 10, Scene {}), faulty, stretch(20, 30, Scene {})]
  expect lay_out(marks, covering: Span { from: 10, to: 20 }) == [faulty]
}

test "one group may start as another ends, and its own marks may overlap" {
  expect lay_out([mark(0, 9, :held("a")), mark(5, 9, :held("a")), mark(9, 12, :held("b"))]) == [
    stretch(0, 5, Scene { holder: "a" }),
    stretch(5, 9, Scene { holder: "a" }),
    stretch(9, 12, Scene { holder: "b" }),
  ]
}

test "two groups can't share a minute" {
  expect lay_out([mark(0, 10, :held("a")), mark(9, 12, :held("b"))]) fails Clash {
    kind: :both_hold,
    groups: ("a", "b"),
    at: 9,
  }

  expect lay_out([mark(3, 4, :occupied("b")), mark(0, 10, :occupied("a"))]) fails Clash {
    kind: :both_occupy,
    groups: ("a", "b"),
    at: 3,
  }
}

test "a cut keeps just the minutes between its ends" {
  (a, b) = (Scene { holder: "a" }, Scene { holder: "b" })
  all = [stretch(0, 10, a), stretch(10, 20, b), stretch(20, 30, a)]
  expect cut(all, Span { from: 9, to: 21 })
    == [stretch(9, 10, a), stretch(10, 20, b), stretch(20, 21, a)]
  expect cut(all, Span { from: 10, to: 20 }) == [stretch(10, 20, b)]
  expect cut(all, Span { from: 12, to: 13 }) == [stretch(12, 13, b)]
  expect cut(all, each(Span { from: -5, to: 0 }, Span { from: 30, to: 35 })).is_empty()
}
