fn gave_up(group: Str, percent: Percent, at: Minute = 0) -> Cancellation {
  Cancellation { reservation: "{group}-1", group, at, notice_days: 0, percent }
}

fn pays(group: Str, use: Use) -> Charge? { Charge { group, use } }
fn let_off(group: Str, reason: Reason) -> List<Waiver> { [Waiver { group, reason }] }

test "the holder pays for setup, running and idle time" {
  expect Scene { holder: "a", occupant: "a" }.charge() == pays("a", :setup)
  expect Scene { holder: "a", occupant: "a", is_fan_on: true }.charge() == pays("a", :running)
  expect Scene { holder: "a", is_fan_on: each(false, true) }.charge() == pays("a", :idle)
  expect Scene { holder: "a", occupant: "a" }.waivers().is_empty()
}

test "a group that overruns pays, and the holder is displaced" {
  scene = Scene { holder: "a", occupant: "b", is_fan_on: true }
  expect scene.charge() == pays("b", :overrun_running)
  expect scene.waivers() == let_off("a", :displaced)
  expect Scene { occupant: "b" }.charge() == pays("b", :overrun_setup)
}

test "a fault lets each group off once" {
  scene = Scene { has_fault: true, holder: "a", occupant: "a", cancellations: [gave_up("b", 50)] }
  expect scene.charge() is none
  expect scene.waivers() == let_off("a", :fault) + let_off("b", :fault)
}

test "a canceled minute is charged only if nobody takes it" {
  late = gave_up("a", 50)
  empty = Scene { cancellations: [late] }
  expect empty.charge() == pays("a", :canceled(late))
  expect empty.waivers().is_empty()

  taken = each(Scene { ..empty, holder: "b" }, Scene { ..empty, occupant: "b" })
  expect taken.charge()?.group == "b"
  expect taken.waivers() == let_off("a", :filled_again("a-1"))
}

test "canceling in time is free" {
  scene = Scene { cancellations: [gave_up("a", 0)] }
  expect scene.charge() is none
  expect scene.waivers() == let_off("a", :canceled_in_time(gave_up("a", 0)))
}

test "of two cancellations, the higher fee pays, then the later, then the last id" {
  (payer, other) = each(
    (gave_up("a", 100, at: 1), gave_up("b", 50, at: 2)),
    (gave_up("a", 50, at: 2), gave_up("b", 50, at: 1)),
    (gave_up("b", 50), gave_up("a", 50)),
  )
  scene = Scene { cancellations: if each(false, true) { [payer, other] } else { [other, payer] } }
  expect scene.charge() == pays(payer.group, :canceled(payer))
  expect scene.waivers() == let_off(other.group, :other_fee_charged(other.reservation))
}
