import ./samples { anna, berta, draft_of, plan_with, small_station }

type Hour = Int where 0 <= it < 3

test "a draft reads back as it was" (
  upper: Reading,
  lower: Reading,
  open_standby: Volume,
  reserve: Volume,
  accepted_handover: Handover?,
  entries: List<(Hour, Bool, Service, station.Power)>,
) {
  var plan = Plan.blank(small_station(), 3)
  for (lake, reading) in [(Lake.upper, upper), (Lake.lower, lower)] {
    if reading.level is some(level) { plan.set(:level(lake), level) }
    plan.set(:inflow(lake), reading.inflow)
  }

  plan.set(:open_standby, open_standby)
  plan.set(:reserve, reserve)
  for (hour, is_anna, service, mw) in entries {
    field = if is_anna { anna(hour, service) } else { berta(hour, service) }
    plan.set(field, mw) catch :both_directions {}
  }

  contents = Contents { plan, accepted_handover }
  expect decode(encode(contents), small_station(), 3) == contents
}

test "an old draft has no open standby and no reserve, and wasn't carried over" {
  lake = `{"level":500,"inflow":0}`
  saved = `{"lakes":{"upper":LAKE,"lower":LAKE},"machines":{}}`.replace("LAKE", lake)
  expect decode(saved, small_station(), 24) == Contents { plan: plan_with([]) }
}

test "the accepted handover is saved as carried_from" {
  handover = Handover { levels: PerLake { upper: 1, lower: 2 }, open_standby: 3 }
  expect encode(Contents { plan: plan_with([]), accepted_handover: handover })
    .contains(`"carried_from":{"levels":{"upper":1,"lower":2},"open_standby":3}`)
}

test "entries stay with their machine when the station's list changes" {
  saved = draft_of(plan_with([(berta(5, :pump), 9)]))
  machines = small_station().machines
  changed = Station { ..small_station(), machines: each(machines.reversed(), copy machines[1..]) }
  expect decode(saved, changed, 24).plan.hours[5][0] == Duty { pump: 9 }
}

test "a draft that doesn't fit is refused, and not trimmed to fit" {
  saved = draft_of(plan_with([(berta(5, :pump), 9)]))
  toy = small_station()
  expect decode(saved.replace("Berta", "Clara"), toy, 24) fails Misfit.unknown_machine("Clara")
  expect decode(saved, toy, 23) fails Misfit.wrong_hour_count("Berta")
  expect decode(saved.replace(`"standby":0`, `"standby":1`), toy, 24) fails Misfit.both_directions(
    "Berta"
  )
  expect decode(saved.replace("pump", "pumps"), toy, 24) fails json.Error { .. }
}
