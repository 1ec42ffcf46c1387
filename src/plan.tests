import ./model
import ./samples { anna, berta, plan_with, small_station }

test "a blank plan is idle, and has no levels" {
  var plan = Plan.blank(small_station(), 24)
  expect plan.get(berta(23, :standby)) == 0 and plan.get(:level(:upper)) is none
  plan.set(:level(:upper), 0)
  expect not plan.has_levels()
  plan.set(:level(:lower), 0)
  expect plan.has_levels()
}

test "a machine can't be promised in both directions, whichever comes first" {
  output = each(Service.generate, Service.standby)
  (first, second) = each((Service.pump, output), (output, Service.pump))
  var plan = plan_with([(anna(3, first), 10)])
  expect plan.set(anna(3, second), 1) fails :both_directions

  plan.set(anna(3, second), 0)
  plan.set(anna(4, second), 1)
  plan.set(berta(3, second), 1)
  plan.set(anna(3, first), 0)
  plan.set(anna(3, second), 1)
}

test "a number outside its field's range is refused" {
  var plan = plan_with([(:inflow(:lower), -9_999_999), (anna(0, :pump), 9_999)])
  expect plan.set(:inflow(:lower), -10_000_000) fails :out_of_range
  expect plan.set(anna(0, :pump), each(-1, 10_000)) fails :out_of_range
  volume = each(Field.level(:upper), Field.open_standby, Field.reserve)
  expect plan.set(volume, each(-1, 1_000_000_000)) fails :out_of_range
}

test "a power isn't filled down past an hour that's promised the other way, but a 0 is" {
  output = each(Service.generate, Service.standby)
  (service, other) = each((Service.pump, output), (output, Service.pump))
  before = plan_with([(anna(3, service), 10), (anna(7, other), 1), (anna(9, other), 1)])
  var plan = copy before
  expect plan.fill_down(Slot { hour: 3, machine: 0, service }) == :opposed(7) and plan == before
  expect plan.fill_down(Slot { hour: 2, machine: 0, service }) == :changed(1)
  expect plan == plan_with([(anna(7, other), 1), (anna(9, other), 1)])
}

test "filling down is the same as entering each later hour, unless one is refused" (seed: u64) {
  for before in model.drawn_plans(seed, 3) {
    for from in model.slots(before) {
      var plan = copy before
      filling = plan.fill_down(from)
      (expected, changes) = model.filled_down(before, from) catch refused {
        expect filling == :opposed(refused.hour) and plan == before
        continue
      }

      expect filling == :changed(changes) and plan == expected
    }
  }
}

test "entries stay with their machine when the station changes" {
  plan = plan_with([(:inflow(:lower), 3), (:open_standby, 7), (:reserve, 8), (berta(5, :pump), 9)])
  var changed = small_station()
  changed.machines.reverse()
  changed.machines[1].name = "Clara"
  changed.lakes.upper.max_m3 = 900

  moved = plan.moved_to(changed)
  expect moved.station == changed and moved.readings == plan.readings
  expect moved.hours[5] == [Duty { pump: 9 }, Duty {}]
  expect moved.moved_to(small_station()) == plan
}

test "a machine that has entries can't be left behind" {
  var changed = small_station()
  changed.machines[1].name = "Clara"
  plan = plan_with([(berta(23, each(Service.all)), 1)])
  expect plan.moved_to(changed) fails MachineGone { name: "Berta" }
}
