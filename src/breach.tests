import ./model { Check }
import ./samples { anna, berta, plan_with, small_station }

fn water(hour: Size, call: Call, lake: Lake, bound: Bound, m3: Int) -> Breach {
  :in_hour(hour, :water(call, Overrun { lake, bound, m3 }))
}

test "the day has to start from levels that are entered, and within the limits" {
  var plan = Plan.blank(small_station(), 24)
  expect first_breach(plan) == :no_level(:upper)
  plan.set(:level(:upper), 99)
  expect first_breach(plan) == :no_level(:lower)
  plan.set(:level(:lower), 1200)
  expect first_breach(plan) == :at_start(:unused, Overrun { lake: :upper, bound: :minimum, m3: 1 })
  plan.set(:level(:upper), 100)
  expect first_breach(plan) is none
}

test "the open standby comes after both levels, and its upper lake before its lower" {
  var plan = plan_with([(:level(:lower), 1201), (:open_standby, 402)])
  expect first_breach(plan) == :at_start(:unused, Overrun { lake: :lower, bound: :maximum, m3: 1 })
  plan.set(:level(:lower), 1200)
  expect first_breach(plan) == :at_start(:full, Overrun { lake: :upper, bound: :minimum, m3: 2 })
  plan.set(:open_standby, 400)
  expect first_breach(plan) == :at_start(:full, Overrun { lake: :lower, bound: :maximum, m3: 400 })
}

test "a lake may reach its limit, but not pass it by one cubic metre" {
  var plan = plan_with([(anna(22, :generate), 50), (anna(23, :generate), 50)])
  expect first_breach(plan) is none
  plan.set(:level(:upper), 499)
  expect first_breach(plan) == water(23, :unused, :upper, :minimum, 1)
}

test "standby in the morning can break a promise in the evening" {
  plan = plan_with([(berta(6, :standby), 30), (anna(18, :generate), 50)])
  expect first_breach(plan) == water(18, :full, :upper, :minimum, 10)
}

test "standby needs room in the lower lake, as well as water in the upper" {
  plan = plan_with([(:level(:lower), 1190), (anna(2, :standby), 3)])
  expect first_breach(plan) == water(2, :full, :lower, :maximum, 2)
}

test "pumping can't count on standby being called to make room for it" {
  plan = plan_with([(:level(:upper), 990), (anna(0, :standby), 50), (anna(1, :pump), 10)])
  expect first_breach(plan) == water(1, :unused, :upper, :maximum, 20)
}

test "water that comes back later doesn't mend an earlier hour" {
  plan = plan_with([(:level(:lower), 60), (anna(4, :pump), 10), (anna(5, :generate), 50)])
  expect first_breach(plan) == water(4, :unused, :lower, :minimum, 20)
}

test "inflow alone can overfill a lake" {
  expect first_breach(plan_with([(:inflow(:upper), 50)]))
    == water(10, :unused, :upper, :maximum, 50)
}

test "generation and standby share the turbine's rating, and the pump has its own" {
  expect first_breach(plan_with([(berta(7, :generate), 20), (berta(7, :standby), 11)]))
    == :in_hour(7, :over_rating(1))
  expect first_breach(plan_with([(anna(9, :pump), 41)])) == :in_hour(9, :over_rating(0))
}

test "the reserve only counts at the day's end, and after every other limit" {
  var plan = plan_with([(:reserve, 500), (anna(0, :generate), 30), (anna(23, :pump), 40)])
  expect first_breach(plan) is none
  plan.set(:reserve, 501)
  expect first_breach(plan) == :under_reserve(:unused, 1)
  plan.set(:level(:lower), 1000)
  plan.set(berta(23, :standby), 30)
  expect first_breach(plan) == water(23, :full, :lower, :maximum, 10)
}

fn as_check(plan: Plan, breach: Breach) -> Check {
  match breach {
    :no_level(_) => panic("both levels are in")
    :at_start(call, overrun) => overrun_as_check(0, call, overrun)
    :in_hour(hour, :water(call, overrun)) => overrun_as_check(hour + 1, call, overrun)
    :under_reserve(call, m3) => Check {
      elapsed: plan.hours.size,
      limit: :reserve(call is :full),
      excess: m3,
    }
    :in_hour(hour, :over_rating(index)) => {
      spare = Service.all.map(service => {
        spare_mw(plan.station.machines[index], plan.hours[hour][index], service)
      })

      Check { elapsed: hour + 1, limit: :rating(index), excess: -(spare.min() else 0) }
    }
  }
}

fn overrun_as_check(elapsed: Int, call: Call, overrun: Overrun) -> Check {
  limit: model.Limit = match overrun.bound {
    :minimum => :minimum(overrun.lake, call is :full)
    :maximum => :maximum(overrun.lake, call is :full)
  }

  Check { elapsed, limit, excess: overrun.m3 }
}

test "the breach is the first limit that the model finds broken" (seed: u64) {
  for plan in model.drawn_plans(seed) + model.drawn_tight_reserves(seed) {
    expect first_breach(plan).map(breach => as_check(plan, breach)) == model.first_failed(plan)
  }
}
