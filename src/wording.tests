import ./model
import ./samples { anna, berta, plan_with, small_station, winter_day }

fn said(entries: [(Field, Int)]) -> List<Text> {
  plan = plan_with(entries)
  Verdict { headline, reason: why } = verdict(plan, winter_day(), breach.first_breach(plan))
  [headline, why]
}

test "a broken promise is named with its hour, its machine and the shortfall" {
  expect said([(anna(9, :generate), 50), (berta(9, :standby), 30)]) == [
    "Can't keep 09:00: 30 MW of standby on Berta.",
    "With all standby called, the upper lake would be 10 m³ below its minimum.",
  ]
  expect said([(:level(:upper), 990), (anna(1, :pump), 10)]) == [
    "Can't keep 01:00: 10 MW of pumping on Anna.",
    "The upper lake would end the hour 20 m³ above its maximum.",
  ]
}

test "a promise that there's water for isn't named in place of the next machine's" {
  // There are 100 m³ to spare, of which Anna needs 4 and Berta 210.
  expect said([(:level(:upper), 200), (anna(0, :generate), 1), (berta(0, :generate), 30)])[0]
    == "Can't keep 00:00: 30 MW of generation on Berta."
}

test "no machine is blamed for what the inflow does" {
  expect said([(:inflow(:lower), -100), (anna(4, :generate), 1)]) == [
    "Can't keep 04:00: the plan doesn't offset the inflow.",
    "The lower lake would end the hour 46 m³ below its minimum.",
  ]
}

test "a machine's rating is quoted when it's exceeded" {
  expect said([(anna(0, :pump), 41)])[1] == "Its pump is rated for 40 MW."
  expect said([(berta(0, :generate), 20), (berta(0, :standby), 11)])[1]
    == "Generation and standby come to 31 MW, and its turbine is rated for 30 MW."
}

test "the verdict names the model's hour, promise, lake and shortfall" (seed: u64) {
  near_the_end = model.drawn_late_breaches(seed) + model.drawn_tight_reserves(seed)
  for plan in model.drawn_plans(seed, 10) + near_the_end {
    Verdict { headline, reason: why } = verdict(plan, winter_day(), breach.first_breach(plan))
    expect (headline == "Every promise can be kept.") == (model.first_failed(plan) is none)
    broken = model.first_failed(plan) else continue

    broken_hour = "0{broken.elapsed - 1}:00"
    named = model.promise_to_name(plan)
    needs_standby = broken.limit is :minimum(_, true) | :maximum(_, true)
    expect headline == match named {
      _ if broken.elapsed == 0 and needs_standby => "Can't keep the open standby."
      _ if broken.elapsed == 0 => "The day can't start from these levels."
      none if broken.limit is :reserve(_) => "Can't keep the reserve: the plan doesn't pump enough."
      none if needs_standby => "Can't keep {broken_hour}: the plan doesn't offset the open standby."
      none => "Can't keep {broken_hour}: the plan doesn't offset the inflow."
      some(Slot { hour, machine, service }) => {
        mw = plan.hours[hour][machine].power(service)
        kind = ["pumping", "generation", "standby"][Int(service)]
        "Can't keep 0{hour}:00: {mw} MW of {kind} on {plan.station.machines[machine].name}."
      }
    }

    (lake, is_called, side) = match broken.limit {
      :rating(_) => continue
      :reserve(is_called) => {
        opening = if is_called { "With all standby called, the" } else { "The" }
        expect why == "{opening} upper lake would end the day {broken.excess} m³ below its reserve."
        continue
      }
      :minimum(lake, is_called) => (lake, is_called, "below its minimum")
      :maximum(lake, is_called) => (lake, is_called, "above its maximum")
    }

    is_earlier = named is some(slot) and slot.hour < broken.elapsed - 1
    when = if is_earlier and is_called { " in the {broken_hour} hour" } else { "" }
    expect why.contains("{lake.name} lake") and why.ends_with(" {broken.excess} m³ {side}{when}.")
    expect why.contains("the {broken_hour} hour") == is_earlier
    expect why.starts_with("With all standby called") == is_called
  }
}

test "a level that's out from the start is reported as that" {
  expect said([(:level(:lower), 2500)])[1] == "The lower lake is 1,300 m³ above its maximum."
}

test "the advice gives the values that fit, or the reason that none does" {
  plan = plan_with([(berta(6, :standby), 30), (anna(18, :generate), 50)])
  expect advice(plan, anna(2, :pump)) == "4 to 40 MW fits"
  expect advice(plan, :level(:upper)) == "510 to 1,000 m³ fits"
  expect advice(plan, anna(2, :generate)) == "this field alone can't mend the plan"
  expect advice(plan, berta(6, :pump)) == "the machine is promised the other way in this hour"
  expect advice(Plan.blank(small_station(), 24), :inflow(:upper)) == "type a whole number of m³/h"
}
