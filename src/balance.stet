// The water balance, stated for the proofs. None of the functions here is part of the program.
import ./plan { Duty, Plan }
import ./station { Lake, Machine }

// The two extremes of what the grid can do with the standby, which includes the open standby.
pub type Call = unused | full

// The water that a machine moves uphill in an hour, less what it lets down.
pub spec fn lifted_by(machine: Machine, duty: Duty, called_mw: Int) -> Int {
  duty.pump * machine.pump.m3_per_mwh - (duty.generate + called_mw) * machine.turbine.m3_per_mwh
}

pub spec fn called_mw(duty: Duty, call: Call) -> Int {
  if call is :full { duty.standby } else { 0 }
}

// The same for the first machines together, given a duty for each.
pub spec fn lifted(machines: [Machine], duties: [Duty], call: Call) -> Int {
  duty = duties.last() else return 0
  machine = machines.get(duties.size - 1) else return 0
  lifted(machines, duties[..duties.size - 1], call)
    + lifted_by(machine, duty, called_mw(duty, call))
}

// What a lake holds as the day begins, if this much of the open standby has been called.
pub spec fn start_volume(plan: Plan, lake: Lake, called_m3: Int) -> Int {
  (plan.readings.at(lake).level else 0) + if lake is :upper { -called_m3 } else { called_m3 }
}

// What a lake holds once this many hours have passed.
pub spec fn volume(plan: Plan, lake: Lake, call: Call, elapsed: Int) -> Int {
  reading = plan.readings.at(lake)
  called_m3 = if call is :full { plan.open_standby } else { 0 }
  duties = plan.hours.get(elapsed - 1) else return start_volume(plan, lake, called_m3)
  uphill = lifted(plan.station.machines, duties, call)
  volume(plan, lake, call, elapsed - 1)
    + reading.inflow
    + if lake is :upper { uphill } else { -uphill }
}

// So a reserve that holds with all standby called also holds with none.
pub proof fn standby_only_lowers(plan: Plan, elapsed: Int) {
  claim volume(plan, :upper, :full, elapsed) <= volume(plan, :upper, :unused, elapsed)

  if 0 < elapsed <= plan.hours.size { standby_only_lowers(plan, elapsed - 1) }
}

pub spec fn is_within_limits(plan: Plan, lake: Lake, call: Call, elapsed: Int) -> Bool {
  limits = plan.station.lakes.at(lake)
  limits.min_m3 <= volume(plan, lake, call, elapsed) <= limits.max_m3
}

pub spec fn lakes_hold(plan: Plan, elapsed: Int) -> Bool {
  every lake: Lake, call: Call { is_within_limits(plan, lake, call, elapsed) }
}

pub spec fn is_within_rating(machine: Machine, duty: Duty) -> Bool {
  duty.pump <= machine.pump.max_mw and duty.generate + duty.standby <= machine.turbine.max_mw
}

pub spec fn machines_hold(plan: Plan, hour: Int) -> Bool {
  duties = plan.hours.get(hour) else return true
  every index, duty in duties { is_within_rating(plan.station.machines[index], duty) }
}

// Every promise in the first `hour_count` hours can be kept, leaving the reserve aside.
pub spec fn is_kept_for(plan: Plan, hour_count: Int) -> Bool {
  plan.has_levels()
    and lakes_hold(plan, 0)
    and every hour in 0..hour_count { machines_hold(plan, hour) and lakes_hold(plan, hour + 1) }
}

// How far the upper lake ends the day under its reserve. It's 0 if the reserve holds.
pub spec fn reserve_shortfall(plan: Plan, call: Call) -> Int {
  max(plan.reserve - volume(plan, :upper, call, plan.hours.size), 0)
}

pub spec fn can_be_kept(plan: Plan) -> Bool {
  is_kept_for(plan, plan.hours.size) and reserve_shortfall(plan, :full) == 0
}

// How far a lake is under its minimum, or over its maximum. It's 0 if that limit holds.
pub spec fn shortfall(plan: Plan, lake: Lake, call: Call, elapsed: Int) -> Int {
  max(plan.station.lakes.at(lake).min_m3 - volume(plan, lake, call, elapsed), 0)
}

pub spec fn surplus(plan: Plan, lake: Lake, call: Call, elapsed: Int) -> Int {
  max(volume(plan, lake, call, elapsed) - plan.station.lakes.at(lake).max_m3, 0)
}

// How far a machine is over its rating.
pub spec fn overload(plan: Plan, hour: Int, index: Int) -> Int {
  duties = plan.hours.get(hour) else return 0
  duty = duties.get(index) else return 0
  machine = plan.station.machines.get(index) else return 0
  max(duty.pump - machine.pump.max_mw, 0)
    + max(duty.generate + duty.standby - machine.turbine.max_mw, 0)
}

pub spec fn lakes_are_no_worse(edited: Plan, plan: Plan, elapsed: Int) -> Bool {
  every lake: Lake, call: Call {
    shortfall(edited, lake, call, elapsed) <= shortfall(plan, lake, call, elapsed)
      and surplus(edited, lake, call, elapsed) <= surplus(plan, lake, call, elapsed)
  }
}

pub spec fn machines_are_no_worse(edited: Plan, plan: Plan) -> Bool {
  every hour in 0..plan.hours.size {
    every index in 0..plan.station.machines.size {
      overload(edited, hour, index) <= overload(plan, hour, index)
    }
  }
}

pub spec fn is_no_worse_for(edited: Plan, plan: Plan, hour_count: Int) -> Bool {
  machines_are_no_worse(edited, plan)
    and every elapsed in 0..=hour_count { lakes_are_no_worse(edited, plan, elapsed) }
}

// Every limit that holds in `plan` still does in `edited`, and none is passed by more than it was.
pub spec fn is_no_worse(edited: Plan, plan: Plan) -> Bool {
  is_no_worse_for(edited, plan, plan.hours.size)
    and reserve_shortfall(edited, :full) <= reserve_shortfall(plan, :full)
}
