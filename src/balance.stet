// The water balance, stated for the proofs. None of the functions here is part of the program.
import ./plan { Duty, Plan }
import ./station { Lake, Machine }

// The two extremes of what the grid can do with the standby power.
pub type Call = unused | full

// The water that a machine moves uphill in an hour, less what it lets down.
pub spec fn lifted_by(machine: Machine, duty: Duty, called_mw: Int) -> Int {
  duty.pump * machine.pump.m3_per_mwh - (duty.generate + called_mw) * machine.turbine.m3_per_mwh
}

pub spec fn called_mw(duty: Duty, call: Call) -> Int {
  if call is :full { duty.standby } else { 0 }
}

// The same for the first machines together, given a duty for each.
pub spec fn lifted(machines: [Machine], duties: [Duty], call: Call) -> Int {
  duty = duties.last() else return 0
  machine = machines.get(duties.size - 1) else return 0
  lifted(machines, duties[..duties.size - 1], call)
    + lifted_by(machine, duty, called_mw(duty, call))
}

// What a lake holds once this many hours have passed.
pub spec fn volume(plan: Plan, lake: Lake, call: Call, elapsed: Int) -> Int {
  reading = plan.readings.at(lake)
  duties = plan.hours.get(elapsed - 1) else return reading.level else 0
  uphill = lifted(plan.station.machines, duties, call)
  volume(plan, lake, call, elapsed - 1)
    + reading.inflow
    + if lake is :upper { uphill } else { -uphill }
}

pub spec fn is_within_limits(plan: Plan, lake: Lake, call: Call, elapsed: Int) -> Bool {
  limits = plan.station.lakes.at(lake)
  limits.min_m3 <= volume(plan, lake, call, elapsed) <= limits.max_m3
}

pub spec fn lakes_hold(plan: Plan, elapsed: Int) -> Bool {
  every lake: Lake, call: Call { is_within_limits(plan, lake, call, elapsed) }
}

pub spec fn is_within_rating(machine: Machine, duty: Duty) -> Bool {
  duty.pump <= machine.pump.max_mw and duty.generate + duty.standby <= machine.turbine.max_mw
}

pub spec fn machines_hold(plan: Plan, hour: Int) -> Bool {
  duties = plan.hours.get(hour) else return true
  every index, duty in duties { is_within_rating(plan.station.machines[index], duty) }
}

// Every promise in the first `hour_count` hours can be kept.
pub spec fn is_kept_for(plan: Plan, hour_count: Int) -> Bool {
  plan.has_levels()
    and lakes_hold(plan, 0)
    and every hour in 0..hour_count { machines_hold(plan, hour) and lakes_hold(plan, hour + 1) }
}

pub spec fn can_be_kept(plan: Plan) -> Bool { is_kept_for(plan, plan.hours.size) }
