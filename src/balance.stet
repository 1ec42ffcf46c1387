// The water balance, stated for the proofs. None of the functions here is part of the program.
import ./plan { Duty, Plan }
import ./station { Lake, Machine }

// The two extremes of what the grid can do with the standby power.
pub type Call = unused | full

// The water that a machine moves uphill in an hour, less what it lets down.
pub spec fn lifted_by(machine: Machine, duty: Duty, called_mw: Int) -> Int {
  duty.pump * machine.pump.m3_per_mwh - (duty.generate + called_mw) * machine.turbine.m3_per_mwh
}

pub spec fn called_mw(duty: Duty, call: Call) -> Int {
  if call is :full { duty.standby } else { 0 }
}

// The same for the first machines together, given a duty for each.
pub spec fn lifted(machines: [Machine], duties: [Duty], call: Call) -> Int {
  duty = duties.last() else return 0
  machine = machines.get(duties.size - 1) else return 0
  lifted(machines, duties[..duties.size - 1], call)
    + lifted_by(machine, duty, called_mw(duty, call))
}

// What a lake holds once this many hours have passed.
pub spec fn volume(plan: Plan, lake: Lake, call: Call, elapsed: Int) -> Int {
  reading = plan.readings.at(lake)
  duties = plan.hours.get(elapsed - 1) else return reading.level else 0
  uphill = lifted(plan.station.machines, duties, call)
  volume(plan, lake, call, elapsed - 1)
    + reading.inflow
    + if lake is :upper { uphill } else { -uphill }
}
