// Follows both lakes through the day, with the standby power unused and with all of it called.
import ./balance { Call }
import ./plan { Duty, Plan }
import ./station { Lake, Machine, PerLake }

// The lakes at one time. A volume isn't held to its lake's limits, so that it shows how far a plan
// is out.
pub data Outlook { unused: PerLake<Int>, full: PerLake<Int> }

pub fn Outlook.volume(self, lake: Lake, call: Call) -> Int {
  match call {
    :unused => @unused.at(lake)
    :full => @full.at(lake)
  }
}

pub fn Outlook.lowest(self, lake: Lake) -> Int { min(@unused.at(lake), @full.at(lake)) }
pub fn Outlook.highest(self, lake: Lake) -> Int { max(@unused.at(lake), @full.at(lake)) }

pub spec fn is_forecast_of(outlooks: [Outlook], plan: Plan) -> Bool {
  outlooks.size == plan.hours.size
    and every hour, outlook in outlooks { is_outlook_after(outlook, plan, hour + 1) }
}

pub spec fn is_outlook_after(outlook: Outlook, plan: Plan, elapsed: Int) -> Bool {
  every lake: Lake, call: Call {
    outlook.volume(lake, call) == balance.volume(plan, lake, call, elapsed)
  }
}

// Returns the outlook as the day begins, or none until both levels are entered.
pub fn at_start(plan: Plan) -> Outlook? {
  claim (result is not none) == plan.has_levels()
  claim if result is some(start) { is_outlook_after(start, plan, 0) }

  upper: Int = try plan.readings.upper.level
  lower: Int = try plan.readings.lower.level
  Outlook {
    unused: PerLake { upper, lower },
    full: PerLake { upper: upper - plan.open_standby, lower: lower + plan.open_standby },
  }
}

// Returns the outlook at the end of each hour, or none until both levels are entered.
pub fn forecast(plan: Plan) -> List<Outlook>? {
  claim (result is not none) == plan.has_levels()
  claim if result is some(all) { is_forecast_of(all, plan) }

  // No water is made or lost on the way between the lakes: only inflow changes their total.
  claim if result is some(all) {
    every hour, each in all {
      every call: Call {
        each.volume(:upper, call) + each.volume(:lower, call) == total_water(plan, hour + 1)
      }
    }
  }

  var outlook = try at_start(plan), outlooks = List<Outlook>()
  for hour, duties in plan.hours {
    invariant outlooks.size == hour and is_outlook_after(outlook, plan, hour)
    invariant every past, each in outlooks { is_outlook_after(each, plan, past + 1) }

    outlook = Outlook {
      unused: an_hour_later(outlook.unused, plan, duties, :unused),
      full: an_hour_later(outlook.full, plan, duties, :full),
    }

    outlooks.push(outlook)
  }

  prove every hour in 0..outlooks.size { is_conserved(plan, hour + 1) }

  outlooks
}

fn an_hour_later(volumes: PerLake<Int>, plan: Plan, duties: [Duty], call: Call) -> PerLake<Int> {
  uphill = net_uphill(plan.station.machines, duties, call)
  PerLake {
    upper: volumes.upper + plan.readings.upper.inflow + uphill,
    lower: volumes.lower + plan.readings.lower.inflow - uphill,
  }
}

fn net_uphill(machines: [Machine], duties: [Duty], call: Call) -> Int {
  require duties.size == machines.size

  claim result == balance.lifted(machines, duties, call)

  var uphill = 0
  for index, duty in duties {
    machine = machines[index]
    uphill += duty.pump * machine.pump.m3_per_mwh
    uphill -= duty.generate * machine.turbine.m3_per_mwh
    if call is :full { uphill -= duty.standby * machine.turbine.m3_per_mwh }
  }

  uphill
}

spec fn total_water(plan: Plan, elapsed: Int) -> Int {
  PerLake { upper, lower } = plan.readings
  (upper.level else 0) + (lower.level else 0) + elapsed * (upper.inflow + lower.inflow)
}

spec fn is_conserved(plan: Plan, elapsed: Int) -> Bool {
  every call: Call {
    balance.volume(plan, :upper, call, elapsed) + balance.volume(plan, :lower, call, elapsed)
      == total_water(plan, elapsed)
  }
}
