// The form checks two extremes at the end of each hour, but the grid may call any part of the open
// standby, and of any machine's standby for any length of time. This proves those checks enough.
import ./balance { Call, lifted, lifted_by, start_volume, volume }
import ./plan { Duty, Plan }
import ./station { Lake, Machine }

const seconds_per_hour = 3600

// `open_m3` is how much of the open standby was called. `calls` has an item for each second of the
// day so far, with the MW called from each machine.
pub proof fn no_call_breaks_a_limit(plan: Plan, lake: Lake, open_m3: Int, calls: [List<Int>]) {
  require balance.can_be_kept(plan) and were_promised(plan, open_m3, calls)

  claim plan.station.lakes.at(lake).min_m3 * seconds_per_hour
    <= fine_volume(plan, lake, open_m3, calls)
    <= plan.station.lakes.at(lake).max_m3 * seconds_per_hour

  stays_between_extremes(plan, lake, open_m3, calls)
  extreme_holds_all_hour(plan, lake, :unused, calls.size)
  extreme_holds_all_hour(plan, lake, :full, calls.size)
}

pub proof fn no_call_breaks_the_reserve(plan: Plan, open_m3: Int, calls: [List<Int>]) {
  require balance.can_be_kept(plan) and were_promised(plan, open_m3, calls)
  require calls.size == plan.hours.size * seconds_per_hour

  claim fine_volume(plan, :upper, open_m3, calls) >= plan.reserve * seconds_per_hour

  stays_between_extremes(plan, :upper, open_m3, calls)
}

spec fn were_promised(plan: Plan, open_m3: Int, calls: [List<Int>]) -> Bool {
  0 <= open_m3 <= plan.open_standby and every second, called in calls {
    plan.hours.get(second / seconds_per_hour) is some(duties) and is_promised(duties, called)
  }
}

spec fn is_promised(duties: [Duty], called: [Int]) -> Bool {
  called.size == duties.size and every index, mw in called { 0 <= mw <= duties[index].standby }
}

// What a lake holds after those seconds, in 3,600ths of a cubic metre so that nothing is rounded.
spec fn fine_volume(plan: Plan, lake: Lake, open_m3: Int, calls: [List<Int>]) -> Int {
  reading = plan.readings.at(lake)
  called = calls.last() else return start_volume(plan, lake, open_m3) * seconds_per_hour
  duties = plan.hours.get((calls.size - 1) / seconds_per_hour) else return 0
  uphill = partly_lifted(plan.station.machines, duties, called)
  before = fine_volume(plan, lake, open_m3, calls[..calls.size - 1])
  before + reading.inflow + if lake is :upper { uphill } else { -uphill }
}

spec fn partly_lifted(machines: [Machine], duties: [Duty], called: [Int]) -> Int {
  duty = duties.last() else return 0
  last = duties.size - 1
  machine = machines.get(last) else return 0
  mw = called.get(last) else return 0
  partly_lifted(machines, duties[..last], called[..last]) + lifted_by(machine, duty, mw)
}

// Under either extreme, a lake moves in a straight line from one hour to the next.
spec fn extreme_volume(plan: Plan, lake: Lake, call: Call, seconds: Int) -> Int {
  start = volume(plan, lake, call, seconds / seconds_per_hour)
  end = volume(plan, lake, call, seconds / seconds_per_hour + 1)
  start * seconds_per_hour + (end - start) * (seconds % seconds_per_hour)
}

proof fn extreme_holds_all_hour(plan: Plan, lake: Lake, call: Call, seconds: Int) {
  require balance.can_be_kept(plan) and 0 <= seconds <= plan.hours.size * seconds_per_hour

  claim plan.station.lakes.at(lake).min_m3 * seconds_per_hour
    <= extreme_volume(plan, lake, call, seconds)
    <= plan.station.lakes.at(lake).max_m3 * seconds_per_hour

  prove balance.is_within_limits(plan, lake, call, seconds / seconds_per_hour)
}

proof fn stays_between_extremes(plan: Plan, lake: Lake, open_m3: Int, calls: [List<Int>]) {
  require were_promised(plan, open_m3, calls)

  spec unused = extreme_volume(plan, lake, :unused, calls.size)
  spec full = extreme_volume(plan, lake, :full, calls.size)
  claim calls.size <= plan.hours.size * seconds_per_hour
  claim if lake is :upper { full <= fine_volume(plan, lake, open_m3, calls) <= unused }
  claim if lake is :lower { unused <= fine_volume(plan, lake, open_m3, calls) <= full }

  if calls.last() is some(called) {
    second = calls.size - 1
    stays_between_extremes(plan, lake, open_m3, calls[..second])
    lifts_between_extremes(plan.station.machines, plan.hours[second / seconds_per_hour], called)
    extreme_moves_steadily(plan, lake, :unused, second)
    extreme_moves_steadily(plan, lake, :full, second)  // Both bounds move on by one second.
  }
}

proof fn extreme_moves_steadily(plan: Plan, lake: Lake, call: Call, second: Int) {
  require second >= 0

  spec hour = second / seconds_per_hour
  claim extreme_volume(plan, lake, call, second + 1) - extreme_volume(plan, lake, call, second)
    == volume(plan, lake, call, hour + 1) - volume(plan, lake, call, hour)
}

proof fn lifts_between_extremes(machines: [Machine], duties: [Duty], called: [Int]) {
  require is_promised(duties, called)

  claim lifted(machines, duties, :full)
    <= partly_lifted(machines, duties, called)
    <= lifted(machines, duties, :unused)

  last = duties.size - 1
  if last >= 0 {
    lifts_between_extremes(machines, duties[..last], called[..last])
  }
}
