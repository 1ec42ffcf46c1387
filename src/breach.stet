// Finds the first promise in a plan that can't be kept.
import ./balance { Call }
import ./forecast { Outlook }
import ./plan { Duty, Field, Plan, Service, Slot, differ_only_at }
import ./room
import ./station { Lake, Limits, Machine, PerLake }

part breach_proof, blame_proof

pub type Bound = minimum | maximum

// A lake is past one of its limits, by `m3`.
pub data Overrun { lake: Lake, bound: Bound, m3: Int }

pub type Cause = over_rating(machine: Size) | water(Call, Overrun)

pub type Breach =
  | no_level(Lake)
  | at_start(Call, Overrun)
  | in_hour(Size, Cause)
  | under_reserve(Call, m3: Int)

// What a breach is blamed on, which the verdict names and `b` selects.
pub type Fault = level(Lake) | open_standby | promise(Slot) | inflow(hour: Size) | reserve

pub fn first_breach(plan: Plan) -> Breach? {
  claim (result is none) == balance.can_be_kept(plan)
  claim if result is some(breach) { is_first_breach(breach, plan) }

  if plan.readings.upper.level is none { return :no_level(:upper) }
  start = forecast.at_start(plan) else return :no_level(:lower)
  lakes = plan.station.lakes
  if first_overrun(lakes, start.unused) is some(overrun) { return :at_start(:unused, overrun) }
  if first_overrun(lakes, start.full) is some(overrun) { return :at_start(:full, overrun) }

  outlooks = forecast.forecast(plan) else panic("both levels are in")
  for hour, outlook in outlooks {
    // This is what makes the breach that's found the first.
    invariant balance.is_kept_for(plan, hour)

    if cause_in_hour(plan, hour, outlook) is some(cause) { return :in_hour(hour, cause) }
  }

  reserve_breach(plan, outlooks.last() else start)
}

fn reserve_breach(plan: Plan, end: Outlook) -> Breach? {
  proved require forecast.is_outlook_after(end, plan, plan.hours.size)

  proof balance.standby_only_lowers(plan, plan.hours.size)
  call: Call = if end.unused.upper < plan.reserve { :unused } else { :full }
  m3 = plan.reserve - end.volume(:upper, call)
  if m3 > 0 { :under_reserve(call, m3) } else { none }
}

// Standby is blamed last, so that it's only named if the schedule alone would hold.
fn cause_in_hour(plan: Plan, hour: Size, outlook: Outlook) -> Cause? {
  require hour < plan.hours.size
  proved require forecast.is_outlook_after(outlook, plan, hour + 1)

  claim (result is none)
    == (balance.machines_hold(plan, hour) and balance.lakes_hold(plan, hour + 1))
  claim if result is some(cause) { is_cause(cause, plan, hour) }

  for index, duty in plan.hours[hour] {
    machine = plan.station.machines[index]
    if spare_mw(machine, duty, :pump) < 0 or spare_mw(machine, duty, :generate) < 0 {
      return :over_rating(index)
    }
  }

  lakes = plan.station.lakes
  if first_overrun(lakes, outlook.unused) is some(overrun) { return :water(:unused, overrun) }
  :water(:full, try first_overrun(lakes, outlook.full))
}

// What's left of a machine's rating, which is negative if the duty exceeds it.
pub fn spare_mw(machine: Machine, duty: Duty, service: Service) -> Int {
  match service {
    :pump => machine.pump.max_mw - duty.pump
    :generate | :standby => machine.turbine.max_mw - duty.generate - duty.standby
  }
}

fn first_overrun(lakes: PerLake<Limits>, volumes: PerLake<Int>) -> Overrun? {
  overrun_of(:upper, lakes.upper, volumes.upper) else overrun_of(:lower, lakes.lower, volumes.lower)
}

fn overrun_of(lake: Lake, limits: Limits, volume: Int) -> Overrun? {
  if volume < limits.min_m3 {
    return Overrun { lake, bound: :minimum, m3: limits.min_m3 - volume }
  }

  if volume > limits.max_m3 {
    return Overrun { lake, bound: :maximum, m3: volume - limits.max_m3 }
  }

  none
}

// Returns the hour at whose end the breach shows, or none if the day can't start.
pub fn Breach.hour(self, plan: Plan) -> Size? {
  match self {
    :no_level(_) | :at_start(_, _) => none
    :in_hour(hour, _) => hour
    :under_reserve(_, _) => plan.hours.size - 1
  }
}

pub fn fault_for(plan: Plan, breach: Breach) -> Fault {
  claim if is_first_breach(breach, plan) { is_fault_for(result, breach, plan) }

  match breach {
    :no_level(lake) => :level(lake)
    :at_start(:unused, overrun) => :level(overrun.lake)
    :at_start(:full, _) => :open_standby
    :in_hour(hour, cause) => match slot_to_blame(plan, hour, cause) {
      some(slot) => :promise(slot)
      none if cause is :water(:full, _) => :open_standby
      none => :inflow(hour)
    }
    :under_reserve(call, m3) => match slot_to_blame_for_reserve(plan, call, m3) {
      some(slot) => :promise(slot)
      none => :reserve
    }
  }
}

// Returns the hour's first promise that this cause breaks, or an earlier one if none in the hour
// adds to it. There's none if the lake would pass its limit without any of them.
fn slot_to_blame(plan: Plan, hour: Size, cause: Cause) -> Slot? {
  claim if is_cause(cause, plan, hour) { is_blame_for(result, cause, plan, hour) }

  match cause {
    :over_rating(machine) => {
      service = service_over_rating(plan.station.machines[machine], plan.hours[hour][machine])
      Slot { hour, machine, service }
    }
    :water(call, overrun) => slot_behind(plan, hour, call, overrun)
  }
}

// The same promise is blamed as if the upper lake ended the day that far below its minimum.
fn slot_to_blame_for_reserve(plan: Plan, call: Call, m3: Int) -> Slot? {
  claim if m3 > 0 { is_blame_for_reserve(result, call, m3, plan) }

  slot_behind(plan, plan.hours.size - 1, call, Overrun { lake: :upper, bound: :minimum, m3 })
}

fn slot_behind(plan: Plan, hour: Size, call: Call, overrun: Overrun) -> Slot? {
  claim if hour < plan.hours.size and overrun.m3 > 0 {
    is_blame_for(result, :water(call, overrun), plan, hour)
  }

  for service in services_behind(call, overrun) {
    if first_unkept(plan, hour, service, overrun.m3) is some(slot) { return slot }
  }

  earlier_unkept(plan, hour, call, overrun)
}

// The services that take the lake toward the limit that it passes, in the order that they give way.
fn services_behind(call: Call, overrun: Overrun) -> List<Service> {
  match (overrun.lake, overrun.bound, call) {
    (:upper, :maximum, _) | (:lower, :minimum, _) => [:pump]
    (_, _, :unused) => [:generate]
    (_, _, :full) => [:standby, :generate]
  }
}

// As with the water, standby is only named if the schedule alone would hold.
fn service_over_rating(machine: Machine, duty: Duty) -> Service {
  if duty.pump > machine.pump.max_mw { return :pump }
  if duty.generate > machine.turbine.max_mw { :generate } else { :standby }
}

// The machines are served in order, so it's the last ones that have to make up the overrun.
fn first_unkept(plan: Plan, hour: Size, service: Service, overrun_m3: Int) -> Slot? {
  var first: Size? = none, withdrawn_m3 = 0
  for index, duty in reverse plan.hours[hour] {
    invariant withdrawn_m3 == moved_from(index, plan, hour, service)
    invariant if first is none and overrun_m3 > 0 {
      withdrawn_m3 == 0 and every other in index..plan.hours[hour].size {
        plan.hours[hour][other].power(service) == 0
      }
    }

    invariant if first is some(found) {
      index <= found < plan.hours[hour].size
        and plan.hours[hour][found].power(service) > 0
        and moved_from(found + 1, plan, hour, service) < overrun_m3
        and every other in index..found {
          plan.hours[hour][other].power(service) == 0
            or moved_from(other + 1, plan, hour, service) >= overrun_m3
        }
    }

    if duty.power(service) > 0 and withdrawn_m3 < overrun_m3 { first = index }
    withdrawn_m3 += moved_m3(plan.station.machines[index], duty, service)
  }

  Slot { hour, machine: try first, service }
}

// Withdraws the promises before the broken hour, from the last back, until one makes up the
// overrun.
fn earlier_unkept(plan: Plan, broken_hour: Size, call: Call, overrun: Overrun) -> Slot? {
  require overrun.m3 > 0

  claim is_earlier_blame(result, plan, broken_hour, call, overrun)

  services = services_behind(call, overrun)
  var withdrawn_m3 = 0
  for hour in reverse 0..broken_hour {
    invariant withdrawn_m3 == added_between(hour, broken_hour, plan, call, overrun)
    invariant withdrawn_m3 < overrun.m3

    spec later_m3 = withdrawn_m3
    for turn, service in services {
      invariant withdrawn_m3
        == later_m3 + services[..turn].sum(done => moved_from(0, plan, hour, done))

      spec before_m3 = withdrawn_m3
      for index, duty in reverse plan.hours[hour] {
        invariant withdrawn_m3 == before_m3 + moved_from(index, plan, hour, service)

        withdrawn_m3 += moved_m3(plan.station.machines[index], duty, service)
        if withdrawn_m3 >= overrun.m3 { return Slot { hour, machine: index, service } }
      }
    }
  }

  none
}

// The water that one promise moves, in whichever direction.
fn moved_m3(machine: Machine, duty: Duty, service: Service) -> Int {
  rating = if service is :pump { machine.pump } else { machine.turbine }
  duty.power(service) * rating.m3_per_mwh
}
