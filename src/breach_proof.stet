// States which breach is the first, and which promise is to blame for it.
part of breach

// The breach is real, and nothing goes wrong before it.
spec fn is_first_breach(breach: Breach, plan: Plan) -> Bool {
  match breach {
    :no_level(lake) => plan.readings.at(lake).level is none
      and (lake is :upper or plan.readings.upper.level is not none)
    :at_start(call, overrun) => plan.has_levels() and is_overrun(overrun, plan, call, 0)
    :in_hour(hour, cause) => balance.is_kept_for(plan, hour) and is_cause(cause, plan, hour)
    :under_reserve(call, m3) => is_under_reserve(m3, plan, call)
  }
}

// The ratings come first, in the machines' order, and then the lakes.
spec fn is_cause(cause: Cause, plan: Plan, hour: Int) -> Bool {
  duties = plan.hours.get(hour) else return false
  match cause {
    :over_rating(index) => index < duties.size
      and not balance.is_within_rating(plan.station.machines[index], duties[index])
      and every other in 0..index {
        balance.is_within_rating(plan.station.machines[other], duties[other])
      }
    :water(call, overrun) =>
      balance.machines_hold(plan, hour) and is_overrun(overrun, plan, call, hour + 1)
  }
}

// The schedule comes before standby, and the upper lake before the lower.
spec fn is_overrun(overrun: Overrun, plan: Plan, call: Call, elapsed: Int) -> Bool {
  limits = plan.station.lakes.at(overrun.lake)
  volume = balance.volume(plan, overrun.lake, call, elapsed)
  is_exact = match overrun.bound {
    :minimum => volume == limits.min_m3 - overrun.m3
    :maximum => volume == limits.max_m3 + overrun.m3
  }

  overrun.m3 > 0
    and is_exact
    and (overrun.lake is :upper or balance.is_within_limits(plan, :upper, call, elapsed))
    and (call is :unused
      or every lake: Lake { balance.is_within_limits(plan, lake, :unused, elapsed) })
}

// The reserve comes after every other limit of the day.
spec fn is_under_reserve(m3: Int, plan: Plan, call: Call) -> Bool {
  balance.is_kept_for(plan, plan.hours.size)
    and m3 > 0
    and m3 == balance.reserve_shortfall(plan, call)
    and (call is :unused or balance.reserve_shortfall(plan, :unused) == 0)
}

// It's the level or the open standby that the day can't start with, or else the promise that's to
// blame, if there is one.
spec fn is_fault_for(fault: Fault, breach: Breach, plan: Plan) -> Bool {
  match (breach, fault) {
    (:no_level(lake), _) => fault == :level(lake)
    (:at_start(:unused, overrun), _) => fault == :level(overrun.lake)
    (:at_start(:full, _), _) => fault is :open_standby
    (:in_hour(hour, cause), :promise(slot)) => is_blame_for(slot, cause, plan, hour)
    (:in_hour(hour, cause), _) => is_blame_for(none, cause, plan, hour)
      and if cause is :water(:full, _) { fault is :open_standby } else { fault == :inflow(hour) }
    (:under_reserve(call, m3), :promise(slot)) => is_blame_for_reserve(slot, call, m3, plan)
    (:under_reserve(call, m3), _) =>
      is_blame_for_reserve(none, call, m3, plan) and fault is :reserve
  }
}

// It's the field that's at fault, or where that's the inflow, any power in the broken hour.
pub spec fn is_field_to_mend(field: Field, breach: Breach, plan: Plan) -> Bool {
  match field {
    :level(lake) => is_fault_for(:level(lake), breach, plan)
    :inflow(_) => false
    :open_standby => is_fault_for(:open_standby, breach, plan)
    :reserve => is_fault_for(:reserve, breach, plan)
    :power(slot) =>
      is_fault_for(:promise(slot), breach, plan) or is_fault_for(:inflow(slot.hour), breach, plan)
  }
}

spec fn is_blame_for_reserve(blamed: Slot?, call: Call, m3: Int, plan: Plan) -> Bool {
  is_blame_for(blamed, :water(call, upper_lake_short_by(m3)), plan, plan.hours.size - 1)
}

spec fn upper_lake_short_by(m3: Int) -> Overrun { Overrun { lake: :upper, bound: :minimum, m3 } }

// A promise in the broken hour can't be kept, and no other that can't comes before it. Only if none
// in that hour adds to the breach is an earlier one blamed, or none.
spec fn is_blame_for(blamed: Slot?, cause: Cause, plan: Plan, hour: Int) -> Bool {
  if blamed is some(slot) and slot.hour == hour {
    return is_broken(slot, cause, plan, hour) and every other: Slot {
      if is_broken(other, cause, plan, hour) and other != slot { comes_before(slot, other) }
    }
  }

  :water(call, overrun) = cause else return false
  is_earlier_blame(blamed, plan, hour, call, overrun)
    and every other: Slot { not adds_to(other, cause, plan, hour) }
}

// The earlier promises are withdrawn whole: the latest hour first, its standby before the rest, and
// later machines before earlier ones. The one that's blamed is the first to make up the overrun,
// and none is only if they all fall short of it.
spec fn is_earlier_blame(
  blamed: Slot?,
  plan: Plan,
  hour: Int,
  call: Call,
  overrun: Overrun,
) -> Bool {
  slot = blamed else return added_between(0, hour, plan, call, overrun) < overrun.m3
  standby = if slot.service is :standby {
    0
  } else {
    added_from(0, plan, slot.hour, :standby, call, overrun)
  }

  left = overrun.m3 - added_between(slot.hour + 1, hour, plan, call, overrun) - standby
  slot.hour < hour
    and plan.has(:power(slot))
    and added_from(slot.machine + 1, plan, slot.hour, slot.service, call, overrun) < left
    and added_from(slot.machine, plan, slot.hour, slot.service, call, overrun) >= left
}

// How much the promises in these hours add to the overrun. Those that lessen it don't count.
spec fn added_between(from: Int, until: Int, plan: Plan, call: Call, overrun: Overrun) -> Int {
  decreases until - from

  if from >= until { return 0 }
  added_in_hour(0, plan, from, call, overrun) + added_between(from + 1, until, plan, call, overrun)
}

// The same for one hour, on the machines from `first` on.
spec fn added_in_hour(first: Int, plan: Plan, hour: Int, call: Call, overrun: Overrun) -> Int {
  added_from(first, plan, hour, :pump, call, overrun)
    + added_from(first, plan, hour, :generate, call, overrun)
    + added_from(first, plan, hour, :standby, call, overrun)
}

// The same for one service.
spec fn added_from(
  first: Int,
  plan: Plan,
  hour: Int,
  service: Service,
  call: Call,
  overrun: Overrun,
) -> Int {
  is_used = service is not :standby or call is :full
  uphill = if service is :pump { 1 } else { -1 }
  if is_used and toward(overrun, uphill) > 0 { moved_from(first, plan, hour, service) } else { 0 }
}

// The promise adds to the breach, and the limit would still be passed if the machines after it
// withdrew theirs.
spec fn is_broken(slot: Slot, cause: Cause, plan: Plan, hour: Int) -> Bool {
  adds_to(slot, cause, plan, hour) and match cause {
    :over_rating(_) => true
    :water(_, overrun) => moved_from(slot.machine + 1, plan, hour, slot.service) < overrun.m3
  }
}

// The water that this service moves in the hour, on the machines from `first` on.
spec fn moved_from(first: Int, plan: Plan, hour: Int, service: Service) -> Int {
  decreases plan.station.machines.size - first

  machine = plan.station.machines.get(first) else return 0
  duties = plan.hours.get(hour) else return 0
  lifted_for(machine, duties[first], service, :full).abs()
    + moved_from(first + 1, plan, hour, service)
}

spec fn comes_before(slot: Slot, other: Slot) -> Bool {
  if slot.service == other.service {
    slot.machine < other.machine
  } else {
    slot.service is :standby
  }
}

spec fn adds_to(slot: Slot, cause: Cause, plan: Plan, hour: Int) -> Bool {
  if slot.hour != hour or not plan.has(:power(slot)) { return false }
  machine = plan.station.machines[slot.machine]
  duty = plan.hours[slot.hour][slot.machine]
  match cause {
    :over_rating(index) => slot.machine == index and takes_over_rating(machine, duty, slot.service)
    :water(call, overrun) => toward(overrun, lifted_for(machine, duty, slot.service, call)) > 0
  }
}

spec fn takes_over_rating(machine: Machine, duty: Duty, service: Service) -> Bool {
  match service {
    :pump => duty.pump > machine.pump.max_mw
    :generate => duty.generate > machine.turbine.max_mw
    :standby => duty.generate <= machine.turbine.max_mw < duty.generate + duty.standby
  }
}

// The water that just this part of a duty moves uphill.
spec fn lifted_for(machine: Machine, duty: Duty, service: Service, call: Call) -> Int {
  match service {
    :pump => balance.lifted_by(machine, Duty { pump: duty.pump }, 0)
    :generate => balance.lifted_by(machine, Duty { generate: duty.generate }, 0)
    :standby => balance.lifted_by(machine, Duty {}, balance.called_mw(duty, call))
  }
}

// How far this much water going uphill takes the lake toward the limit that it passes.
spec fn toward(overrun: Overrun, uphill: Int) -> Int {
  gain = if overrun.lake is :upper { uphill } else { -uphill }
  if overrun.bound is :maximum { gain } else { -gain }
}
