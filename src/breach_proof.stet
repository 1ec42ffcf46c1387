// States which breach is the first, and which promise is to blame for it.
part of breach

// The breach is real, and nothing goes wrong before it.
spec fn is_first_breach(breach: Breach, plan: Plan) -> Bool {
  match breach {
    :no_level(lake) => plan.readings.at(lake).level is none
      and (lake is :upper or plan.readings.upper.level is not none)
    :at_start(overrun) => plan.has_levels() and is_overrun(overrun, plan, :unused, 0)
    :in_hour(hour, cause) => balance.is_kept_for(plan, hour) and is_cause(cause, plan, hour)
  }
}

// The ratings come first, in the machines' order, then the schedule, and then standby.
spec fn is_cause(cause: Cause, plan: Plan, hour: Int) -> Bool {
  duties = plan.hours.get(hour) else return false
  match cause {
    :over_rating(index) => index < duties.size
      and not balance.is_within_rating(plan.station.machines[index], duties[index])
      and every other in 0..index {
        balance.is_within_rating(plan.station.machines[other], duties[other])
      }
    :water(call, overrun) => balance.machines_hold(plan, hour)
      and is_overrun(overrun, plan, call, hour + 1)
      and (call is :unused
        or every lake: Lake { balance.is_within_limits(plan, lake, :unused, hour + 1) })
  }
}

// The upper lake comes before the lower.
spec fn is_overrun(overrun: Overrun, plan: Plan, call: Call, elapsed: Int) -> Bool {
  limits = plan.station.lakes.at(overrun.lake)
  volume = balance.volume(plan, overrun.lake, call, elapsed)
  is_exact = match overrun.bound {
    :minimum => volume == limits.min_m3 - overrun.m3
    :maximum => volume == limits.max_m3 + overrun.m3
  }

  overrun.m3 > 0
    and is_exact
    and (overrun.lake is :upper or balance.is_within_limits(plan, :upper, call, elapsed))
}

// It's the level that's wrong, or the promise that's to blame, or else any field in the broken
// hour.
pub spec fn is_field_to_mend(field: Field, breach: Breach, plan: Plan) -> Bool {
  match breach {
    :no_level(lake) => field == :level(lake)
    :at_start(overrun) => field == :level(overrun.lake)
    :in_hour(hour, cause) => field is :power(slot)
      and slot.hour == hour
      and (is_blame_for(slot, cause, plan, hour) or is_blame_for(none, cause, plan, hour))
  }
}

// The promise is in the broken hour, it can't be kept, and no other that can't comes before it.
// Only if none adds to the breach is none blamed.
spec fn is_blame_for(blamed: Slot?, cause: Cause, plan: Plan, hour: Int) -> Bool {
  slot = blamed else return every other: Slot { not adds_to(other, cause, plan, hour) }
  is_broken(slot, cause, plan, hour) and every other: Slot {
    if is_broken(other, cause, plan, hour) and other != slot { comes_before(slot, other) }
  }
}

// The promise adds to the breach, and the limit would still be passed if the machines after it
// withdrew theirs.
spec fn is_broken(slot: Slot, cause: Cause, plan: Plan, hour: Int) -> Bool {
  adds_to(slot, cause, plan, hour) and match cause {
    :over_rating(_) => true
    :water(_, overrun) => moved_from(slot.machine + 1, plan, hour, slot.service) < overrun.m3
  }
}

// The water that this service moves in the hour, on the machines from `first` on.
spec fn moved_from(first: Int, plan: Plan, hour: Int, service: Service) -> Int {
  decreases plan.station.machines.size - first

  machine = plan.station.machines.get(first) else return 0
  duties = plan.hours.get(hour) else return 0
  lifted_for(machine, duties[first], service, :full).abs()
    + moved_from(first + 1, plan, hour, service)
}

spec fn comes_before(slot: Slot, other: Slot) -> Bool {
  if slot.service == other.service {
    slot.machine < other.machine
  } else {
    slot.service is :standby
  }
}

spec fn adds_to(slot: Slot, cause: Cause, plan: Plan, hour: Int) -> Bool {
  if slot.hour != hour or not plan.has(:power(slot)) { return false }
  machine = plan.station.machines[slot.machine]
  duty = plan.hours[slot.hour][slot.machine]
  match cause {
    :over_rating(index) => slot.machine == index and takes_over_rating(machine, duty, slot.service)
    :water(call, overrun) => toward(overrun, lifted_for(machine, duty, slot.service, call)) > 0
  }
}

spec fn takes_over_rating(machine: Machine, duty: Duty, service: Service) -> Bool {
  match service {
    :pump => duty.pump > machine.pump.max_mw
    :generate => duty.generate > machine.turbine.max_mw
    :standby => duty.generate <= machine.turbine.max_mw < duty.generate + duty.standby
  }
}

// The water that just this part of a duty moves uphill.
spec fn lifted_for(machine: Machine, duty: Duty, service: Service, call: Call) -> Int {
  match service {
    :pump => balance.lifted_by(machine, Duty { pump: duty.pump }, 0)
    :generate => balance.lifted_by(machine, Duty { generate: duty.generate }, 0)
    :standby => balance.lifted_by(machine, Duty {}, balance.called_mw(duty, call))
  }
}

// How far this much water going uphill takes the lake toward the limit that it passes.
spec fn toward(overrun: Overrun, uphill: Int) -> Int {
  gain = if overrun.lake is :upper { uphill } else { -uphill }
  if overrun.bound is :maximum { gain } else { -gain }
}

// The form says that the inflow is at fault when it blames no promise, and that's always true.
pub proof fn inflow_is_at_fault(plan: Plan, hour: Size, cause: Cause) {
  require is_first_breach(:in_hour(hour, cause), plan) and is_blame_for(none, cause, plan, hour)

  claim cause is :water(_, overrun) and match overrun.bound {
    :minimum => plan.readings.at(overrun.lake).inflow < 0
    :maximum => plan.readings.at(overrun.lake).inflow > 0
  }

  match cause {
    :over_rating(machine) => {
      prove not adds_to(Slot { hour, machine, service: :pump }, cause, plan, hour)
      prove not adds_to(Slot { hour, machine, service: :generate }, cause, plan, hour)
      prove not adds_to(Slot { hour, machine, service: :standby }, cause, plan, hour)
    }
    :water(call, overrun) => {
      machines_dont_add(plan, hour, call, overrun, plan.station.machines.size)
    }
  }
}

proof fn machines_dont_add(plan: Plan, hour: Size, call: Call, overrun: Overrun, count: Size) {
  require hour < plan.hours.size and count <= plan.station.machines.size
  require is_blame_for(none, :water(call, overrun), plan, hour)

  claim toward(overrun, balance.lifted(plan.station.machines, plan.hours[hour][..count], call)) <= 0

  if count > 0 {
    machine = count - 1
    machines_dont_add(plan, hour, call, overrun, machine)
    prove not adds_to(Slot { hour, machine, service: :pump }, :water(call, overrun), plan, hour)
    prove not adds_to(Slot { hour, machine, service: :generate }, :water(call, overrun), plan, hour)
    prove not adds_to(Slot { hour, machine, service: :standby }, :water(call, overrun), plan, hour)
  }
}
