// Proves that the blame is fair, going by the water balance and not by the rule that picks it.
part of breach

// Withdrawing just the promise that's named leaves the lake less far past its limit.
pub proof fn named_promise_adds(
  plan: Plan,
  cut: Plan,
  hour: Size,
  call: Call,
  overrun: Overrun,
  slot: Slot,
) {
  require is_cause(:water(call, overrun), plan, hour)
  require differ_only_at(plan, cut, :power(slot))

  claim if slot_to_blame(plan, hour, :water(call, overrun)) == slot and cut.get(:power(slot)) == 0 {
    past_limit(cut, call, overrun, hour + 1) < overrun.m3
  }
}

// If none is named, the lake passes that limit in that hour whichever promises are cut or
// withdrawn.
pub proof fn no_cut_would_mend(plan: Plan, cut: Plan, hour: Size, call: Call, overrun: Overrun) {
  require is_cause(:water(call, overrun), plan, hour) and promises_no_more(cut, plan)

  claim if slot_to_blame(plan, hour, :water(call, overrun)) is none {
    past_limit(cut, call, overrun, hour + 1) > 0
  }
}

spec fn past_limit(plan: Plan, call: Call, overrun: Overrun, elapsed: Int) -> Int {
  match overrun.bound {
    :minimum => balance.shortfall(plan, overrun.lake, call, elapsed)
    :maximum => balance.surplus(plan, overrun.lake, call, elapsed)
  }
}

spec fn promises_no_more(cut: Plan, plan: Plan) -> Bool {
  cut.station == plan.station
    and cut.readings == plan.readings
    and cut.hours.size == plan.hours.size
    and every hour, duties in cut.hours {
      every index, duty in duties {
        every service: Service {
          duty.power(service) <= plan.hours[hour][index].power(service)
        }
      }
    }
}

// The form says that the inflow is at fault when it blames no promise, and that's always true.
pub proof fn inflow_is_at_fault(plan: Plan, hour: Size, cause: Cause) {
  require is_first_breach(:in_hour(hour, cause), plan) and is_blame_for(none, cause, plan, hour)

  claim cause is :water(_, overrun) and match overrun.bound {
    :minimum => plan.readings.at(overrun.lake).inflow < 0
    :maximum => plan.readings.at(overrun.lake).inflow > 0
  }

  match cause {
    :over_rating(machine) => {
      prove not adds_to(Slot { hour, machine, service: :pump }, cause, plan, hour)
      prove not adds_to(Slot { hour, machine, service: :generate }, cause, plan, hour)
      prove not adds_to(Slot { hour, machine, service: :standby }, cause, plan, hour)
    }
    :water(call, overrun) => {
      machines_dont_add(plan, hour, call, overrun, plan.station.machines.size)
    }
  }
}

proof fn machines_dont_add(plan: Plan, hour: Size, call: Call, overrun: Overrun, count: Size) {
  require hour < plan.hours.size and count <= plan.station.machines.size
  require is_blame_for(none, :water(call, overrun), plan, hour)

  claim toward(overrun, balance.lifted(plan.station.machines, plan.hours[hour][..count], call)) <= 0

  if count > 0 {
    machine = count - 1
    machines_dont_add(plan, hour, call, overrun, machine)
    prove not adds_to(Slot { hour, machine, service: :pump }, :water(call, overrun), plan, hour)
    prove not adds_to(Slot { hour, machine, service: :generate }, :water(call, overrun), plan, hour)
    prove not adds_to(Slot { hour, machine, service: :standby }, :water(call, overrun), plan, hour)
  }
}
