// Proves that the blame is fair, going by the water balance and not by the rule that picks it.
part of breach

// Withdrawing just the promise that's named leaves the lake less far past its limit.
pub proof fn named_promise_adds(
  plan: Plan,
  cut: Plan,
  hour: Size,
  call: Call,
  overrun: Overrun,
  slot: Slot,
) {
  require is_cause(:water(call, overrun), plan, hour)
  require plan.has(:power(slot)) and differ_only_at(plan, cut, :power(slot))

  claim if slot_to_blame(plan, hour, :water(call, overrun)) == slot and cut.get(:power(slot)) == 0 {
    past_limit(cut, call, overrun, hour + 1) < overrun.m3
  }

  if plan.get(:power(slot)) is some(mw) and cut.get(:power(slot)) == 0 {
    room.volumes_shift(plan, cut, :power(slot), -mw, hour + 1)
    room.readings_change(plan, cut, :power(slot), -mw)
  }
}

// Likewise, it leaves the upper lake less far under its reserve.
pub proof fn named_promise_uses_reserve(plan: Plan, cut: Plan, call: Call, m3: Int, slot: Slot) {
  require is_under_reserve(m3, plan, call)
  require plan.has(:power(slot)) and differ_only_at(plan, cut, :power(slot))

  claim if slot_to_blame_for_reserve(plan, call, m3) == slot and cut.get(:power(slot)) == 0 {
    balance.reserve_shortfall(cut, call) < m3
  }

  if plan.get(:power(slot)) is some(mw) and cut.get(:power(slot)) == 0 {
    room.volumes_shift(plan, cut, :power(slot), -mw, plan.hours.size)
    room.readings_change(plan, cut, :power(slot), -mw)
  }
}

// If none is named, the lake passes that limit in that hour whichever promises are cut or
// withdrawn.
pub proof fn no_cut_would_mend(plan: Plan, cut: Plan, hour: Size, call: Call, overrun: Overrun) {
  require is_cause(:water(call, overrun), plan, hour) and promises_no_more(cut, plan)

  claim if slot_to_blame(plan, hour, :water(call, overrun)) returns none {
    past_limit(cut, call, overrun, hour + 1) > 0
  }

  if slot_to_blame(plan, hour, :water(call, overrun)) returns none {
    cuts_fall_short(plan, cut, hour, call, call, overrun)
  }
}

// Likewise, the upper lake ends the day under its reserve.
pub proof fn no_cut_would_keep_reserve(plan: Plan, cut: Plan, call: Call, m3: Int) {
  require plan.hours.size > 0 and is_under_reserve(m3, plan, call) and promises_no_more(cut, plan)

  claim if slot_to_blame_for_reserve(plan, call, m3) returns none {
    balance.reserve_shortfall(cut, call) > 0
  }

  if slot_to_blame_for_reserve(plan, call, m3) returns none {
    cuts_fall_short(plan, cut, plan.hours.size - 1, call, call, upper_lake_short_by(m3))
  }
}

// If only standby breaks the limit and no promise is named, there really is some open standby.
pub proof fn open_standby_is_at_fault(plan: Plan, hour: Size, overrun: Overrun) {
  require is_cause(:water(:full, overrun), plan, hour)
  require is_blame_for(none, :water(:full, overrun), plan, hour)

  claim plan.open_standby > 0

  cuts_fall_short(plan, plan, hour, :full, :unused, overrun)
}

// The same holds if only standby uses the reserve, though the verdict then blames the pumping.
pub proof fn open_standby_uses_reserve(plan: Plan, m3: Int) {
  require plan.hours.size > 0 and is_under_reserve(m3, plan, :full)
  require is_blame_for_reserve(none, :full, m3, plan)

  claim plan.open_standby > 0

  cuts_fall_short(plan, plan, plan.hours.size - 1, :full, :unused, upper_lake_short_by(m3))
}

// If no promise is to blame, no cuts make up the overrun between the day's start and this hour's
// end.
proof fn cuts_fall_short(
  plan: Plan,
  cut: Plan,
  hour: Size,
  call: Call,
  cut_call: Call,
  overrun: Overrun,
) {
  require hour < plan.hours.size and is_blame_for(none, :water(call, overrun), plan, hour)
  require promises_no_more(cut, plan) and (cut_call == call or cut_call is :unused)

  claim relief(plan, cut, call, cut_call, overrun, hour + 1)
      - relief(plan, cut, call, cut_call, overrun, 0)
    < overrun.m3

  hour_adds_nothing(plan, hour, call, overrun, 0)
  cuts_gain_at_most(plan, cut, call, cut_call, overrun, hour, hour + 1)
  cuts_gain_at_most(plan, cut, call, cut_call, overrun, 0, hour)
}

proof fn hour_adds_nothing(plan: Plan, hour: Size, call: Call, overrun: Overrun, first: Size) {
  require hour < plan.hours.size and first <= plan.station.machines.size
  require is_blame_for(none, :water(call, overrun), plan, hour)
  decreases plan.station.machines.size - first

  claim added_in_hour(first, plan, hour, call, overrun) == 0

  if first < plan.station.machines.size {
    hour_adds_nothing(plan, hour, call, overrun, first + 1)
    machine = first
    prove not adds_to(Slot { hour, machine, service: :pump }, :water(call, overrun), plan, hour)
    prove not adds_to(Slot { hour, machine, service: :generate }, :water(call, overrun), plan, hour)
    prove not adds_to(Slot { hour, machine, service: :standby }, :water(call, overrun), plan, hour)
  }
}

// How much further from its limit the cuts leave the lake, once this many hours have passed. The
// cut plan may also have less called.
spec fn relief(
  plan: Plan,
  cut: Plan,
  call: Call,
  cut_call: Call,
  overrun: Overrun,
  elapsed: Int,
) -> Int {
  fall = balance.volume(plan, overrun.lake, call, elapsed)
    - balance.volume(cut, overrun.lake, cut_call, elapsed)
  if overrun.bound is :maximum { fall } else { -fall }
}

// Over these hours, the cuts take away no more than the promises added.
proof fn cuts_gain_at_most(
  plan: Plan,
  cut: Plan,
  call: Call,
  cut_call: Call,
  overrun: Overrun,
  from: Int,
  until: Int,
) {
  require promises_no_more(cut, plan) and 0 <= from <= until <= plan.hours.size
  require cut_call == call or cut_call is :unused
  decreases until - from

  claim relief(plan, cut, call, cut_call, overrun, until)
      - relief(plan, cut, call, cut_call, overrun, from)
    <= added_between(from, until, plan, call, overrun)

  if from < until {
    cuts_gain_at_most(plan, cut, call, cut_call, overrun, from + 1, until)
    machines_gain_at_most(plan, cut, call, cut_call, overrun, from, plan.station.machines.size)
  }
}

// The same for the first `count` machines in one hour.
proof fn machines_gain_at_most(
  plan: Plan,
  cut: Plan,
  call: Call,
  cut_call: Call,
  overrun: Overrun,
  hour: Int,
  count: Int,
) {
  require promises_no_more(cut, plan) and (cut_call == call or cut_call is :unused)
  require 0 <= hour < plan.hours.size and 0 <= count <= plan.station.machines.size

  spec machines = plan.station.machines
  spec uphill = balance.lifted(machines, plan.hours[hour][..count], call)
    - balance.lifted(machines, cut.hours[hour][..count], cut_call)
  claim toward(overrun, uphill)
    <= added_in_hour(0, plan, hour, call, overrun) - added_in_hour(count, plan, hour, call, overrun)

  if count > 0 {
    machines_gain_at_most(plan, cut, call, cut_call, overrun, hour, count - 1)
    (was, now) = (plan.hours[hour][count - 1], cut.hours[hour][count - 1])
    prove now.power(:pump) <= was.power(:pump)
    prove now.power(:generate) <= was.power(:generate)
    prove now.power(:standby) <= was.power(:standby)
  }
}

spec fn past_limit(plan: Plan, call: Call, overrun: Overrun, elapsed: Int) -> Int {
  match overrun.bound {
    :minimum => balance.shortfall(plan, overrun.lake, call, elapsed)
    :maximum => balance.surplus(plan, overrun.lake, call, elapsed)
  }
}

spec fn promises_no_more(cut: Plan, plan: Plan) -> Bool {
  cut.station == plan.station
    and cut.readings == plan.readings
    and cut.open_standby == plan.open_standby
    and cut.reserve == plan.reserve
    and cut.hours.size == plan.hours.size
    and every hour, duties in cut.hours {
      every index, duty in duties {
        every service: Service {
          duty.power(service) <= plan.hours[hour][index].power(service)
        }
      }
    }
}

// When no promise is blamed for a lake's limit, the inflow does run toward that limit.
pub proof fn inflow_is_at_fault(plan: Plan, hour: Size, cause: Cause) {
  require is_first_breach(:in_hour(hour, cause), plan) and is_blame_for(none, cause, plan, hour)

  claim cause is :water(_, overrun) and match overrun.bound {
    :minimum => plan.readings.at(overrun.lake).inflow < 0
    :maximum => plan.readings.at(overrun.lake).inflow > 0
  }

  if cause is :water(call, overrun) {
    machines_dont_add(plan, hour, call, overrun, plan.station.machines.size)
  }
}

proof fn machines_dont_add(plan: Plan, hour: Size, call: Call, overrun: Overrun, count: Size) {
  require hour < plan.hours.size and count <= plan.station.machines.size
  require is_blame_for(none, :water(call, overrun), plan, hour)

  claim toward(overrun, balance.lifted(plan.station.machines, plan.hours[hour][..count], call)) <= 0

  if count > 0 {
    machine = count - 1
    machines_dont_add(plan, hour, call, overrun, machine)
    prove not adds_to(Slot { hour, machine, service: :pump }, :water(call, overrun), plan, hour)
    prove not adds_to(Slot { hour, machine, service: :generate }, :water(call, overrun), plan, hour)
    prove not adds_to(Slot { hour, machine, service: :standby }, :water(call, overrun), plan, hour)
  }
}
