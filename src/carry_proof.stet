// States what a day that has been carried over holds.
part of carry

pub spec fn follows(plan: Plan, previous: Declaration, day: Day) -> Bool {
  has_inflows = every lake: Lake {
    plan.readings.at(lake).inflow == previous.lakes.at(lake).inflow_m3_per_hour
  }

  has_powers = plan.hours.size == day.hours.size and every hour, duties in plan.hours {
    are_duties_at(clock_hour(day.hours[hour].start), duties, previous, plan.station)
  }

  previous.date.plus_days(1) == day.date
    and starts_where_it_ends(plan, previous)
    and plan.reserve == previous.reserve_m3
    and has_inflows
    and has_powers
}

// This goes by the water balance, and not by the rule for the levels and the open standby.
spec fn starts_where_it_ends(plan: Plan, previous: Declaration) -> Bool {
  end = previous.hours.last() else return false
  plan.has_levels() and every lake: Lake {
    unused = balance.volume(plan, lake, :unused, 0)
    full = balance.volume(plan, lake, :full, 0)
    min(unused, full) == end.lakes_at_end.at(lake).lowest_m3
      and max(unused, full) == end.lakes_at_end.at(lake).highest_m3
  }
}

// These are the volumes of just those plans that start where the declaration ends.
pub spec fn is_end_of(handover: Handover, previous: Declaration) -> Bool {
  every plan: Plan {
    (plan.start() == handover) == starts_where_it_ends(plan, previous)
  }
}

// Each machine has what was declared under its name the first time that the clock showed this hour.
spec fn are_duties_at(clock: Str, duties: [Duty], previous: Declaration, station: Station) -> Bool {
  first = previous.hours.find_where(hour => clock_hour(hour.start) == clock)
  duties.size == station.machines.size and every index, duty in duties {
    match first {
      some(hour) => is_duty_of(station.machines[index].name, duty, previous.hours[hour])
      none => duty == Duty {}
    }
  }
}

spec fn is_duty_of(name: Str, duty: Duty, source: DeclaredHour) -> Bool {
  index = source.machines.find_where(entry => entry.name == name) else return duty == Duty {}
  duty.pump == source.machines[index].pump_mw
    and duty.generate == source.machines[index].generate_mw
    and duty.standby == source.machines[index].standby_mw
}
