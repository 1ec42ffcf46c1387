// Makes a day's plan from the declaration of the day before.
import time
import ./balance
import ./day { Day }
import ./declaration { Declaration, DeclaredHour }
import ./plan { Duty, Handover, Plan, Reading }
import ./station { Lake, PerLake, Station }

part carry_proof

// The ways in which a declaration that reads as JSON can still be of no use.
pub table Damage     | reason: LogLine {
  wrong_date         | "it's for another date"
  wrong_hours        | "it doesn't have each of that day's hours once, in order"
  repeated_machine   | "it has a machine twice in the same hour"
  both_directions    | "it has a machine pumping and generating in the same hour"
  impossible_volumes | "its final volumes don't add up"
}

Damage is Shown {
  fn text(self) -> LogLine { @reason }
}

pub data Carried { plan: Plan, gaps: Gaps }

// What couldn't be carried over, which the planner has to be told.
pub data Gaps {
  // The machines that had power, and have gone from the station.
  machines: List<Text>,
  // The labels of the hours that the day before didn't have.
  hours: List<Text>,
}

pub fn carry_over(previous: Declaration, station: Station, day: Day) -> Carried {
  claim if succeeds {
    result.plan.station == station and follows(result.plan, previous, day)
  }

  // Each hour either has one to take its powers from, or is named.
  claim if succeeds {
    every hour in day.hours {
      result.gaps.hours.has(hour.label)
        or any source in previous.hours { clock_hour(source.start) == clock_hour(hour.start) }
    }
  }

  Handover { levels, open_standby } = checked_handover(previous, day)
  readings = PerLake {
    upper: Reading { level: levels.upper, inflow: previous.lakes.upper.inflow_m3_per_hour },
    lower: Reading { level: levels.lower, inflow: previous.lakes.lower.inflow_m3_per_hour },
  }

  hours = day.hours.map(hour => duties_at(clock_hour(hour.start), previous, station))
  plan = Plan.new(station, readings, open_standby, previous.reserve_m3, hours)
  gaps = Gaps { machines: machines_left_out(previous, station), hours: new_hours(previous, day) }
  Carried { plan, gaps }
}

// Returns what the declaration hands over to this day, or fails if any part of it is damaged.
pub fn checked_handover(previous: Declaration, day: Day) -> Handover {
  claim if succeeds { is_end_of(result, previous) }

  check_times(previous, day)
  for hour in previous.hours { check_duties(hour) }
  previous.handover() else fail Damage.impossible_volumes
}

// The "17" of 2027-01-09T17:00:00+01:00.
fn clock_hour(start: Str) -> Str { start.first_bytes(13).last_bytes(2) }

fn check_times(previous: Declaration, day: Day) {
  if previous.date.plus_days(1) != day.date { fail Damage.wrong_date }

  starts = previous.hours.map(hour => hour.start)
  (some(first), some(last)) = (starts.first(), starts.last()) else fail Damage.wrong_hours

  // Only the time zone can tell whether the clocks skipped or repeated the first or the last hour.
  expected = (day.previous_hours else []).map(hour => hour.start)
  is_in_same_zone = expected.has(first) and expected.has(last)
  is_whole = if is_in_same_zone { starts == expected } else { runs_all_day(starts, previous.date) }
  if not is_whole { fail Damage.wrong_hours }
}

// Returns whether these run from 00:00 to 23:00, an hour apart, in whichever time zone.
fn runs_all_day(starts: [Text], date: time.Date) -> Bool {
  var due: Moment? = none
  for start in starts {
    moment = time.parse(start) else return false
    if not start.starts_with("{date}T") or (due is not none and due != moment) { return false }
    due = moment + 1h
  }

  clock_hours = starts.map(start => clock_hour(start))
  clock_hours.first() == "00" and clock_hours.last() == "23"
}

fn check_duties(hour: DeclaredHour) {
  names = Set.of(hour.machines.map(duty => duty.name))
  if names.size != hour.machines.size { fail Damage.repeated_machine }
  for duty in hour.machines {
    if duty.pump_mw > 0 and duty.generate_mw + duty.standby_mw > 0 { fail Damage.both_directions }
  }
}

fn duties_at(clock: Str, previous: Declaration, station: Station) -> List<Duty> {
  claim are_duties_at(clock, result, previous, station)

  source = previous.hours.first_where(hour => clock_hour(hour.start) == clock)
    else return List.filled(station.machines.size, Duty {})

  station.machines.map(machine => duty_of(machine.name, source))
}

fn duty_of(name: Str, source: DeclaredHour) -> Duty {
  found = source.machines.first_where(duty => duty.name == name) else return Duty {}
  Duty { pump: found.pump_mw, generate: found.generate_mw, standby: found.standby_mw }
}

fn machines_left_out(previous: Declaration, station: Station) -> List<Text> {
  var in_use = Set<Text>()
  for hour in previous.hours {
    for duty in hour.machines {
      if duty.pump_mw + duty.generate_mw + duty.standby_mw > 0 { in_use.add(duty.name) }
    }
  }

  in_use.keys().filter(name => station.find_machine(name) is none)
}

fn new_hours(previous: Declaration, day: Day) -> List<Text> {
  day.hours
    .filter(
      hour => previous.hours.all(source => clock_hour(source.start) != clock_hour(hour.start))
    )
    .map(hour => hour.label)
}
