// A slow, plain version of the rules in SPEC.md and NOTES.md, and small plans to try it on. It
// reads a plan's entries, and calls none of the code that it's compared with.
import random
import ./plan { Field, Plan, Service, Slot }
import ./station { Lake, Limits, Machine, PerLake, Rating, Station }

// Short days at stations with little room, so that limits are often met exactly or passed, and
// often several at once. Generated numbers would nearly all break in the first hour.
pub fn drawn_plans(seed: u64, count: Size = 20) -> List<Plan> {
  var rng = random.new(seed)
  List.filled_by(count, _ => drawn_plan(edit rng))
}

fn drawn_plan(edit rng: random.Rng) -> Plan {
  lakes = PerLake { upper: drawn_limits(edit rng), lower: drawn_limits(edit rng) }
  var machines = List<Machine>()
  for name in ["Anna", "Berta", "Clara"].first_items(rng.between(1, 3)) {
    machines.push(Machine { name, pump: drawn_rating(edit rng), turbine: drawn_rating(edit rng) })
  }

  station = Station { name: "Toy", time_zone: "Europe/Zurich", lakes, machines }
  var plan = Plan.blank(station, rng.between(1, 5))
  for lake in Lake.all {
    Limits { min_m3, max_m3 } = lakes.at(lake)
    plan.set(:level(lake), rng.between(min_m3 - 1, max_m3 + 1))
    plan.set(:inflow(lake), rng.between(-3, 3))
  }

  if rng.below(2) == 0 { plan.set(:open_standby, rng.below(8)) }
  for slot in slots(plan) {
    if rng.below(3) == 0 {
      plan.set(:power(slot), rng.below(5)) catch :both_directions {}
    }
  }

  if rng.below(3) == 0 { plan.set(:reserve, rng.below(lakes.upper.max_m3 + 2)) }
  plan
}

// Days whose last hour is idle, and in which a lake has just too little room for that hour's
// inflow. Few of the other drawn plans break so late, with several promises before that add to it.
pub fn drawn_late_breaches(seed: u64, count: Size = 10) -> List<Plan> {
  var rng = random.new(seed)
  List.filled_by(count, _ => drawn_late_breach(edit rng))
}

const wide = Limits { min_m3: 0, max_m3: 2000 }

// A drawn day at a station that's large enough to keep it.
fn drawn_roomy_plan(edit rng: random.Rng) -> Plan {
  busy = drawn_plan(edit rng)
  var station = Station { ..busy.station, lakes: PerLake { upper: wide, lower: wide } }
  for edit machine in station.machines { (machine.pump.max_mw, machine.turbine.max_mw) = (8, 8) }

  var plan = busy.moved_to(station)
  for lake in Lake.all { plan.set(:level(lake), 1000) }
  plan
}

fn drawn_late_breach(edit rng: random.Rng) -> Plan {
  busy = drawn_roomy_plan(edit rng)
  var plan = lengthened(busy, busy.hours.size + 1, repeats: false), station = copy busy.station
  lake = Lake.all[rng.below(2)]
  inflow = rng.between(1, 30)
  is_filling = rng.below(2) == 0
  plan.set(:inflow(lake), if is_filling { inflow } else { -inflow })

  ends = [false, true].map(is_called => volume(plan, lake, is_called, plan.hours.size))
  excess = rng.between(1, inflow)
  station.lakes.at(lake) = if is_filling {
    Limits { ..wide, max_m3: max(ends[0], ends[1]) - excess }
  } else {
    Limits { ..wide, min_m3: min(ends[0], ends[1]) + excess }
  }

  plan.moved_to(station)
}

// Days that keep every other limit, and end a little above or below their reserve.
pub fn drawn_tight_reserves(seed: u64, count: Size = 10) -> List<Plan> {
  var rng = random.new(seed)
  List.filled_by(count, _ => {
    var plan = drawn_roomy_plan(edit rng)
    plan.set(:reserve, volume(plan, :upper, true, plan.hours.size) + rng.between(-5, 15))
    plan
  })
}

fn drawn_limits(edit rng: random.Rng) -> Limits {
  min_m3 = rng.between(1, 9)
  Limits { min_m3, max_m3: min_m3 + rng.below(60) }
}

fn drawn_rating(edit rng: random.Rng) -> Rating {
  Rating { max_mw: rng.between(2, 7), m3_per_mwh: rng.between(1, 4) }
}

pub fn slots(plan: Plan) -> List<Slot> {
  var all = List<Slot>()
  for hour in 0..plan.hours.size {
    for machine in 0..plan.station.machines.size {
      for service in Service.all { all.push(Slot { hour, machine, service }) }
    }
  }

  all
}

// Returns none if the entry is refused.
pub fn with_entry(plan: Plan, field: Field, value: Int) -> Plan? {
  var edited = copy plan
  edited.set(field, value) catch _ { return none }
  edited
}

// Enters a power in each later hour by hand. Returns the plan and the number of entries that this
// changed, or fails with the first slot that refuses it.
pub fn filled_down(plan: Plan, from: Slot) -> (Plan, Int) {
  mw = plan.get(:power(from)) else panic("a power always has a value")
  var filled = copy plan, changes = 0
  for slot in slots(plan) {
    if slot.machine == from.machine and slot.service == from.service and slot.hour > from.hour {
      if plan.get(:power(slot)) != mw { changes += 1 }
      filled = with_entry(filled, :power(slot), mw) else fail slot
    }
  }

  (filled, changes)
}

// What a lake holds once this many hours have passed.
pub fn volume(plan: Plan, lake: Lake, is_called: Bool, elapsed: Int) -> Int {
  var upper = plan.readings.upper.level else 0, lower = plan.readings.lower.level else 0
  if is_called {
    upper -= plan.open_standby
    lower += plan.open_standby
  }

  for duties in plan.hours[..elapsed] {
    upper += plan.readings.upper.inflow
    lower += plan.readings.lower.inflow
    for index, duty in duties {
      machine = plan.station.machines[index]
      output = duty.generate + if is_called { duty.standby } else { 0 }
      downhill = output * machine.turbine.m3_per_mwh - duty.pump * machine.pump.m3_per_mwh
      upper -= downhill
      lower += downhill
    }
  }

  if lake is :upper { upper } else { lower }
}

pub type Limit =
  | rating(machine: Size)
  | minimum(Lake, is_called: Bool)
  | maximum(Lake, is_called: Bool)
  | reserve(is_called: Bool)

// A limit after `elapsed` hours, and how far past it the plan is, which is 0 if it holds.
pub data Check { elapsed: Int, limit: Limit, excess: Int }

// Every limit of the day, in the order that they're reported in.
pub fn checks(plan: Plan) -> List<Check> {
  var all = List<Check>()
  for elapsed in 0..=plan.hours.size {
    if plan.hours.get(elapsed - 1) is some(duties) {
      for index, duty in duties {
        machine = plan.station.machines[index]
        excess = max(duty.pump - machine.pump.max_mw, 0)
          + max(duty.generate + duty.standby - machine.turbine.max_mw, 0)
        all.push(Check { elapsed, limit: :rating(index), excess })
      }
    }

    for is_called in [false, true] {
      for lake in [Lake.upper, Lake.lower] {
        Limits { min_m3, max_m3 } = plan.station.lakes.at(lake)
        held = volume(plan, lake, is_called, elapsed)
        all.push(Check { elapsed, limit: :minimum(lake, is_called), excess: max(min_m3 - held, 0) })
        all.push(Check { elapsed, limit: :maximum(lake, is_called), excess: max(held - max_m3, 0) })
      }
    }
  }

  for is_called in [false, true] {
    elapsed = plan.hours.size
    excess = max(plan.reserve - volume(plan, :upper, is_called, elapsed), 0)
    all.push(Check { elapsed, limit: :reserve(is_called), excess })
  }

  all
}

pub fn first_failed(plan: Plan) -> Check? { checks(plan).filter(check => check.excess > 0).first() }

// Returns whether `edited` passes a limit that held in `plan`, or passes one by more than it did.
pub fn is_worse(edited: Plan, plan: Plan) -> Bool {
  before = checks(plan)
  for index, check in checks(edited) {
    if check.excess > before[index].excess { return true }
  }

  false
}

// The promise to name for the first limit that's broken. One can't be kept if withdrawing it would
// lessen the breach, and withdrawing the later machines' wouldn't end it. Standby is named first,
// unless the limit is broken without any. If none in its hour lessens it, an earlier one is named.
pub fn promise_to_name(plan: Plan) -> Slot? {
  at = try checks(plan).find_where(check => check.excess > 0)
  broken = checks(plan)[at]
  in_hour = slots(plan).filter(slot => slot.hour == broken.elapsed - 1)
  unkept = in_hour.filter(slot => {
    later = in_hour.filter(other => other.service == slot.service and other.machine > slot.machine)
    checks(without(plan, [slot]))[at].excess < broken.excess
      and checks(without(plan, later))[at].excess > 0
  })

  var schedule = without(plan, slots(plan).filter(slot => slot.service is :standby))
  schedule.set(:open_standby, 0) catch _ { panic("0 is always taken") }
  scheduled = unkept.filter(slot => slot.service is not :standby)
  if checks(schedule)[at].excess > 0 {
    return scheduled.first() else earlier_to_name(plan, at, false)
  }

  unkept.filter(slot => slot.service is :standby).first()
    else scheduled.first()
    else earlier_to_name(plan, at, true)
}

// Withdraws the earlier promises that add to a check's excess, one by one, until it has none.
fn earlier_to_name(plan: Plan, at: Size, has_standby: Bool) -> Slot? {
  broken = checks(plan)[at]
  earlier = slots(plan).filter(slot => {
    slot.hour < broken.elapsed - 1
      and (has_standby or slot.service is not :standby)
      and checks(without(plan, [slot]))[at].excess < broken.excess
  })

  in_turn = earlier.sorted_by(slot => (-slot.hour, slot.service is not :standby, -slot.machine))
  for index, slot in in_turn {
    if checks(without(plan, in_turn[..index + 1]))[at].excess == 0 { return slot }
  }

  none
}

fn without(plan: Plan, withdrawn: [Slot]) -> Plan {
  var edited = copy plan
  for slot in withdrawn {
    edited.set(:power(slot), 0) catch _ { panic("0 is always taken") }
  }

  edited
}

// The same entries in a day of this many hours, which repeats them or else is idle after them.
pub fn lengthened(plan: Plan, hour_count: Size, repeats: Bool) -> Plan {
  var longer = Plan.blank(plan.station, hour_count)
  for lake in Lake.all {
    longer.set(:level(lake), plan.readings.at(lake).level else panic("both levels are in"))
    longer.set(:inflow(lake), plan.readings.at(lake).inflow)
  }

  longer.set(:open_standby, plan.open_standby)
  longer.set(:reserve, plan.reserve)
  for slot in slots(longer) {
    if slot.hour >= plan.hours.size and not repeats { break }
    duty = plan.hours[slot.hour % plan.hours.size][slot.machine]
    longer.set(:power(slot), duty.power(slot.service))
  }

  longer
}

// The declaration as JSON with no spaces, given each hour's time and offset from UTC.
pub fn declaration(plan: Plan, date: Str, times: [Text]) -> Text {
  var hours = List<Text>()
  for hour, duties in plan.hours {
    var machines = List<Text>()
    for index, duty in duties {
      machines.push(object([
        ("name", "\"{plan.station.machines[index].name}\""),
        ("pump_mw", "{duty.pump}"),
        ("generate_mw", "{duty.generate}"),
        ("standby_mw", "{duty.standby}"),
      ]))
    }

    lakes_at_end = per_lake(lake => {
      (unused, called) = (volume(plan, lake, false, hour + 1), volume(plan, lake, true, hour + 1))
      object([("lowest_m3", "{min(unused, called)}"), ("highest_m3", "{max(unused, called)}")])
    })

    hours.push(object([
      ("start", "\"{date}T{times[hour]}\""),
      ("machines", "[{machines.join(",")}]"),
      ("lakes_at_end", lakes_at_end),
    ]))
  }

  lakes = per_lake(lake => object([
    ("min_m3", "{plan.station.lakes.at(lake).min_m3}"),
    ("max_m3", "{plan.station.lakes.at(lake).max_m3}"),
    ("start_m3", "{volume(plan, lake, false, 0)}"),
    ("inflow_m3_per_hour", "{plan.readings.at(lake).inflow}"),
  ]))
  var members: List<(Text, Text)> = [
    ("station", "\"{plan.station.name}\""),
    ("date", "\"{date}\""),
    ("lakes", lakes),
  ]
  if plan.open_standby != 0 { members.push(("open_standby_m3", "{plan.open_standby}")) }
  if plan.reserve != 0 { members.push(("reserve_m3", "{plan.reserve}")) }
  members.push(("hours", "[{hours.join(",")}]"))
  object(members)
}

// The times from one whole hour up to another, at this many hours ahead of UTC.
pub fn clock_times(from: Int, until: Int, offset: Int) -> List<Text> {
  List.filled_by(until - from, index => "{(from + index).zero_pad(2)}:00:00+0{offset}:00")
}

fn object(members: [(Text, Text)]) -> Text {
  "\{{members.map(((name, value)) => "\"{name}\":{value}").join(",")}}"
}

fn per_lake(describe: fn(Lake) -> Text) -> Text {
  object([("upper", describe(:upper)), ("lower", describe(:lower))])
}
