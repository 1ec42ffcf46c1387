// What the planner has entered for one day. A plan may promise more than the station can deliver,
// since it has to pass through such states while it's being filled in.
import ./station { Lake, PerLake, Power, Station, Volume, max_power, max_volume }

const max_inflow = 9_999_999

// In m³ an hour. It's negative for a lake that loses more than it gains.
pub type Inflow = Int where -max_inflow <= it <= max_inflow

// `level` is the lake's volume as the day begins, if none of the open standby is called. There's no
// safe default for it.
pub data Reading { level: Volume? = none, inflow: Inflow = 0 }

// The water that one day ends with and the next starts from. The levels are those if no standby is
// called, and the open standby is all that may be.
pub data Handover { levels: PerLake<Volume>, open_standby: Volume }

pub type Service = pump | generate | standby

// What one machine does for one hour. Standby is generation that the grid may call on, on top of
// what's scheduled.
pub data Duty { pump: Power = 0, generate: Power = 0, standby: Power = 0 }

pub fn Duty.power(self, service: Service) -> edit Power {
  match service {
    :pump => @pump
    :generate => @generate
    :standby => @standby
  }
}

// Returns whether the machine is already promised in the other direction.
pub fn Duty.opposes(self, service: Service) -> Bool {
  match service {
    :pump => @generate > 0 or @standby > 0
    :generate | :standby => @pump > 0
  }
}

pub data Slot { hour: Size, machine: Size, service: Service }
pub type Field = level(Lake) | inflow(Lake) | open_standby | reserve | power(Slot)

// The least and the most that can be entered.
pub fn Field.range(self) -> (Int, Int) {
  match self {
    :level(_) | :open_standby | :reserve => (0, max_volume)
    :inflow(_) => (-max_inflow, max_inflow)
    :power(_) => (0, max_power)
  }
}

pub type Plan {
  pub readonly station: Station,
  pub readonly readings: PerLake<Reading>,
  // The water that the grid may still call down from the upper lake before the day begins.
  pub readonly open_standby: Volume,
  // The least that the upper lake must hold at the day's end.
  pub readonly reserve: Volume,
  pub readonly hours: List<List<Duty>>,
}
  // Each hour has a duty for each of the station's machines.
  claim every duties in @hours { duties.size == @station.machines.size }
  // No machine pumps and generates in the same hour, even if its standby is called.
  claim every duties in @hours {
    every duty in duties { duty.pump == 0 or duty.generate + duty.standby == 0 }
  }

pub fn Plan.new(
  take station: Station,
  readings: PerLake<Reading>,
  open_standby: Volume,
  reserve: Volume,
  take hours: List<List<Duty>>,
) -> Plan {
  require every duties in hours { duties.size == station.machines.size }
  require every duties in hours {
    every duty in duties { duty.pump == 0 or not duty.opposes(:pump) }
  }

  Plan { station, readings, open_standby, reserve, hours }
}

pub fn Plan.blank(take station: Station, hour_count: Size) -> Plan {
  idle = List.filled(station.machines.size, Duty {})
  Plan {
    station,
    readings: PerLake { upper: Reading {}, lower: Reading {} },
    open_standby: 0,
    reserve: 0,
    hours: List.filled(hour_count, idle),
  }
}

pub fn Plan.has(self, field: Field) -> Bool {
  :power(slot) = field else return true
  slot.hour < @hours.size and slot.machine < @station.machines.size
}

pub fn Plan.has_levels(self) -> Bool {
  @readings.upper.level is not none and @readings.lower.level is not none
}

pub fn Plan.start(self) -> Handover? {
  levels = PerLake { upper: try @readings.upper.level, lower: try @readings.lower.level }
  Handover { levels, open_standby: @open_standby }
}

pub fn Plan.is_blank(self) -> Bool { self == Plan.blank(@station, @hours.size) }

// Returns none for a level that hasn't been entered.
pub fn Plan.get(self, field: Field) -> Int? {
  require @has(field)

  match field {
    :level(lake) => try @readings.at(lake).level
    :inflow(lake) => @readings.at(lake).inflow
    :open_standby => @open_standby
    :reserve => @reserve
    :power(slot) => @hours[slot.hour][slot.machine].power(slot.service)
  }
}

pub type Refusal = out_of_range | both_directions

pub fn Plan.set(edit self, field: Field, value: Int) {
  require @has(field)

  claim if succeeds {
    @get(field) == value and differ_only_at(old self, self, field)
  }

  claim if fails { self == old self }
  claim succeeds
    == (field.range().0 <= value <= field.range().1 and not runs_both_ways(old self, field, value))

  (least, most) = field.range()
  if not least <= value <= most { fail Refusal.out_of_range }

  match field {
    :level(lake) => @readings.at(lake).level = value
    :inflow(lake) => @readings.at(lake).inflow = value
    :open_standby => @open_standby = value
    :reserve => @reserve = value
    :power(slot) => {
      edit duty = @hours[slot.hour][slot.machine]
      if value > 0 and duty.opposes(slot.service) { fail Refusal.both_directions }
      duty.power(slot.service) = value
    }
  }
}

spec fn runs_both_ways(plan: Plan, field: Field, value: Int) -> Bool {
  :power(slot) = field else return false
  duty = plan.hours[slot.hour][slot.machine]
  value > 0 and if slot.service is :pump { duty.generate + duty.standby > 0 } else { duty.pump > 0 }
}

pub spec fn differ_only_at(a: Plan, b: Plan, field: Field) -> Bool {
  a.station == b.station and a.hours.size == b.hours.size and every other: Field {
    if other != field and a.has(other) { a.get(other) == b.get(other) }
  }
}

// What came of filling a power down: how many hours changed, or else the first in which the machine
// is promised the other way.
pub type Filling = changed(hour_count: Size) | opposed(hour: Size)

// Copies a power into all of the day's later hours, or into none if one of them can't take it.
pub fn Plan.fill_down(edit self, from: Slot) -> Filling {
  require @has(:power(from))

  claim is_filling(old self, self, from, result)
  claim (result is :changed(count) and count > 0) == (self != old self)

  mw = @hours[from.hour][from.machine].power(from.service)
  for hour in from.hour + 1..@hours.size {
    if mw > 0 and @hours[hour][from.machine].opposes(from.service) { return :opposed(hour) }
  }

  var hour_count = 0
  for hour in from.hour + 1..@hours.size {
    edit power = @hours[hour][from.machine].power(from.service)
    if power != mw { hour_count += 1 }
    power = mw
  }

  :changed(hour_count)
}

// Either every later hour took the power, and those that changed were counted, or nothing changed
// and the first hour that would have run the machine both ways was named.
pub spec fn is_filling(plan: Plan, filled: Plan, from: Slot, filling: Filling) -> Bool {
  mw = power_in(plan, from, from.hour)
  match filling {
    :changed(hour_count) => differ_only_below(plan, filled, from)
      and (every hour in from.hour..plan.hours.size { power_in(filled, from, hour) == mw })
      and hour_count == range_list(from.hour + 1, plan.hours.size)
        .count(hour => power_in(plan, from, hour) != mw)
    :opposed(first) => filled == plan
      and from.hour < first < plan.hours.size
      and every hour in from.hour + 1..=first {
        runs_both_ways(plan, :power(Slot { ..from, hour }), mw) == (hour == first)
      }
  }
}

// The power of this slot's machine and service in any hour.
spec fn power_in(plan: Plan, column: Slot, hour: Int) -> Int {
  duties = plan.hours.get(hour) else return 0
  duty = duties.get(column.machine) else return 0
  duty.power(column.service)
}

// They may differ at this slot, and for its machine and service in later hours.
pub spec fn differ_only_below(a: Plan, b: Plan, from: Slot) -> Bool {
  a.station == b.station and a.hours.size == b.hours.size and every field: Field {
    is_below = field is :power(slot)
      and slot.hour >= from.hour
      and slot.machine == from.machine
      and slot.service == from.service
    if a.has(field) and not is_below { a.get(field) == b.get(field) }
  }
}

// The station has no machine of this name, though the plan has entries for one.
pub data MachineGone { name: Text }

// Returns the same entries at a station that may have changed. Machines are matched by name.
pub fn Plan.moved_to(self, station: Station) -> Plan {
  claim fails == any index, machine in @station.machines {
    is_in_use(self, index) and not station.machines.any(other => other.name == machine.name)
  }

  claim if succeeds { result.station == station and has_same_entries(result, self) }

  for index, machine in @station.machines {
    is_gone = station.find_machine(machine.name) is none
    if is_gone and @hours.any(duties => duties[index] != Duty {}) {
      fail MachineGone { name: machine.name }
    }
  }

  sources = station.machines.map(machine => @station.find_machine(machine.name))
  hours = @hours.map(duties => sources.map(source => if source is some(index) {
    duties[index]
  } else {
    Duty {}
  }))

  Plan { station, readings: @readings, open_standby: @open_standby, reserve: @reserve, hours }
}

spec fn is_in_use(plan: Plan, machine: Int) -> Bool {
  any duties in plan.hours { duties.get(machine) is some(duty) and duty != Duty {} }
}

// Each machine has the duties that it had before, and any that's new or has gone is idle.
pub spec fn has_same_entries(moved: Plan, plan: Plan) -> Bool {
  drops_none = every index, machine in plan.station.machines {
    if is_in_use(plan, index) {
      moved.station.machines.any(other => other.name == machine.name)
    }
  }

  drops_none
    and moved.readings == plan.readings
    and moved.open_standby == plan.open_standby
    and moved.reserve == plan.reserve
    and moved.hours.size == plan.hours.size
    and every hour, duties in moved.hours {
      every index, duty in duties {
        duty == duty_of(plan, hour, moved.station.machines[index].name)
      }
    }
}

spec fn duty_of(plan: Plan, hour: Int, name: Str) -> Duty {
  duties = plan.hours.get(hour) else return Duty {}
  index = plan.station.machines.find_where(machine => machine.name == name) else return Duty {}
  duties[index]
}
