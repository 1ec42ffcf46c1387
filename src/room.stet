// Works out what a field can hold while the rest of the plan stays as it is. Each volume changes in
// proportion to each field, so every limit gives a bound, and the room is what all of them allow.
import ./balance { Call }
import ./breach
import ./forecast { Outlook }
import ./plan { Duty, Field, Plan, Service, Slot, differ_only_at }
import ./station { Lake, Machine }

part room_proof

// The changes to a field, from `least` to `most`, that respect every limit which the field bears
// on. In a plan that can't be kept, these may leave out 0, or there may be none.
pub data Room { least: Int, most: Int }

pub fn Room.is_empty(self) -> Bool { @least > @most }

spec fn Room.allows(self, change: Int) -> Bool { @least <= change <= @most }

// The proofs take each end by itself, since one may still be of use when the room is empty.
type End = least | most

spec fn Room.reaches(self, change: Int, end: End) -> Bool {
  if end is :most { change <= @most } else { @least <= change }
}

fn Room.within(self, other: Room) -> Room {
  Room { least: max(@least, other.least), most: min(@most, other.most) }
}

// Returns none until both levels are entered.
pub fn room_for(plan: Plan, field: Field) -> Room? {
  require plan.has(field)

  claim (result is not none) == plan.has_levels()
  claim if result is some(found) { is_room_for(found, plan, field) }

  start = try forecast.at_start(plan)
  outlooks = try forecast.forecast(plan)
  var room = own_room(plan, field, try plan.get(field))
  room = room.within_lakes(plan, field, start, 0)
  for hour, outlook in outlooks {
    invariant every change: Int, end: End {
      room.reaches(change, end) == fits_for(plan, field, change, end, hour)
    }

    room = room.within_lakes(plan, field, outlook, hour + 1)
  }

  room.within_reserve(plan, field, outlooks.last() else start)
}

// The change to a power that's shown beside it, and that `m` makes. Returns none until both levels
// are entered, or if the power is too high and no cut would do.
pub fn headroom(plan: Plan, slot: Slot) -> Int? {
  require plan.has(:power(slot))

  // It can always be entered.
  spec duty = plan.hours[slot.hour][slot.machine]
  claim if result is some(change) {
    0 <= duty.power(slot.service) + change <= station.max_power
      and (change == 0 or not duty.opposes(slot.service))
  }

  room = try room_for(plan, :power(slot))
  proof fits_own_room(plan, :power(slot), room.most, :most, plan.hours.size)
  proof fits_own_room(plan, :power(slot), room.least, :least, plan.hours.size)

  // A rise that isn't enough to mend the day still helps. But a cut past the room's other end would
  // take the field below 0, or a lake past its opposite limit.
  if room.most < 0 and room.is_empty() { none } else { room.most }
}

// The limits on the field's own value, whatever the lakes hold.
fn own_room(plan: Plan, field: Field, value: Int) -> Room {
  match field {
    :level(_) | :inflow(_) | :open_standby | :reserve => Room {
      least: field.range().0 - value,
      most: field.range().1 - value,
    }
    :power(slot) => {
      duty = plan.hours[slot.hour][slot.machine]
      spare = breach.spare_mw(plan.station.machines[slot.machine], duty, slot.service)
      Room { least: -value, most: if duty.opposes(slot.service) { 0 } else { spare } }
    }
  }
}

// Leaves out the changes that would put either lake outside its limits at this time.
fn Room.within_lakes(self, plan: Plan, field: Field, outlook: Outlook, elapsed: Size) -> Room {
  require plan.has(field)
  proved require forecast.is_outlook_after(outlook, plan, elapsed)

  @narrowed(plan, field, outlook, :upper, :unused, elapsed)
    .narrowed(plan, field, outlook, :upper, :full, elapsed)
    .narrowed(plan, field, outlook, :lower, :unused, elapsed)
    .narrowed(plan, field, outlook, :lower, :full, elapsed)
}

// Leaves out the changes that would end the day under the reserve, with all standby called.
fn Room.within_reserve(self, plan: Plan, field: Field, at_end: Outlook) -> Room {
  require plan.has(field)
  proved require forecast.is_outlook_after(at_end, plan, plan.hours.size)

  claim every change: Int, end: End {
    result.reaches(change, end)
      == (@reaches(change, end) and fits_reserve(plan, field, change, end))
  }

  water_left = at_end.full.upper - plan.reserve
  gain = gain_over_reserve(plan, field)
  if gain > 0 {
    return Room { ..self, least: max(@least, -water_left.floor_div(gain)) }
  }

  if gain < 0 {
    return Room { ..self, most: min(@most, water_left.floor_div(-gain)) }
  }

  self
}

// How much further above its reserve the day ends, for each unit that's added to the field.
fn gain_over_reserve(plan: Plan, field: Field) -> Int {
  require plan.has(field)

  if field is :reserve { -1 } else { gain_per_unit(plan, field, :upper, :full, plan.hours.size) }
}

// Leaves out the changes that would put this one volume outside its lake's limits.
fn Room.narrowed(
  self,
  plan: Plan,
  field: Field,
  outlook: Outlook,
  lake: Lake,
  call: Call,
  elapsed: Size,
) -> Room {
  require plan.has(field)
  proved require forecast.is_outlook_after(outlook, plan, elapsed)

  claim every change: Int, end: End {
    result.reaches(change, end)
      == (@reaches(change, end) and fits_lake(plan, field, change, end, lake, call, elapsed))
  }

  limits = plan.station.lakes.at(lake)
  water_left = outlook.volume(lake, call) - limits.min_m3
  space_left = limits.max_m3 - outlook.volume(lake, call)
  gain = gain_per_unit(plan, field, lake, call, elapsed)
  if gain > 0 { return @within(steps_within(water_left, space_left, gain)) }
  if gain < 0 { return @within(steps_within(space_left, water_left, -gain)) }
  self
}

// The numbers of whole steps that go no more than `behind` back, and no more than `ahead` forward.
fn steps_within(behind: Int, ahead: Int, step: Int) -> Room {
  require step > 0

  claim every change: Int { (result.least <= change) == (-behind <= change * step) }
  claim every change: Int { (change <= result.most) == (change * step <= ahead) }

  Room { least: -behind.floor_div(step), most: ahead.floor_div(step) }
}

// How much more a lake holds after this many hours, for each unit that's added to the field.
fn gain_per_unit(plan: Plan, field: Field, lake: Lake, call: Call, elapsed: Int) -> Int {
  require plan.has(field)

  match field {
    :level(own) => if own == lake { 1 } else { 0 }
    :inflow(own) => if own == lake { elapsed } else { 0 }
    :open_standby if call is :unused => 0
    :open_standby => if lake is :upper { -1 } else { 1 }
    :reserve => 0
    :power(slot) => {
      if elapsed <= slot.hour { return 0 }
      uphill = uphill_per_mw(plan.station.machines[slot.machine], slot.service, call)
      if lake is :upper { uphill } else { -uphill }
    }
  }
}

fn uphill_per_mw(machine: Machine, service: Service, call: Call) -> Int {
  match service {
    :pump => machine.pump.m3_per_mwh
    :generate => -machine.turbine.m3_per_mwh
    :standby => if call is :full { -machine.turbine.m3_per_mwh } else { 0 }
  }
}
