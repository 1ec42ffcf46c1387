// Proves that the room says exactly what would happen if the field were changed.
part of room

pub proof fn room_is_exact(plan: Plan, edited: Plan, field: Field, change: Int) {
  require is_edit(plan, edited, field, change)

  // A change that's outside the room always breaks a promise.
  claim if room_for(plan, field) is some(room) and not room.allows(change) {
    not balance.can_be_kept(edited)
  }

  // A plan that can be kept still can be after any change that's inside it.
  claim if room_for(plan, field) is some(room)
      and room.allows(change)
      and balance.can_be_kept(plan) {
    balance.can_be_kept(edited)
  }

  prove if plan.has_levels() and balance.can_be_kept(edited) {
    fits_for(plan, field, change, plan.hours.size)
  } by {
    fits_if_kept(plan, edited, field, change, plan.hours.size)
  }

  prove if balance.can_be_kept(plan) and fits_for(plan, field, change, plan.hours.size) {
    balance.can_be_kept(edited)
  } by {
    kept_if_fits(plan, edited, field, change, plan.hours.size)
  }
}

spec fn is_edit(plan: Plan, edited: Plan, field: Field, change: Int) -> Bool {
  plan.has(field)
    and differ_only_at(plan, edited, field)
    and plan.get(field) is some(was)
    and edited.get(field) is some(now)
    and now == was + change
}

spec fn is_room_for(room: Room, plan: Plan, field: Field) -> Bool {
  every change: Int {
    room.allows(change) == fits_for(plan, field, change, plan.hours.size)
  }
}

spec fn fits_for(plan: Plan, field: Field, change: Int, elapsed: Int) -> Bool {
  if not plan.has(field) or elapsed > plan.hours.size { return false }
  if elapsed <= 0 {
    return plan.get(field) is some(value) and own_room(plan, field, value).allows(change)
  }

  fits_for(plan, field, change, elapsed - 1)
    and every lake: Lake, call: Call { fits_lake(plan, field, change, lake, call, elapsed) }
}

spec fn fits_lake(
  plan: Plan,
  field: Field,
  change: Int,
  lake: Lake,
  call: Call,
  elapsed: Int,
) -> Bool {
  limits = plan.station.lakes.at(lake)
  gain = gain_per_unit(plan, field, lake, call, elapsed)
  gain == 0
    or limits.min_m3 <= balance.volume(plan, lake, call, elapsed) + change * gain <= limits.max_m3
}

proof fn fits_if_kept(plan: Plan, edited: Plan, field: Field, change: Int, elapsed: Int) {
  require is_edit(plan, edited, field, change) and 0 <= elapsed <= plan.hours.size
  require balance.is_kept_for(edited, elapsed)
  require every hour in 0..edited.hours.size { balance.machines_hold(edited, hour) }

  claim fits_for(plan, field, change, elapsed)

  volumes_shift(plan, edited, field, change, elapsed)
  if field is :power(slot) {
    duty_changes(plan, edited, field, change, slot.hour, slot.machine)
  }

  if elapsed > 0 { fits_if_kept(plan, edited, field, change, elapsed - 1) }
}

proof fn kept_if_fits(plan: Plan, edited: Plan, field: Field, change: Int, elapsed: Int) {
  require is_edit(plan, edited, field, change) and 0 <= elapsed <= plan.hours.size
  require balance.can_be_kept(plan) and fits_for(plan, field, change, elapsed)

  claim balance.is_kept_for(edited, elapsed) and fits_for(plan, field, change, 0)

  readings_change(plan, edited, field, change)
  volumes_shift(plan, edited, field, change, elapsed)
  if elapsed > 0 {
    hour = elapsed - 1
    kept_if_fits(plan, edited, field, change, hour)
    prove balance.machines_hold(plan, hour) and balance.lakes_hold(plan, hour + 1)
    prove every index, duty in edited.hours[hour] {
      balance.is_within_rating(edited.station.machines[index], duty)
    } by {
      duty_changes(plan, edited, field, change, hour, index)
    }
  }
}

proof fn volumes_shift(plan: Plan, edited: Plan, field: Field, change: Int, elapsed: Int) {
  require is_edit(plan, edited, field, change) and 0 <= elapsed <= plan.hours.size

  claim every lake: Lake, call: Call {
    balance.volume(edited, lake, call, elapsed)
      == balance.volume(plan, lake, call, elapsed)
        + change * gain_per_unit(plan, field, lake, call, elapsed)
  }

  readings_change(plan, edited, field, change)
  if elapsed > 0 {
    volumes_shift(plan, edited, field, change, elapsed - 1)
    lift_shifts(plan, edited, field, change, :unused, elapsed - 1, plan.station.machines.size)
    lift_shifts(plan, edited, field, change, :full, elapsed - 1, plan.station.machines.size)
  }
}

// The water that the first `count` machines lift in an hour changes only if the field is theirs.
proof fn lift_shifts(
  plan: Plan,
  edited: Plan,
  field: Field,
  change: Int,
  call: Call,
  hour: Int,
  count: Int,
) {
  require is_edit(plan, edited, field, change)
  require 0 <= hour < plan.hours.size and 0 <= count <= plan.station.machines.size

  spec machines = plan.station.machines
  spec shift = if field is :power(slot) and slot.hour == hour and slot.machine < count {
    change * uphill_per_mw(machines[slot.machine], slot.service, call)
  } else {
    0
  }

  claim balance.lifted(machines, edited.hours[hour][..count], call)
    == balance.lifted(machines, plan.hours[hour][..count], call) + shift

  if count > 0 {
    lift_shifts(plan, edited, field, change, call, hour, count - 1)
    duty_changes(plan, edited, field, change, hour, count - 1)
  }
}

// The remaining lemmas restate an edit in terms of the plan's records.
proof fn duty_changes(
  plan: Plan,
  edited: Plan,
  field: Field,
  change: Int,
  hour: Int,
  machine: Int,
) {
  require is_edit(plan, edited, field, change)
  require 0 <= hour < plan.hours.size and 0 <= machine < plan.station.machines.size

  spec was = plan.hours[hour][machine]
  spec now = edited.hours[hour][machine]
  claim now.pump
    == was.pump + change_at(:power(Slot { hour, machine, service: :pump }), field, change)
  claim now.generate
    == was.generate + change_at(:power(Slot { hour, machine, service: :generate }), field, change)
  claim now.standby
    == was.standby + change_at(:power(Slot { hour, machine, service: :standby }), field, change)
}

proof fn readings_change(plan: Plan, edited: Plan, field: Field, change: Int) {
  require is_edit(plan, edited, field, change)

  claim every lake: Lake {
    edited.readings.at(lake).inflow
        == plan.readings.at(lake).inflow + change_at(:inflow(lake), field, change)
      and (field == :level(lake) or edited.readings.at(lake).level == plan.readings.at(lake).level)
  }

  keeps(plan, edited, field, :level(:upper))
  keeps(plan, edited, field, :level(:lower))
  keeps(plan, edited, field, :inflow(:upper))
  keeps(plan, edited, field, :inflow(:lower))
}

spec fn change_at(place: Field, field: Field, change: Int) -> Int {
  if place == field { change } else { 0 }
}

proof fn keeps(plan: Plan, edited: Plan, field: Field, other: Field) {
  require differ_only_at(plan, edited, field) and plan.has(other)

  claim other == field or plan.get(other) == edited.get(other)
}
