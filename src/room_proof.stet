// Proves that the room says exactly what would happen if the field were changed.
part of room

pub proof fn room_is_exact(plan: Plan, edited: Plan, field: Field, change: Int) {
  require is_edit(plan, edited, field, change)

  // A change that's outside the room always breaks a promise.
  claim if room_for(plan, field) is some(room) and not room.allows(change) {
    not balance.can_be_kept(edited)
  }

  // A plan that can be kept still can be after any change that's inside it.
  claim if room_for(plan, field) is some(room)
      and room.allows(change)
      and balance.can_be_kept(plan) {
    balance.can_be_kept(edited)
  }

  if plan.has_levels() {
    if balance.can_be_kept(edited) {
      fits_if_kept(plan, edited, field, change, :least, plan.hours.size)
      fits_if_kept(plan, edited, field, change, :most, plan.hours.size)
    }

    reserve_shifts(plan, edited, field, change)
    compare_edits(plan, plan, edited, field, 0, change)
    readings_change(plan, edited, field, change)
    if balance.can_be_kept(plan) and balance.is_no_worse(edited, plan) {
      kept_if_no_worse(plan, edited)
    }
  }
}

// This holds whether or not the plan can be kept. Going from one value of a field to another makes
// something worse exactly if it rises above the room, or falls below it.
pub proof fn room_is_safe(plan: Plan, first: Plan, second: Plan, field: Field, from: Int, to: Int) {
  require is_edit(plan, first, field, from) and is_edit(plan, second, field, to)

  claim if room_for(plan, field) is some(room) {
    balance.is_no_worse(second, first) == (min(room.least, from) <= to <= max(room.most, from))
  }

  compare_edits(plan, first, second, field, from, to)
}

// Using all of a power's headroom makes nothing worse, and one more would. If it has none, no value
// of that power gives a day that can be kept, and any rise makes something worse.
pub proof fn headroom_is_exact(plan: Plan, used: Plan, more: Plan, slot: Slot, change: Int) {
  require plan.has_levels() and is_edit(plan, used, :power(slot), change)

  claim if headroom(plan, slot) == change { balance.is_no_worse(used, plan) }
  claim if headroom(plan, slot) == change and is_edit(plan, more, :power(slot), change + 1) {
    not balance.is_no_worse(more, used)
  }

  claim if headroom(plan, slot) is none {
    not balance.can_be_kept(used) and (change <= 0 or not balance.is_no_worse(used, plan))
  }

  room_is_exact(plan, used, :power(slot), change)
  room_is_safe(plan, plan, used, :power(slot), 0, change)
  if is_edit(plan, more, :power(slot), change + 1) {
    room_is_safe(plan, used, more, :power(slot), change, change + 1)
  }
}

pub spec fn is_edit(plan: Plan, edited: Plan, field: Field, change: Int) -> Bool {
  plan.has(field)
    and differ_only_at(plan, edited, field)
    and plan.get(field) is some(was)
    and edited.get(field) is some(now)
    and now == was + change
}

spec fn is_room_for(room: Room, plan: Plan, field: Field) -> Bool {
  every change: Int, end: End {
    room.reaches(change, end) == fits_day(plan, field, change, end)
  }
}

spec fn fits_day(plan: Plan, field: Field, change: Int, end: End) -> Bool {
  plan.has(field)
    and fits_for(plan, field, change, end, plan.hours.size)
    and fits_reserve(plan, field, change, end)
}

// The day ends with its reserve, unless going toward this end takes no water from it.
spec fn fits_reserve(plan: Plan, field: Field, change: Int, end: End) -> Bool {
  gain = gain_over_reserve(plan, field)
  gain == 0
    or (gain > 0) == (end is :most)
    or balance.volume(plan, :upper, :full, plan.hours.size) + change * gain >= plan.reserve
}

spec fn fits_for(plan: Plan, field: Field, change: Int, end: End, elapsed: Int) -> Bool {
  if not plan.has(field) or elapsed > plan.hours.size { return false }
  fits_so_far = if elapsed <= 0 {
    plan.get(field) is some(value) and own_room(plan, field, value).reaches(change, end)
  } else {
    fits_for(plan, field, change, end, elapsed - 1)
  }

  fits_so_far
    and every lake: Lake, call: Call { fits_lake(plan, field, change, end, lake, call, elapsed) }
}

// The volume respects the limit that it approaches as the field goes toward this end.
spec fn fits_lake(
  plan: Plan,
  field: Field,
  change: Int,
  end: End,
  lake: Lake,
  call: Call,
  elapsed: Int,
) -> Bool {
  limits = plan.station.lakes.at(lake)
  gain = gain_per_unit(plan, field, lake, call, elapsed)
  volume = balance.volume(plan, lake, call, elapsed) + change * gain
  gain == 0
    or if (gain > 0) == (end is :most) { volume <= limits.max_m3 } else { limits.min_m3 <= volume }
}

proof fn fits_own_room(plan: Plan, field: Field, change: Int, end: End, elapsed: Int) {
  require fits_for(plan, field, change, end, elapsed)

  claim fits_for(plan, field, change, end, 0)

  if elapsed > 0 { fits_own_room(plan, field, change, end, elapsed - 1) }
}

proof fn fits_if_kept(plan: Plan, edited: Plan, field: Field, change: Int, end: End, elapsed: Int) {
  require is_edit(plan, edited, field, change) and 0 <= elapsed <= plan.hours.size
  require balance.is_kept_for(edited, elapsed)
  require every hour in 0..edited.hours.size { balance.machines_hold(edited, hour) }

  claim fits_for(plan, field, change, end, elapsed)

  volumes_shift(plan, edited, field, change, elapsed)
  if field is :power(slot) {
    duty_changes(plan, edited, field, change, slot.hour, slot.machine)
  }

  if elapsed > 0 { fits_if_kept(plan, edited, field, change, end, elapsed - 1) }
}

proof fn kept_if_no_worse(plan: Plan, edited: Plan) {
  require edited.station == plan.station and edited.hours.size == plan.hours.size
  require edited.has_levels() and balance.can_be_kept(plan) and balance.is_no_worse(edited, plan)

  claim balance.can_be_kept(edited)

  prove every hour in 0..plan.hours.size { balance.lakes_hold(edited, hour + 1) }
}

// The move from one change to the other ends past the end of the room that it heads for.
spec fn goes_too_far(plan: Plan, field: Field, from: Int, to: Int, elapsed: Int) -> Bool {
  from != to and not fits_for(plan, field, to, end_ahead(from, to), elapsed)
}

spec fn end_ahead(from: Int, to: Int) -> End {
  if from < to { :most } else { :least }
}

proof fn compare_edits(plan: Plan, first: Plan, second: Plan, field: Field, from: Int, to: Int) {
  require is_edit(plan, first, field, from) and is_edit(plan, second, field, to)

  claim balance.is_no_worse(second, first)
    == (from == to or fits_day(plan, field, to, end_ahead(from, to)))

  compare_until(plan, first, second, field, from, to, plan.hours.size)
  compare_reserves(plan, first, second, field, from, to)
}

proof fn compare_reserves(plan: Plan, first: Plan, second: Plan, field: Field, from: Int, to: Int) {
  require is_edit(plan, first, field, from) and is_edit(plan, second, field, to)

  claim (balance.reserve_shortfall(second, :full) <= balance.reserve_shortfall(first, :full))
    == (from == to or fits_reserve(plan, field, to, end_ahead(from, to)))

  reserve_shifts(plan, first, field, from)
  reserve_shifts(plan, second, field, to)  // Both shift at the same rate.
}

proof fn reserve_shifts(plan: Plan, edited: Plan, field: Field, change: Int) {
  require is_edit(plan, edited, field, change)

  claim balance.volume(edited, :upper, :full, plan.hours.size) - edited.reserve
    == balance.volume(plan, :upper, :full, plan.hours.size)
      - plan.reserve
      + change * gain_over_reserve(plan, field)

  volumes_shift(plan, edited, field, change, plan.hours.size)
  readings_change(plan, edited, field, change)
}

proof fn compare_until(
  plan: Plan,
  first: Plan,
  second: Plan,
  field: Field,
  from: Int,
  to: Int,
  elapsed: Int,
) {
  require is_edit(plan, first, field, from) and is_edit(plan, second, field, to)
  require 0 <= elapsed <= plan.hours.size

  claim balance.is_no_worse_for(second, first, elapsed)
    != goes_too_far(plan, field, from, to, elapsed)

  volumes_shift(plan, first, field, from, elapsed)
  volumes_shift(plan, second, field, to, elapsed)
  if elapsed > 0 {
    compare_until(plan, first, second, field, from, to, elapsed - 1)
    prove balance.lakes_are_no_worse(second, first, elapsed)
      == (from == to or every lake: Lake, call: Call {
        fits_lake(plan, field, to, end_ahead(from, to), lake, call, elapsed)
      })
  } else {
    compare_machines(plan, first, second, field, from, to)
  }
}

proof fn compare_machines(plan: Plan, first: Plan, second: Plan, field: Field, from: Int, to: Int) {
  require is_edit(plan, first, field, from) and is_edit(plan, second, field, to)

  spec is_overloaded = field is :power(_) and goes_too_far(plan, field, from, to, 0)
  claim balance.machines_are_no_worse(second, first) != is_overloaded

  if field is :power(slot) {
    duty_changes(plan, first, field, from, slot.hour, slot.machine)  // Both edit the same duty.
    duty_changes(plan, second, field, to, slot.hour, slot.machine)   // Only this duty differs.
  }

  if not is_overloaded {
    prove every hour in 0..plan.hours.size {
      every index in 0..plan.station.machines.size {
        balance.overload(second, hour, index) <= balance.overload(first, hour, index)
      }
    } by {
      duty_changes(plan, first, field, from, hour, index)  // Each is compared by way of `plan`.
      duty_changes(plan, second, field, to, hour, index)   // Any other is the same in both.
    }
  }
}

pub proof fn volumes_shift(plan: Plan, edited: Plan, field: Field, change: Int, elapsed: Int) {
  require is_edit(plan, edited, field, change) and 0 <= elapsed <= plan.hours.size

  claim every lake: Lake, call: Call {
    balance.volume(edited, lake, call, elapsed)
      == balance.volume(plan, lake, call, elapsed)
        + change * gain_per_unit(plan, field, lake, call, elapsed)
  }

  readings_change(plan, edited, field, change)
  if elapsed > 0 {
    volumes_shift(plan, edited, field, change, elapsed - 1)
    lift_shifts(plan, edited, field, change, :unused, elapsed - 1, plan.station.machines.size)
    lift_shifts(plan, edited, field, change, :full, elapsed - 1, plan.station.machines.size)
  }
}

// The water that the first `count` machines lift in an hour changes only if the field is theirs.
proof fn lift_shifts(
  plan: Plan,
  edited: Plan,
  field: Field,
  change: Int,
  call: Call,
  hour: Int,
  count: Int,
) {
  require is_edit(plan, edited, field, change)
  require 0 <= hour < plan.hours.size and 0 <= count <= plan.station.machines.size

  spec machines = plan.station.machines
  spec shift = if field is :power(slot) and slot.hour == hour and slot.machine < count {
    change * uphill_per_mw(machines[slot.machine], slot.service, call)
  } else {
    0
  }

  claim balance.lifted(machines, edited.hours[hour][..count], call)
    == balance.lifted(machines, plan.hours[hour][..count], call) + shift

  if count > 0 {
    lift_shifts(plan, edited, field, change, call, hour, count - 1)
    duty_changes(plan, edited, field, change, hour, count - 1)
  }
}

// The remaining lemmas restate an edit in terms of the plan's records.
proof fn duty_changes(
  plan: Plan,
  edited: Plan,
  field: Field,
  change: Int,
  hour: Int,
  machine: Int,
) {
  require is_edit(plan, edited, field, change)
  require 0 <= hour < plan.hours.size and 0 <= machine < plan.station.machines.size

  spec was = plan.hours[hour][machine]
  spec now = edited.hours[hour][machine]
  claim now.pump
    == was.pump + change_at(:power(Slot { hour, machine, service: :pump }), field, change)
  claim now.generate
    == was.generate + change_at(:power(Slot { hour, machine, service: :generate }), field, change)
  claim now.standby
    == was.standby + change_at(:power(Slot { hour, machine, service: :standby }), field, change)
}

pub proof fn readings_change(plan: Plan, edited: Plan, field: Field, change: Int) {
  require is_edit(plan, edited, field, change)

  claim every lake: Lake {
    edited.readings.at(lake).inflow
        == plan.readings.at(lake).inflow + change_at(:inflow(lake), field, change)
      and (field == :level(lake) or edited.readings.at(lake).level == plan.readings.at(lake).level)
  }

  claim edited.open_standby == plan.open_standby + change_at(:open_standby, field, change)
  claim edited.reserve == plan.reserve + change_at(:reserve, field, change)

  keeps(plan, edited, field, :open_standby)
  keeps(plan, edited, field, :reserve)
  keeps(plan, edited, field, :level(:upper))
  keeps(plan, edited, field, :level(:lower))
  keeps(plan, edited, field, :inflow(:upper))
  keeps(plan, edited, field, :inflow(:lower))
}

spec fn change_at(place: Field, field: Field, change: Int) -> Int {
  if place == field { change } else { 0 }
}

proof fn keeps(plan: Plan, edited: Plan, field: Field, other: Field) {
  require differ_only_at(plan, edited, field) and plan.has(other)

  claim other == field or plan.get(other) == edited.get(other)
}
