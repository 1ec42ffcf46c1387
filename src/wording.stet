// Puts breaches, fields and their room into the planner's words.
import ./balance { Call }
import ./breach { Breach, Cause, Overrun }
import ./day { Day, Hour }
import ./plan { Field, Plan, Service, Slot }
import ./room

// A headline, and a line that explains it.
pub data Verdict { headline: Text, reason: Text }

pub fn verdict(plan: Plan, day: Day, found: Breach?) -> Verdict {
  match found {
    none => Verdict {
      headline: "Every promise can be kept.",
      reason: "Both lakes stay within their limits, whether or not standby is called.",
    }
    some(:no_level(lake)) => Verdict {
      headline: "The {lake.name} lake's level is missing.",
      reason: "Enter what it will hold when the day begins.",
    }
    some(:at_start(:unused, overrun)) => Verdict {
      headline: "The day can't start from these levels.",
      reason: "The {overrun.lake.name} lake is {excess(overrun)}.",
    }
    some(:at_start(:full, overrun)) => Verdict {
      headline: "Can't keep the open standby.",
      reason: "With all standby called, the {overrun.lake.name} lake would be {excess(overrun)}.",
    }
    some(:in_hour(hour, cause)) => {
      blamed = breach.slot_to_blame(plan, hour, cause)
      is_earlier = blamed is some(slot) and slot.hour < hour
      Verdict {
        headline: match blamed {
          some(slot) => "Can't keep {day.hours[slot.hour].label}: {promise(plan, slot)}."
          none => headline_without_promise(day.hours[hour], cause)
        },
        reason: match cause {
          :water(call, overrun) if cause.is_reserve() => reserve_reason(call, overrun)
          :water(call, overrun) if is_earlier => later_reason(day.hours[hour], call, overrun)
          else => reason(plan, hour, cause)
        },
      }
    }
  }
}

fn headline_without_promise(hour: Hour, cause: Cause) -> Text {
  match cause {
    _ if cause.is_reserve() => "Can't keep the reserve: the plan doesn't pump enough."
    :water(:full, _) => "Can't keep {hour.label}: the plan doesn't offset the open standby."
    else => "Can't keep {hour.label}: the plan doesn't offset the inflow."
  }
}

fn promise(plan: Plan, slot: Slot) -> Text {
  mw = plan.hours[slot.hour][slot.machine].power(slot.service)
  "{mw} MW of {service_name(slot.service)} on {plan.station.machines[slot.machine].name}"
}

fn reason(plan: Plan, hour: Size, cause: Cause) -> Text {
  match cause {
    :water(:unused, overrun) => "The {overrun.lake.name} lake would end the hour {excess(overrun)}."
    :water(:full, overrun) =>
      "With all standby called, the {overrun.lake.name} lake would be {excess(overrun)}."
    :over_rating(index) => {
      machine = plan.station.machines[index]
      duty = plan.hours[hour][index]
      if duty.pump > 0 { return "Its pump is rated for {machine.pump.max_mw} MW." }
      "Generation and standby come to {duty.generate + duty.standby} MW, and its turbine is rated for {machine.turbine.max_mw} MW."
    }
  }
}

// The headline has the promise's hour, so this gives the one in which the limit is passed.
fn later_reason(hour: Hour, call: Call, overrun: Overrun) -> Text {
  lake = "{overrun.lake.name} lake"
  match call {
    :unused => "The {lake} would end the {hour.label} hour {excess(overrun)}."
    :full =>
      "With all standby called, the {lake} would be {excess(overrun)} in the {hour.label} hour."
  }
}

fn reserve_reason(call: Call, overrun: Overrun) -> Text {
  match call {
    :unused => "The upper lake would end the day {excess(overrun)}."
    :full => "With all standby called, the upper lake would end the day {excess(overrun)}."
  }
}

fn excess(overrun: Overrun) -> Text {
  side = if overrun.bound is :maximum { "above" } else { "below" }
  "{overrun.m3.with_commas()} m³ {side} its {overrun.bound.name}"
}

table service_name(service: Service) -> Str {
  :pump     => "pumping"
  :generate => "generation"
  :standby  => "standby"
}

pub fn field_name(plan: Plan, day: Day, field: Field) -> Text {
  match field {
    :level(lake) => "Level of the {lake.name} lake"
    :inflow(lake) => "Inflow to the {lake.name} lake"
    :open_standby => "Open standby"
    :reserve => "Reserve"
    :power(Slot { hour, machine, service }) => {
      "{plan.station.machines[machine].name}, {service_name(service)} at {day.hours[hour].label}"
    }
  }
}

pub table unit(field: Field) -> Str {
  :level(_)     => "m³"
  :inflow(_)    => "m³/h"
  :open_standby => "m³"
  :reserve      => "m³"
  :power(_)     => "MW"
}

// Says what the field can hold.
pub fn advice(plan: Plan, field: Field) -> Text {
  (some(found), some(value)) =
    (room.room_for(plan, field), plan.get(field)) else return "type a whole number of {unit(field)}"

  if field is :power(slot) and plan.hours[slot.hour][slot.machine].opposes(slot.service) {
    return "the machine is promised the other way in this hour"
  }

  if found.is_empty() { return "this field alone can't mend the plan" }
  "{(value + found.least).with_commas()} to {(value + found.most).with_commas()} {unit(field)} fits"
}

pub fn kept_draft(name: Str) -> Text { "Another draft was found, and is kept as drafts/{name}" }
