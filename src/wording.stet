// Puts breaches, fields and their room into the planner's words.
import ./balance { Call }
import ./breach { Breach, Fault, Overrun }
import ./day { Day }
import ./plan { Field, Plan, Service, Slot }
import ./room
import ./station { Lake }

// A headline, and a line that explains it.
pub data Verdict { headline: Text, reason: Text }

pub fn verdict(plan: Plan, day: Day, found: Breach?) -> Verdict {
  first = found else return Verdict {
    headline: "Every promise can be kept.",
    reason: "Both lakes stay within their limits, whether or not standby is called.",
  }

  fault = breach.fault_for(plan, first)
  Verdict { headline: headline(plan, day, first, fault), reason: reason(plan, day, first, fault) }
}

fn headline(plan: Plan, day: Day, found: Breach, fault: Fault) -> Text {
  match fault {
    :level(lake) if found is :no_level(_) => "The {lake.name} lake's level is missing."
    :level(_) => "The day can't start from these levels."
    :open_standby if found is :in_hour(hour, _) =>
      "Can't keep {day.hours[hour].label}: the plan doesn't offset the open standby."
    :open_standby => "Can't keep the open standby."
    :promise(slot) => "Can't keep {day.hours[slot.hour].label}: {promise(plan, slot)}."
    :inflow(hour) => "Can't keep {day.hours[hour].label}: the plan doesn't offset the inflow."
    :reserve => "Can't keep the reserve: the plan doesn't pump enough."
  }
}

fn promise(plan: Plan, slot: Slot) -> Text {
  mw = plan.hours[slot.hour][slot.machine].power(slot.service)
  "{mw} MW of {service_name(slot.service)} on {plan.station.machines[slot.machine].name}"
}

fn reason(plan: Plan, day: Day, found: Breach, fault: Fault) -> Text {
  match found {
    :no_level(_) => "Enter what it will hold when the day begins."
    :at_start(call, overrun) => {
      verb = if call is :unused { "is" } else { "would be" }
      lake_sentence(overrun.lake, call, "{verb} {excess(overrun)}")
    }
    :in_hour(hour, :over_rating(machine)) => rating_reason(plan, hour, machine)
    :in_hour(hour, :water(call, overrun)) => {
      is_earlier = fault is :promise(slot) and slot.hour < hour
      lake_sentence(overrun.lake, call, match (call, is_earlier) {
        (:unused, false) => "would end the hour {excess(overrun)}"
        (:full, false) => "would be {excess(overrun)}"
        // The headline has the promise's hour, so these give the one in which the limit is passed.
        (:unused, true) => "would end the {day.hours[hour].label} hour {excess(overrun)}"
        (:full, true) => "would be {excess(overrun)} in the {day.hours[hour].label} hour"
      })
    }
    :under_reserve(call, m3) =>
      lake_sentence(:upper, call, "would end the day {m3.with_commas()} m³ below its reserve")
  }
}

fn lake_sentence(lake: Lake, call: Call, rest: Str) -> Text {
  opening = if call is :full { "With all standby called, the" } else { "The" }
  "{opening} {lake.name} lake {rest}."
}

fn excess(overrun: Overrun) -> Text {
  side = if overrun.bound is :maximum { "above" } else { "below" }
  "{overrun.m3.with_commas()} m³ {side} its {overrun.bound.name}"
}

fn rating_reason(plan: Plan, hour: Size, index: Size) -> Text {
  machine = plan.station.machines[index]
  duty = plan.hours[hour][index]
  if duty.pump > 0 { return "Its pump is rated for {machine.pump.max_mw} MW." }
  "Generation and standby come to {duty.generate + duty.standby} MW, and its turbine is rated for {machine.turbine.max_mw} MW."
}

table service_name(service: Service) -> Str {
  :pump     => "pumping"
  :generate => "generation"
  :standby  => "standby"
}

pub fn field_name(plan: Plan, day: Day, field: Field) -> Text {
  match field {
    :level(lake) => "Level of the {lake.name} lake"
    :inflow(lake) => "Inflow to the {lake.name} lake"
    :open_standby => "Open standby"
    :reserve => "Reserve"
    :power(Slot { hour, machine, service }) => {
      "{plan.station.machines[machine].name}, {service_name(service)} at {day.hours[hour].label}"
    }
  }
}

pub table unit(field: Field) -> Str {
  :level(_)     => "m³"
  :inflow(_)    => "m³/h"
  :open_standby => "m³"
  :reserve      => "m³"
  :power(_)     => "MW"
}

// Says what the field can hold.
pub fn advice(plan: Plan, field: Field) -> Text {
  (some(found), some(value)) =
    (room.room_for(plan, field), plan.get(field)) else return "type a whole number of {unit(field)}"

  if field is :power(slot) and plan.hours[slot.hour][slot.machine].opposes(slot.service) {
    return "the machine is promised the other way in this hour"
  }

  if found.is_empty() { return "this field alone can't mend the plan" }
  "{(value + found.least).with_commas()} to {(value + found.most).with_commas()} {unit(field)} fits"
}

pub fn kept_draft(name: Str) -> Text { "Another draft was found, and is kept as drafts/{name}" }
